// Says what a cut holds, and what follows from that. None of this is ever run.

part of cuts

// This is the cut of the records that some links fold into a part.
spec fn Cut.is_of(
  self,
  folded: [Link],
  part: RecordId,
  knowledge: Knowledge,
  scores: Scores,
  likely: Int,
) -> Bool {
  (every id: AnswerId {
    @answers.has(id)
      == (knowledge.book.answers.get(id) is some(answer)
        and answer.reply is :same
        and crosses(folded, part, answer.first, answer.second))
  })
    and every pair: Pair {
      is_across = knowledge.groups.are_together(pair.low, pair.high)
        and crosses(folded, part, pair.low, pair.high)
      @alike.has(pair) == (is_across and scores.get(pair) is some(score) and score >= likely)
        and @unlike.has(pair) == (is_across and scores.get(pair) is some(score) and score < likely)
    }
}

spec fn Cut.is_joining(self, one: Cut, other: Cut) -> Bool {
  (every id: AnswerId {
    @answers.has(id) == (one.answers.has(id) != other.answers.has(id))
  })
    and every pair: Pair {
      @alike.has(pair) == (one.alike.has(pair) != other.alike.has(pair))
        and @unlike.has(pair) == (one.unlike.has(pair) != other.unlike.has(pair))
    }
}

spec fn is_folded(before: Map<RecordId, Cut>, link: Link, after: Map<RecordId, Cut>) -> Bool {
  not after.has(link.from)
    and before.get(link.from) is some(farther)
    and before.get(link.to) is some(nearer)
    and after.get(link.to) is some(joined)
    and joined.is_joining(nearer, farther)
    and every part: RecordId {
      part == link.from or part == link.to or identical(after.get(part), before.get(part))
    }
}

proof fn folding_keeps_cuts(
  before: Map<RecordId, Cut>,
  after: Map<RecordId, Cut>,
  links: [Link],
  at: Int,
  knowledge: Knowledge,
  scores: Scores,
  likely: Int,
) {
  require 0 <= at < links.size, links[at].from != links[at].to, is_folded(before, links[at], after)
  require every part, cut in before { cut.is_of(links[at + 1..], part, knowledge, scores, likely) }
  claim every part, cut in after { cut.is_of(links[at..], part, knowledge, scores, likely) }

  folding.folds_one_part(links, at)
  (link, earlier, now) = (links[at], links[at + 1..], links[at..])
  prove every part, cut in after { cut.is_of(now, part, knowledge, scores, likely) } by {
    if part == link.to {
      // The two parts share no record, so what crosses the whole crosses just one of them.
      prove every a: RecordId, b: RecordId {
        crosses(now, part, a, b)
          == (crosses(earlier, link.from, a, b) != crosses(earlier, link.to, a, b))
      }
    } else {
      prove cut.is_of(earlier, part, knowledge, scores, likely)
    }
  }
}

// Just before a part is folded, its cut has all that's needed to weigh the link's answer.
proof fn cut_weighs_answer(
  cut: Cut,
  links: [Link],
  at: Int,
  root: RecordId,
  answer: Answer,
  knowledge: Knowledge,
  scores: Scores,
  likely: Int,
) {
  spec answers = knowledge.book.answers

  require spans(answers, knowledge.groups, links, root), 0 <= at < links.size
  require answers.get(links[at].answer) == answer
  require cut.is_of(links[at + 1..], links[at].from, knowledge, scores, likely)

  claim answer.reply is :same and (cut.answers.size == 1) == stands_alone(answers, answer)
  claim if stands_alone(answers, answer) {
    cut.alike.size == count_across(answers, scores, likely, answer, true)
      and cut.unlike.size == count_across(answers, scores, likely, answer, false)
  }

  folding.part_is_a_side(answers, knowledge.groups, links, root, at, answer)
  prove answer.reply is :same and cut.answers.has(answer.id)
  prove stands_alone(answers, answer) == every id in cut.answers { id == answer.id }
  prove if cut.answers.size > 1 {
    cut.answers.key_at(0) != cut.answers.key_at(1)
      and cut.answers.has(cut.answers.key_at(0))
      and cut.answers.has(cut.answers.key_at(1))
  }

  if stands_alone(answers, answer) {
    size_is_count(cut.alike, knowledge, scores, likely, answer, true)
    size_is_count(cut.unlike, knowledge, scores, likely, answer, false)
  }
}

proof fn size_is_count(
  pairs: Set<Pair>,
  knowledge: Knowledge,
  scores: Scores,
  likely: Int,
  answer: Answer,
  is_alike: Bool,
) {
  spec rest = without(knowledge.book.answers, answer.id)

  require every pair: Pair {
    pairs.has(pair)
      == (is_between(rest, answer, pair.low, pair.high)
        and scores.get(pair) is some(score)
        and (score >= likely) == is_alike)
  }

  claim pairs.size == count_across(knowledge.book.answers, scores, likely, answer, is_alike)

  counted = scores.entry_list().filter(
    entry => is_between(rest, answer, entry.key.low, entry.key.high)
      and (entry.value >= likely) == is_alike
  )
  pigeonhole(counted, entry => entry.key, pairs.keys())
  pigeonhole(pairs.keys(), pair => pair, counted.map(entry => entry.key))
}
