// Finds the "same" answers of a group that stand alone, and counts the pairs across each.
//
// Each member starts as a part of its own. The parts are then folded into each other along a
// spanning tree, from its leaves to its root, and each keeps track of what crosses its edge. When a
// part is about to be folded by a link, that link's answer stands alone if no other answer crosses.
// The part is then one of its sides.

part cutting

import ./answers { Answer, AnswerId, Link, Pair, RecordId, Suspect }
import ./folding { crosses, spans }
import ./knowledge { Knowledge }
import ./meaning { Scores, count_across, is_between, is_weighed, stands_alone, without }
import ./suggestions { Suggestions }
import ./trees

// What has one record in a part of a group, and the other in the rest of that group.
type Cut {
  // The "same" answers.
  answers: Set<AnswerId>,
  // The suggested pairs that look like one place, and those that look like two.
  alike: Set<Pair>,
  unlike: Set<Pair>,
}

fn Cut.around(
  record: RecordId,
  knowledge: Knowledge,
  suggestions: Suggestions,
  likely: Int,
) -> Cut {
  claim result.is_of([], record, knowledge, suggestions.scores, likely)

  answers = knowledge.book.about_one(record)
    .filter(answer => answer.reply is :same and answer.first != answer.second)
  pairs = suggestions.pairs_with(record)
    .filter(pair => pair.low != pair.high and knowledge.groups.are_together(pair.low, pair.high))

  Cut {
    answers: Set.of(answers.map(answer => answer.id)),
    alike: Set.of(pairs.filter(pair => suggestions.scores[pair] >= likely)),
    unlike: Set.of(pairs.filter(pair => suggestions.scores[pair] < likely)),
  }
}

// Returns the cut of two parts together. What crossed both of their edges is now inside.
fn Cut.joined(take self, take other: Cut) -> Cut {
  claim result.is_joining(old self, old other)

  Cut {
    answers: in_only_one(take @answers, take other.answers),
    alike: in_only_one(take @alike, take other.alike),
    unlike: in_only_one(take @unlike, take other.unlike),
  }
}

// It only goes through the smaller set. That's what keeps a long chain from taking quadratic time.
fn in_only_one<T: Key + Plain>(take these: Set<T>, take those: Set<T>) -> Set<T> {
  claim every item: T {
    result.has(item) == ((old these).has(item) != (old those).has(item))
  }

  if these.size < those.size { swap(edit these, edit those) }
  for item in those {
    if not these.swap_remove(item) { these.add(item) }
  }

  these
}

// Returns each "same" answer in the root's group that stands alone, with its counts.
pub fn weigh_group(
  root: RecordId,
  knowledge: Knowledge,
  suggestions: Suggestions,
  likely: Int,
) -> List<Suspect> {
  spec answers = knowledge.book.answers

  claim every found in result { is_weighed(answers, suggestions.scores, likely, found) }
  claim every _, answer in answers {
    if answer.reply is :same
        and knowledge.groups.are_together(root, answer.first)
        and stands_alone(answers, answer) {
      any found in result { found.answer == answer }
    }
  }

  // Each part's cut, under the member that's nearest to the root.
  var cuts = Map.of(
    knowledge.groups.members(root),
    member => (member, Cut.around(member, knowledge, suggestions, likely)),
  )

  // Nothing has been folded yet.
  prove every part, cut in cuts { cut.is_of([], part, knowledge, suggestions.scores, likely) }

  var weighed = List<Suspect>()
  links = trees.spanning(knowledge, root)
  for at, link in reverse links {
    invariant every part, cut in cuts {
      cut.is_of(links[at..], part, knowledge, suggestions.scores, likely)
    }

    invariant every index in 0..at { cuts.has(links[index].from) and cuts.has(links[index].to) }

    // Just those of the folded links that stand alone have been weighed.
    invariant every found in weighed { is_weighed(answers, suggestions.scores, likely, found) }
    invariant every index in at..links.size {
      if answers.get(links[index].answer) is some(answer) and stands_alone(answers, answer) {
        any found in weighed { found.answer == answer }
      }
    }

    answer = knowledge.book.answers[link.answer]
    cut = cuts[link.from]
    proof cut_weighs_answer(cut, links, at, root, answer, knowledge, suggestions.scores, likely)
    if cut.answers.size == 1 {
      weighed.push(Suspect { answer, pairs_against: cut.unlike.size, pairs_for: cut.alike.size })
    }

    spec before = cuts
    fold(edit cuts, link)
    proof folding_keeps_cuts(before, cuts, links, at, knowledge, suggestions.scores, likely)
  }

  prove every _, answer in answers {
    if answer.reply is :same
        and knowledge.groups.are_together(root, answer.first)
        and stands_alone(answers, answer) {
      any link in links { link.answer == answer.id }
    }
  } by {
    if every link in links { link.answer != answer.id } {
      folding.others_are_backed(answers, knowledge.groups, links, root, answer)
    }
  }

  weighed
}

// Folds the part that a link comes from into the one that it leads to.
fn fold(edit cuts: Map<RecordId, Cut>, link: Link) {
  proved require cuts.has(link.from), cuts.has(link.to), link.from != link.to

  claim is_folded(old cuts, link, cuts)

  farther = cuts.swap_remove(link.from) else panic("a part is only folded once")
  nearer = cuts.swap_remove(link.to) else panic("a part is folded after those that lead to it")
  cuts[link.to] = nearer.joined(farther)
}
