// Finds the "same" answers of a group that stand alone, and counts the pairs across each.
//
// Each member starts as a part of its own. The parts are then folded into each other along a
// spanning tree, from its leaves to its root, and each keeps track of what crosses its edge. When a
// part is about to be folded by a link, that link's answer stands alone if no other answer crosses.
// The part is then one of its sides.

import ./answers { AnswerId, Pair, RecordId, Suspect }
import ./knowledge { Knowledge }
import ./questions { Questions }
import ./trees

// What has one record in a part of a group, and the other in the rest of that group.
type Cut {
  // The "same" answers.
  answers: Set<AnswerId>,
  // The suggested pairs that look like one place, and those that look like two.
  alike: Set<Pair>,
  unlike: Set<Pair>,
}

fn Cut.around(record: RecordId, knowledge: Knowledge, questions: Questions, likely: Int) -> Cut {
  answers = knowledge.book.about_one(record)
    .filter(answer => answer.reply is :same and answer.first != answer.second)
  pairs = questions.pairs_with(record)
    .filter(pair => pair.low != pair.high and knowledge.groups.are_together(pair.low, pair.high))

  Cut {
    answers: Set.of(answers.map(answer => answer.id)),
    alike: Set.of(pairs.filter(pair => questions.scores[pair] >= likely)),
    unlike: Set.of(pairs.filter(pair => questions.scores[pair] < likely)),
  }
}

// Returns the cut of two parts together. What crossed both of their edges is now inside.
fn Cut.joined(take self, take other: Cut) -> Cut {
  Cut {
    answers: in_only_one(take @answers, take other.answers),
    alike: in_only_one(take @alike, take other.alike),
    unlike: in_only_one(take @unlike, take other.unlike),
  }
}

// It only goes through the smaller set. That's what keeps a long chain from taking quadratic time.
fn in_only_one<T: Key + Plain>(take these: Set<T>, take those: Set<T>) -> Set<T> {
  if these.size < those.size { swap(edit these, edit those) }
  for item in those {
    if not these.swap_remove(item) { these.add(item) }
  }

  these
}

// Returns each "same" answer in the root's group that stands alone, with its counts.
pub fn weigh_group(
  root: RecordId,
  knowledge: Knowledge,
  questions: Questions,
  likely: Int,
) -> List<Suspect> {
  // Each part's cut, under the member that's nearest to the root.
  var cuts = Map.of(
    knowledge.groups.members(root),
    member => (member, Cut.around(member, knowledge, questions, likely)),
  )

  var weighed = List<Suspect>()
  for link in reverse trees.spanning(knowledge, root) {
    cut = cuts.swap_remove(link.from) else panic("a part is only folded once")
    if cut.answers.size == 1 {
      answer = knowledge.book.answers[link.answer]
      weighed.push(Suspect { answer, pairs_against: cut.unlike.size, pairs_for: cut.alike.size })
    }

    nearer = cuts.swap_remove(link.to) else panic("a part is folded after those that lead to it")
    cuts[link.to] = nearer.joined(cut)
  }

  weighed
}
