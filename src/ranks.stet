// Puts suggested pairs in the order that they're asked.
//
// The likeliest pair goes first. A "same" answer grows a group, and after that one answer about any
// member settles them all. A "different" answer between two parts of groups that are still to be
// merged may have to be given again for the other parts, so it's best left for later.
//
// A pair from two groups that the researcher was unsure of is put off until no other is left.

import ./answers { Pair, Question }
import ./meaning { Answers, Scores, are_questions_in_order, is_put_off }

// A suggested pair's place in the order, apart from putting off. Higher scores come first, and then
// lower ids.
pub data Rank { flipped_score: Int, pair: Pair }

pub Rank is Ordered

// Reverses the order of the scores, and undoes itself. Plain negation would overflow for one Int.
fn flip(score: Int) -> Int { -1 - score }

pub fn rank_of(pair: Pair, score: Int) -> Rank { Rank { flipped_score: flip(score), pair } }

pub fn question_at(rank: Rank) -> Question {
  Question { first: rank.pair.low, second: rank.pair.high, score: flip(rank.flipped_score) }
}

// The rank is that of a suggested pair, by its latest score.
pub spec fn is_current(scores: Scores, rank: Rank) -> Bool {
  scores.get(rank.pair) == flip(rank.flipped_score)
}

pub spec fn are_ranks_in_order(ranks: [Rank]) -> Bool { ranks.strictly_sorted((a, b) => a < b) }

// Returns the questions of both lists, with those that are put off last. `goes_last` says which of
// the mixed ones are.
pub fn in_asking_order(
  mixed: [Rank],
  put_off: [Rank],
  goes_last: fn(Pair) -> Bool,
  answers: ProofOnly<Answers>,
) -> List<Question> {
  proved require are_ranks_in_order(mixed), are_ranks_in_order(put_off)
  proved require every rank in mixed {
    goes_last(rank.pair) == is_put_off(answers, rank.pair.low, rank.pair.high)
  }

  proved require every rank in put_off {
    is_put_off(answers, rank.pair.low, rank.pair.high) and not mixed.has(rank)
  }

  claim every question: Question {
    rank = rank_of(Pair(question.first, question.second), question.score)
    result.has(question)
      == (question.first <= question.second and (mixed.has(rank) or put_off.has(rank)))
  }

  claim are_questions_in_order(answers, result)

  sooner = mixed.filter(rank => not goes_last(rank.pair))
  later = merged(mixed.filter(rank => goes_last(rank.pair)), put_off)
  prove are_ranks_in_order(sooner)
  prove every rank in sooner { not is_put_off(answers, rank.pair.low, rank.pair.high) }
  prove every rank in later { is_put_off(answers, rank.pair.low, rank.pair.high) }
  ranks = sooner + later
  prove every rank: Rank { ranks.has(rank) == (mixed.has(rank) or put_off.has(rank)) }
  ranks.map(question_at)
}

fn merged(these: [Rank], those: [Rank]) -> List<Rank> {
  proved require are_ranks_in_order(these), are_ranks_in_order(those)
  proved require every rank in these { not those.has(rank) }

  claim every rank: Rank { result.has(rank) == (these.has(rank) or those.has(rank)) }
  claim are_ranks_in_order(result)

  var ranks = these + those
  ranks.sort()
  ranks
}
