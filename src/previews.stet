// Works out what withdrawing an answer would do, and changes nothing.

import ./answers { Answer, Pair, Preview, Question, Sides }
import ./joining { is_touched }
import ./knowledge { Knowledge }
import ./meaning {
  Answers, are_apart, are_joined, are_questions_in_order, is_open, is_preview, is_put_off,
  is_suggested, without,
}
import ./ranks { Rank, in_asking_order, is_current, rank_of }
import ./regrouping { Regrouping }
import ./suggestions { Suggestions }
import ./touched { TouchedPairs }

pub fn preview(now: Knowledge, suggestions: Suggestions, withdrawn: Answer) -> Preview {
  proved require now.book.has(withdrawn)

  claim is_preview(now.book.answers, suggestions.scores, withdrawn, result)

  match withdrawn.reply {
    :same => preview_with_new_groups(now, suggestions, withdrawn)
    :different | :unsure => preview_with_groups_kept(now, suggestions, withdrawn)
  }
}

fn preview_with_new_groups(now: Knowledge, suggestions: Suggestions, withdrawn: Answer) -> Preview {
  proved require now.book.has(withdrawn) and withdrawn.reply is :same

  claim is_preview(now.book.answers, suggestions.scores, withdrawn, result)

  then = Regrouping.new(now, withdrawn)
  Preview {
    sides: then.sides(),
    reopened: questions_that_would_reopen(
      now,
      suggestions,
      withdrawn,
      pair => then.is_settled(pair),
      pair => then.is_put_off(pair),
    ),
  }
}

// No group changes, so what holds of the answer's two records holds of every pair that it touches.
fn preview_with_groups_kept(
  now: Knowledge,
  suggestions: Suggestions,
  withdrawn: Answer,
) -> Preview {
  spec rest = without(now.book.answers, withdrawn.id)

  proved require now.book.has(withdrawn) and withdrawn.reply is not :same

  claim is_preview(now.book.answers, suggestions.scores, withdrawn, result)

  proof joining.removing_keeps_support(now.groups, now.groups, now.book.answers, withdrawn, rest)
  proof joining.groups_are_exact(now.groups, rest)

  is_alone = withdrawn.reply is :different and not now.has_other_between(withdrawn, :different)
  Preview {
    sides: if is_alone {
      Sides {
        first: now.groups.members(withdrawn.first),
        second: now.groups.members(withdrawn.second),
      }
    } else {
      none
    },
    reopened: questions_that_would_reopen(
      now,
      suggestions,
      withdrawn,
      _ => now.has_other_between(withdrawn, :different),
      _ => now.has_other_between(withdrawn, :unsure),
    ),
  }
}

spec fn would_reopen(answers: Answers, withdrawn: Answer, pair: Pair) -> Bool {
  is_open(without(answers, withdrawn.id), pair.low, pair.high)
    and not is_open(answers, pair.low, pair.high)
}

// Returns the questions that aren't open now and would be then, in the order that they'd have.
fn questions_that_would_reopen(
  now: Knowledge,
  suggestions: Suggestions,
  withdrawn: Answer,
  would_be_settled: fn(Pair) -> Bool,
  would_be_put_off: fn(Pair) -> Bool,
) -> List<Question> {
  spec answers = now.book.answers
  spec rest = without(answers, withdrawn.id)
  spec scores = suggestions.scores

  proved require now.book.has(withdrawn)
  proved require every pair: Pair {
    if is_touched(now.groups, withdrawn, pair.low, pair.high) {
      would_be_settled(pair)
          == (are_joined(rest, pair.low, pair.high) or are_apart(rest, pair.low, pair.high))
        and would_be_put_off(pair) == is_put_off(rest, pair.low, pair.high)
    }
  }

  claim every question: Question {
    result.has(question)
      == (is_suggested(scores, question)
        and would_reopen(answers, withdrawn, Pair(question.first, question.second)))
  }

  claim are_questions_in_order(rest, result)

  proof joining.removing_opens_little(now.groups, answers, withdrawn, rest)

  var found = Set<Rank>(), left = TouchedPairs.new(suggestions, now.groups, withdrawn)
  while left.next_batch(suggestions) is some(batch) {
    invariant every each: Pair {
      if left.has(each, scores) {
        scores.has(each) and is_touched(now.groups, withdrawn, each.low, each.high)
      }
    }

    invariant every rank: Rank {
      if is_current(scores, rank) and would_reopen(answers, withdrawn, rank.pair) {
        found.has(rank) or left.has(rank.pair, scores)
      } else {
        not found.has(rank)
      }
    }

    decreases left.batch_count()

    spec before = found
    for at, pair in batch {
      invariant every rank: Rank {
        found.has(rank)
          == (before.has(rank)
            or (is_current(scores, rank)
              and would_reopen(answers, withdrawn, rank.pair)
              and batch[..at].has(rank.pair)))
      }

      would_be_open =
        not would_be_settled(pair) and not now.book.has_other_doubt(pair, withdrawn.id)
      prove would_be_open == is_open(rest, pair.low, pair.high)
      if would_be_open and not now.is_open(pair) {
        found.add(rank_of(pair, suggestions.scores[pair]))
      }
    }
  }

  ranks = found.keys().sorted()
  prove every rank: Rank {
    ranks.has(rank) == (is_current(scores, rank) and would_reopen(answers, withdrawn, rank.pair))
  }

  in_asking_order(ranks, [], would_be_put_off, proof_only(rest))
}
