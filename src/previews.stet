// Works out what withdrawing an answer would do, and changes nothing.

import ./answers { Answer, Pair, Preview, Question }
import ./joining { is_touched }
import ./knowledge { Knowledge }
import ./meaning { Answers, are_questions_in_order, is_open, is_suggested, without }
import ./ranks { Rank, in_asking_order, is_current, rank_of }
import ./suggestions { Suggestions }
import ./supposing { Supposition }
import ./touched { TouchedPairs }

pub fn preview(now: Knowledge, suggestions: Suggestions, withdrawn: Answer) -> Preview {
  proved require now.book.has(withdrawn)

  then = Supposition.new(now, withdrawn)
  Preview { sides: then.sides(), reopened: questions_that_would_reopen(suggestions, then) }
}

spec fn would_reopen(answers: Answers, withdrawn: Answer, pair: Pair) -> Bool {
  is_open(without(answers, withdrawn.id), pair.low, pair.high)
    and not is_open(answers, pair.low, pair.high)
}

// Returns them in the order that they'd have.
fn questions_that_would_reopen(suggestions: Suggestions, then: Supposition) -> List<Question> {
  spec answers = then.now.book.answers
  spec scores = suggestions.scores

  claim every question: Question {
    result.has(question)
      == (is_suggested(scores, question)
        and would_reopen(answers, then.withdrawn, Pair(question.first, question.second)))
  }

  claim are_questions_in_order(then.rest(), result)

  (now, withdrawn) = (then.now, then.withdrawn)
  proof joining.removing_opens_little(now.groups, answers, withdrawn, then.rest())

  var found = Set<Rank>(), left = TouchedPairs.new(suggestions, now.groups, withdrawn)
  while left.next(suggestions) is some(pair) {
    invariant every each: Pair {
      if left.has(each, scores) {
        scores.has(each) and is_touched(now.groups, withdrawn, each.low, each.high)
      }
    }

    invariant every rank: Rank {
      if is_current(scores, rank) and would_reopen(answers, withdrawn, rank.pair) {
        found.has(rank) or left.has(rank.pair, scores)
      } else {
        not found.has(rank)
      }
    }

    decreases (left.unlisted.size, left.listed.size)

    if then.is_open(pair) and not now.is_open(pair) {
      found.add(rank_of(pair, suggestions.scores[pair]))
    }
  }

  in_asking_order(found.keys().sorted(), [], pair => then.is_put_off(pair), proof_only(then.rest()))
}
