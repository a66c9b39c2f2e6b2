// Finds the suggested pairs that a withdrawal touches, for both the withdrawal and its preview.
// `joining.is_touched` says which those are, and no other pair can open or stop being put off.

import ./answers { Answer, Pair, RecordId }
import ./groups { Groups }
import ./joining { is_touched }
import ./meaning { Scores }
import ./suggestions { Suggestions }

// The touched pairs that `next` has yet to return. A group can have far more pairs than records, so
// its pairs are only listed for one record at a time.
pub type TouchedPairs {
  pub readonly listed: Deque<Pair>,
  // Every suggested pair that has one of these records is still to be listed.
  pub readonly unlisted: Deque<RecordId>,
}

pub spec fn TouchedPairs.has(self, pair: Pair, scores: Scores) -> Bool {
  @listed.items().has(pair)
    or (scores.has(pair) and (@unlisted.items().has(pair.low) or @unlisted.items().has(pair.high)))
}

// The groups have to be those from before the withdrawal.
pub fn TouchedPairs.new(
  suggestions: Suggestions,
  groups: Groups,
  withdrawn: Answer,
) -> TouchedPairs {
  claim every pair: Pair {
    result.has(pair, suggestions.scores)
      == (suggestions.scores.has(pair) and is_touched(groups, withdrawn, pair.low, pair.high))
  }

  if withdrawn.reply is :same {
    TouchedPairs { listed: Deque(), unlisted: Deque.of(groups.members(withdrawn.first)) }
  } else {
    across = suggestions.pairs_across(groups, withdrawn.first, withdrawn.second)
    TouchedPairs { listed: Deque.of(across), unlisted: Deque() }
  }
}

// Returns another of the pairs, if any is left. A pair that's inside a group comes twice.
pub fn TouchedPairs.next(edit self, suggestions: Suggestions) -> Pair? {
  spec scores = suggestions.scores

  claim every pair: Pair {
    (old self).has(pair, scores) == (result == pair or @has(pair, scores))
  }

  claim if result is none {
    every pair: Pair { not @has(pair, scores) }
  } else {
    (@unlisted.size, @listed.size) < (old @unlisted.size, old @listed.size)
  }

  while @listed.is_empty() {
    invariant every pair: Pair { @has(pair, scores) == (old self).has(pair, scores) }
    invariant (@unlisted.size, @listed.size) <= (old @unlisted.size, old @listed.size)
    decreases @unlisted.size

    @listed = Deque.of(suggestions.pairs_with(try @unlisted.pop_front()))
  }

  @listed.pop_front()
}
