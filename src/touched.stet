// Finds the suggested pairs that a withdrawal touches, for both the withdrawal and its preview.
// `joining.is_touched` says which those are, and no other pair can open or stop being put off.

import ./answers { Answer, Pair, RecordId }
import ./groups { Groups }
import ./joining { is_touched }
import ./meaning { Scores }
import ./suggestions { Suggestions }

// The touched pairs that `next_batch` has yet to return. A group can have far more pairs than
// records, so its pairs are only listed for one record at a time.
pub type TouchedPairs {
  listed: List<Pair>,
  // Every suggested pair that has one of these records is still to be listed.
  unlisted: Deque<RecordId>,
}

pub spec fn TouchedPairs.has(self, pair: Pair, scores: Scores) -> Bool {
  @listed.has(pair)
    or (scores.has(pair) and (@unlisted.items().has(pair.low) or @unlisted.items().has(pair.high)))
}

pub spec fn TouchedPairs.batch_count(self) -> Int { min(@listed.size, 1) + @unlisted.size }

// The groups have to be those from before the withdrawal.
pub fn TouchedPairs.new(
  suggestions: Suggestions,
  groups: Groups,
  withdrawn: Answer,
) -> TouchedPairs {
  claim every pair: Pair {
    result.has(pair, suggestions.scores)
      == (suggestions.scores.has(pair) and is_touched(groups, withdrawn, pair.low, pair.high))
  }

  if withdrawn.reply is :same {
    // With the members in order, pairs whose scores are tied are quicker to queue.
    TouchedPairs { listed: [], unlisted: Deque.of(groups.members(withdrawn.first)) }
  } else {
    across = suggestions.pairs_across(groups, withdrawn.first, withdrawn.second)
    TouchedPairs { listed: across, unlisted: Deque() }
  }
}

// Returns some more of the pairs, or none at the end. A pair that's inside a group is in two
// batches.
pub fn TouchedPairs.next_batch(edit self, suggestions: Suggestions) -> List<Pair>? {
  spec scores = suggestions.scores

  claim every pair: Pair {
    (old self).has(pair, scores)
      == ((result is some(batch) and batch.has(pair)) or @has(pair, scores))
  }

  claim if result is none {
    every pair: Pair { not @has(pair, scores) }
  } else {
    @batch_count() < (old self).batch_count()
  }

  if not @listed.is_empty() { return replace(edit @listed, []) }
  suggestions.pairs_with(try @unlisted.pop_front())
}
