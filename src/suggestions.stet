// Keeps the suggested pairs with their scores, and finds those that have some record.

import ./answers { Pair, RecordId }
import ./groups { Groups }
import ./index { Index }
import ./meaning { Scores }

pub type Suggestions {
  // Every pair that was ever suggested, since a withdrawal may open a settled one again.
  pub readonly scores: Scores,
  // Each of those pairs, under both of its records.
  mentions: Index<RecordId, Pair>,
}
  claim every record: RecordId, pair: Pair {
    @mentions.has(record, pair)
      == (@scores.has(pair) and (pair.low == record or pair.high == record))
  }

pub fn Suggestions.new() -> Suggestions {
  claim result.scores.is_empty()

  Suggestions { scores: Map(), mentions: Index.new() }
}

// Adds a pair, or gives it a new score and returns the one that it had.
pub fn Suggestions.put(edit self, pair: Pair, score: Int) -> Int? {
  claim result == (old @scores).get(pair)
  claim every each: Pair {
    @scores.get(each) == if each == pair { some(score) } else { (old @scores).get(each) }
  }

  @mentions.add(pair.low, pair)
  @mentions.add(pair.high, pair)
  @scores.put(pair, score)
}

// Returns the suggested pairs that have this record.
pub fn Suggestions.pairs_with(self, record: RecordId) -> List<Pair> {
  claim every pair: Pair {
    result.has(pair) == (@scores.has(pair) and (pair.low == record or pair.high == record))
  }

  @mentions.values(record)
}

// Returns the suggested pairs that have a record in each of two records' groups, or none if that's
// one group. It only goes through the group that's less work.
pub fn Suggestions.pairs_across(self, groups: Groups, a: RecordId, b: RecordId) -> List<Pair> {
  claim every pair: Pair {
    result.has(pair)
      == (@scores.has(pair)
        and not groups.are_together(a, b)
        and groups.leaders_of(pair.low, pair.high) == groups.leaders_of(a, b))
  }

  if groups.are_together(a, b) { return [] }
  (near, far) = groups.lighter_first(Pair(a, b), record => @mentions.count(record))
  far_leader = groups.leader(far)
  var found = List<Pair>()
  members = groups.unsorted_members(near)
  for at, member in members {
    invariant every pair: Pair {
      found.has(pair)
        == (@scores.has(pair)
          and groups.leaders_of(pair.low, pair.high) == groups.leaders_of(a, b)
          and (members[..at].has(pair.low) or members[..at].has(pair.high)))
    }

    spec before = found
    pairs = @mentions.values(member)
    for index, pair in pairs {
      invariant every each: Pair {
        found.has(each)
          == (before.has(each)
            or (pairs[..index].has(each)
              and groups.leaders_of(each.low, each.high) == groups.leaders_of(a, b)))
      }

      other = if pair.low == member { pair.high } else { pair.low }
      if groups.leader(other) == far_leader { found.push(pair) }
    }
  }

  found
}
