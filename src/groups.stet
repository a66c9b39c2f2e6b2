// Divides the records into groups. Each group is known by one of its members, its leader. A record
// that has never been merged leads a group of one, and takes no memory.

import ./answers { Pair, RecordId }
import ./index { Index }
import ./meaning { are_groups_in_order, are_records_in_order }

// Each follower points straight to its leader, unlike in union-find, so a lookup edits nothing.
pub type Groups { leaders: Map<RecordId, RecordId>, followers: Index<RecordId, RecordId> }
  claim every _, leader in @leaders { not @leaders.has(leader) }
  claim are_mirrored(@leaders, @followers)

// A group always has its leader, so it has a first member to be sorted by.
type Members = List<RecordId> where it.size > 0

spec fn are_mirrored(
  leaders: Map<RecordId, RecordId>,
  followers: Index<RecordId, RecordId>,
) -> Bool {
  every leader: RecordId, record: RecordId {
    followers.has(leader, record) == (leaders.get(record) == leader)
  }
}

pub fn Groups.new() -> Groups {
  claim every record: RecordId { result.leader(record) == record }

  Groups { leaders: Map(), followers: Index.new() }
}

pub fn Groups.leader(self, record: RecordId) -> RecordId { @leaders.get(record) else record }

// The leader of each record that doesn't lead its own group.
pub spec fn Groups.leader_map(self) -> SpecMap<RecordId, RecordId> { SpecMap.of(@leaders) }

pub fn Groups.are_together(self, a: RecordId, b: RecordId) -> Bool { @leader(a) == @leader(b) }

// Returns a key that's shared by every pair of records from the same two groups.
pub fn Groups.leaders_of(self, a: RecordId, b: RecordId) -> Pair { Pair(@leader(a), @leader(b)) }

// Returns the whole of a record's group, in order of id.
pub fn Groups.members(self, record: RecordId) -> Members {
  claim every other: RecordId { result.has(other) == @are_together(record, other) }
  claim are_records_in_order(result)

  var members = @unsorted_members(record)
  members.sort()
  members
}

// The same, in no particular order.
pub fn Groups.unsorted_members(self, record: RecordId) -> Members {
  claim every other: RecordId { result.has(other) == @are_together(record, other) }
  claim result.all_distinct(member => member)

  leader = @leader(record)
  var members = @followers.values(leader)
  members.push(leader)
  members
}

// Returns the groups that have two or more members, in order of their lowest ids.
pub fn Groups.merged(self) -> List<List<RecordId>> {
  claim every group in result {
    every a in group {
      every b: RecordId { group.has(b) == @are_together(a, b) }
    }
  }

  claim every a: RecordId, b: RecordId {
    if a != b and @are_together(a, b) {
      any group in result { group.has(a) }
    }
  }

  claim every group in result { group.size >= 2 }
  claim are_groups_in_order(result)

  @led_by(@followers.keys())
}

// Returns the groups of these leaders, in order of their lowest ids.
pub fn Groups.led_by(self, leaders: [RecordId]) -> List<List<RecordId>> {
  proved require leaders.all_distinct(leader => leader)
  proved require every leader in leaders { @leader(leader) == leader }

  claim every group in result {
    every a in group {
      every b: RecordId { group.has(b) == @are_together(a, b) }
    }
  }

  claim every record: RecordId {
    leaders.has(@leader(record)) == any group in result { group.has(record) }
  }

  claim are_groups_in_order(result)

  groups: List<Members> = leaders.map(leader => @members(leader))
  groups.sorted_by(group => group[0])
}

// Returns how many records are in a record's group.
pub fn Groups.size_of(self, record: RecordId) -> Int { 1 + @followers.count(@leader(record)) }

// Returns a and b, starting with the one whose group is smaller. If that's always the group that
// moves, no record moves more than log n times.
pub fn Groups.smaller_first(self, a: RecordId, b: RecordId) -> (RecordId, RecordId) {
  claim result == (a, b) or result == (b, a)

  if @size_of(a) <= @size_of(b) { (a, b) } else { (b, a) }
}

// Returns the two records, starting with the one whose group is less work to go through, if each
// member brings `count` items with it. Finding out is no more work than that. It takes a Pair so
// that the order in which they were named can't matter.
pub fn Groups.lighter_first(self, pair: Pair, count: fn(RecordId) -> Size) -> (RecordId, RecordId) {
  claim result == (pair.low, pair.high) or result == (pair.high, pair.low)

  (small, large) = @smaller_first(pair.low, pair.high)
  work = @work_of(small, count)
  if work <= @size_of(large) or work <= @work_of(large, count) {
    (small, large)
  } else {
    (large, small)
  }
}

fn Groups.work_of(self, record: RecordId, count: fn(RecordId) -> Size) -> i128 {
  leader = @leader(record)
  followers = @followers.values(leader)
  1 + i128(count(leader)) + followers.sum(follower => 1 + i128(count(follower)))
}

// Moves the whole of one record's group into the other's.
pub fn Groups.merge(edit self, moving: RecordId, staying: RecordId) {
  claim every record: RecordId {
    @leader(record)
      == (old self).leader(if (old self).are_together(record, moving) { staying } else { record })
  }

  (from, to) = (@leader(moving), @leader(staying))
  if from == to { return }

  members = @members(from)
  for at, member in members {
    invariant are_mirrored(@leaders, @followers)
    invariant every record: RecordId {
      @leaders.get(record)
        == if members[..at].has(record) { some(to) } else { (old @leaders).get(record) }
    }

    @followers.remove(from, member)
    @followers.add(to, member)
    @leaders[member] = to
  }
}

// Puts each member of a record's group back in a group of its own.
pub fn Groups.dissolve(edit self, record: RecordId) {
  claim every other: RecordId {
    @leader(other)
      == if (old self).are_together(record, other) { other } else { (old self).leader(other) }
  }

  leader = @leader(record)
  followers = @followers.values(leader)
  for at, follower in followers {
    invariant are_mirrored(@leaders, @followers)
    invariant every other: RecordId {
      @leaders.get(other)
        == if followers[..at].has(other) { none } else { (old @leaders).get(other) }
    }

    @followers.remove(leader, follower)
    @leaders.swap_remove(follower)
  }
}
