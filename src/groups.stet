// Divides the records into groups. Each group is known by one of its members, its leader. A record
// that has never been merged leads a group of one, and takes no memory.

import ./answers { Pair, RecordId }
import ./index { Index }

// Each follower points straight to its leader, unlike in union-find, so a lookup edits nothing.
pub type Groups { leaders: Map<RecordId, RecordId>, followers: Index<RecordId, RecordId> }

pub fn Groups.new() -> Groups { Groups { leaders: Map(), followers: Index.new() } }

pub fn Groups.leader(self, record: RecordId) -> RecordId { @leaders.get(record) else record }

pub fn Groups.are_together(self, a: RecordId, b: RecordId) -> Bool { @leader(a) == @leader(b) }

// Returns a key that's shared by every pair of records from the same two groups.
pub fn Groups.leaders_of(self, a: RecordId, b: RecordId) -> Pair { Pair(@leader(a), @leader(b)) }

// Returns the whole of a record's group, in order of id.
pub fn Groups.members(self, record: RecordId) -> List<RecordId> {
  leader = @leader(record)
  var members = @followers.values(leader)
  members.push(leader)
  members.sort()
  members
}

// Returns the groups that have two or more members, in order of their lowest ids.
pub fn Groups.merged(self) -> List<List<RecordId>> {
  @followers.keys().map(leader => @members(leader)).sorted()
}

// Returns a and b, starting with the one whose group is smaller. If that's always the group that
// moves, no record moves more than log n times.
pub fn Groups.smaller_first(self, a: RecordId, b: RecordId) -> (RecordId, RecordId) {
  if @followers.count(@leader(a)) <= @followers.count(@leader(b)) { (a, b) } else { (b, a) }
}

// Moves the whole of one record's group into the other's.
pub fn Groups.merge(edit self, moving: RecordId, staying: RecordId) {
  (from, to) = (@leader(moving), @leader(staying))
  if from == to { return }

  for member in @members(from) {
    @followers.remove(from, member)
    @followers.add(to, member)
    @leaders[member] = to
  }
}

// Puts each member of a record's group back in a group of its own.
pub fn Groups.dissolve(edit self, record: RecordId) {
  leader = @leader(record)
  for follower in @followers.values(leader) {
    @followers.remove(leader, follower)
    @leaders.swap_remove(follower)
  }
}
