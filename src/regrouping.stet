// Works out what would be known without one "same" answer, and changes nothing. It regroups only
// that answer's group, as a withdrawal would, and looks up the others in what's known now.

import ./answers { Answer, Pair, RecordId, Reply, Sides }
import ./filing { Heading }
import ./groups { Groups }
import ./joining { is_supported, is_touched }
import ./knowledge { Knowledge, rejoin }
import ./meaning {
  Answers, are_apart, are_joined, is_between, is_group_of, is_put_off, stands_alone, without,
}

// The groups as they would be.
type NewGroups {
  now: read Groups,
  // Any member of the answer's group, and the one or two parts that this group would become.
  regrouped: RecordId,
  parts: Groups,
}

fn NewGroups.leader(self, record: RecordId) -> RecordId {
  if @now.are_together(@regrouped, record) { @parts.leader(record) } else { @now.leader(record) }
}

fn NewGroups.heading_for(self, a: RecordId, reply: Reply, b: RecordId) -> Heading {
  Heading { reply, leaders: Pair(@leader(a), @leader(b)) }
}

spec fn NewGroups.parts_stay_in_group(self) -> Bool {
  every record: RecordId {
    if @now.are_together(@regrouped, record) {
      @now.are_together(@regrouped, @parts.leader(record))
    } else {
      @parts.leader(record) == record
    }
  }
}

spec fn NewGroups.are_exact_for(self, answers: Answers) -> Bool {
  every a: RecordId, b: RecordId { (@leader(a) == @leader(b)) == are_joined(answers, a, b) }
}

// It only answers for the pairs that the withdrawal would touch.
pub type Regrouping {
  pub readonly now: read Knowledge,
  pub readonly withdrawn: Answer,
  groups: NewGroups,
  // The headings that the group's "different" and "unsure" answers would be filed under.
  refiled: Set<Heading>,
}
  claim @now.book.has(@withdrawn) and @withdrawn.reply is :same
  claim identical(@groups.now, @now.groups) and @groups.regrouped == @withdrawn.first
  claim @groups.parts_stay_in_group()
  claim @groups.are_exact_for(without(@now.book.answers, @withdrawn.id))
  claim every heading: Heading {
    @refiled.has(heading) == any _, answer in without(@now.book.answers, @withdrawn.id) {
      is_touched(@now.groups, @withdrawn, answer.first, answer.second)
        and answer.reply is not :same
        and @groups.heading_for(answer.first, answer.reply, answer.second) == heading
    }
  }

// The answers that would stand.
pub spec fn Regrouping.rest(self) -> Answers { without(@now.book.answers, @withdrawn.id) }

pub fn Regrouping.new(now: Knowledge, withdrawn: Answer) -> Regrouping {
  spec rest = without(now.book.answers, withdrawn.id)

  proved require now.book.has(withdrawn) and withdrawn.reply is :same

  claim identical(result.now, now) and result.withdrawn == withdrawn

  members = now.groups.members(withdrawn.first)
  others = now.book.about(members).filter(answer => answer.id != withdrawn.id)
  prove every answer: Answer {
    others.has(answer)
      == (rest.get(answer.id) == answer
        and is_touched(now.groups, withdrawn, answer.first, answer.second))
  }

  var parts = Groups.new()
  prove is_supported(parts, rest) by {
    prove every record: RecordId { are_joined(rest, record, record) } by {
      joining.joined_to_itself(rest, record)
    }
  }

  rejoin(edit parts, others, proof_only(rest), proof_only(members))
  groups = NewGroups { now: now.groups, regrouped: withdrawn.first, parts }
  proof regrouping_is_exact(now, withdrawn, groups)

  var refiled = Set<Heading>()
  for at, answer in others {
    invariant every heading: Heading {
      refiled.has(heading) == any done in others[..at] {
        done.reply is not :same
          and groups.heading_for(done.first, done.reply, done.second) == heading
      }
    }

    if answer.reply is not :same {
      refiled.add(groups.heading_for(answer.first, answer.reply, answer.second))
    }
  }

  Regrouping { now, withdrawn, groups, refiled }
}

proof fn regrouping_is_exact(now: Knowledge, withdrawn: Answer, groups: NewGroups) {
  spec rest = without(now.book.answers, withdrawn.id)

  require now.book.has(withdrawn),
    identical(groups.now, now.groups),
    groups.regrouped == withdrawn.first
  require groups.parts_stay_in_group(), is_supported(groups.parts, rest)
  require every _, answer in rest {
    if answer.reply is :same and now.groups.are_together(withdrawn.first, answer.first) {
      groups.parts.are_together(answer.first, answer.second)
    }
  }

  claim groups.are_exact_for(rest)

  prove every a: RecordId, b: RecordId {
    if groups.leader(a) == groups.leader(b) { are_joined(rest, a, b) }
  } by {
    prove now.groups.are_together(a, b)
    if not now.groups.are_together(withdrawn.first, a) {
      joining.stay_joined(now.groups, now.book.answers, rest, a, b)
    }
  }

  prove every a: RecordId, b: RecordId {
    if are_joined(rest, a, b) { groups.leader(a) == groups.leader(b) }
  } by {
    joining.joined_stay_inside(rest, record => groups.leader(record) == groups.leader(a), a, b)
  }
}

// Says whether an answer would still give this reply about the groups of these two records.
fn Regrouping.has_reply(self, a: RecordId, reply: Reply, b: RecordId) -> Bool {
  claim if reply is not :same and is_touched(@now.groups, @withdrawn, a, b) {
    result
      == any _, answer in @rest() { answer.reply == reply and is_between(@rest(), answer, a, b) }
  }

  @refiled.has(@groups.heading_for(a, reply, b))
}

pub fn Regrouping.is_settled(self, pair: Pair) -> Bool {
  claim if is_touched(@now.groups, @withdrawn, pair.low, pair.high) {
    result == (are_joined(@rest(), pair.low, pair.high) or are_apart(@rest(), pair.low, pair.high))
  }

  @groups.leader(pair.low) == @groups.leader(pair.high)
    or @has_reply(pair.low, :different, pair.high)
}

pub fn Regrouping.is_put_off(self, pair: Pair) -> Bool {
  claim if is_touched(@now.groups, @withdrawn, pair.low, pair.high) {
    result == is_put_off(@rest(), pair.low, pair.high)
  }

  @has_reply(pair.low, :unsure, pair.high)
}

// Returns the groups that the answer's records would have, if it stands alone.
pub fn Regrouping.sides(self) -> Sides? {
  claim (result is not none) == stands_alone(@now.book.answers, @withdrawn)
  claim if result is some(sides) {
    is_group_of(@rest(), sides.first, @withdrawn.first)
      and is_group_of(@rest(), sides.second, @withdrawn.second)
  }

  (first, second) = (@withdrawn.first, @withdrawn.second)
  if @is_settled(Pair(first, second)) { return none }
  Sides { first: @groups.parts.members(first), second: @groups.parts.members(second) }
}
