// Works out what would be known without one answer, and changes nothing. It regroups only what a
// withdrawal would, and looks up the rest in what's known now.

import ./answers { Answer, Pair, RecordId, Reply, Sides }
import ./filing { Heading, heading_for }
import ./groups { Groups }
import ./joining { is_supported, is_touched }
import ./knowledge { Knowledge, rejoin }
import ./meaning {
  Answers, are_apart, are_joined, is_between, is_group_of, is_open, is_put_off, stands_alone,
  without,
}

// It only answers for the pairs that the withdrawal would touch.
pub type Supposition {
  pub readonly now: read Knowledge,
  pub readonly withdrawn: Answer,
  // If the answer is "same", the one or two groups that its group would become, and the headings
  // that their other answers would be filed under. Otherwise both are empty.
  parts: Groups,
  refiled: Set<Heading>,
}
  claim @now.book.has(@withdrawn)
  claim is_regrouped(@now, @withdrawn, @parts)
  claim if @withdrawn.reply is :same {
    every heading: Heading {
      @refiled.has(heading) == any _, answer in without(@now.book.answers, @withdrawn.id) {
        is_touched(@now.groups, @withdrawn, answer.first, answer.second)
          and answer.reply is not :same
          and new_heading(
            @now.groups, @withdrawn, @parts, answer.first, answer.reply, answer.second,
          ) == heading
      }
    }
  }

// The answers that would stand.
pub spec fn Supposition.rest(self) -> Answers { without(@now.book.answers, @withdrawn.id) }

// The parts stay within the answer's group, and the new leaders are right for the other answers.
spec fn is_regrouped(now: Knowledge, withdrawn: Answer, parts: Groups) -> Bool {
  (every record: RecordId {
    if now.groups.are_together(withdrawn.first, record) {
      now.groups.are_together(withdrawn.first, parts.leader(record))
    } else {
      parts.leader(record) == record
    }
  })
    and every a: RecordId, b: RecordId {
      (new_leader(now.groups, withdrawn, parts, a) == new_leader(now.groups, withdrawn, parts, b))
        == are_joined(without(now.book.answers, withdrawn.id), a, b)
    }
}

pub fn Supposition.new(now: Knowledge, withdrawn: Answer) -> Supposition {
  spec rest = without(now.book.answers, withdrawn.id)

  proved require now.book.has(withdrawn)

  claim identical(result.now, now) and result.withdrawn == withdrawn

  var parts = Groups.new(), refiled = Set<Heading>()
  prove is_supported(parts, rest) by {
    prove every record: RecordId { are_joined(rest, record, record) } by {
      joining.joined_to_itself(rest, record)
    }
  }

  if withdrawn.reply is :same {
    members = now.groups.members(withdrawn.first)
    others = now.book.about(members).filter(answer => answer.id != withdrawn.id)
    prove every answer: Answer {
      others.has(answer)
        == (rest.get(answer.id) == answer
          and is_touched(now.groups, withdrawn, answer.first, answer.second))
    }

    rejoin(edit parts, others, proof_only(rest), proof_only(members))
    for at, answer in others {
      invariant every heading: Heading {
        refiled.has(heading) == any done in others[..at] {
          done.reply is not :same
            and new_heading(now.groups, withdrawn, parts, done.first, done.reply, done.second)
              == heading
        }
      }

      if answer.reply is not :same {
        refiled.add(
          new_heading(now.groups, withdrawn, parts, answer.first, answer.reply, answer.second)
        )
      }
    }
  }

  proof regrouping_is_exact(now, withdrawn, parts)
  Supposition { now, withdrawn, parts, refiled }
}

proof fn regrouping_is_exact(now: Knowledge, withdrawn: Answer, parts: Groups) {
  spec (groups, rest) = (now.groups, without(now.book.answers, withdrawn.id))

  require now.book.has(withdrawn), is_supported(parts, rest)
  require every record: RecordId {
    if groups.are_together(withdrawn.first, record) {
      groups.are_together(withdrawn.first, parts.leader(record))
    } else {
      parts.leader(record) == record
    }
  }

  require every _, answer in rest {
    if withdrawn.reply is :same
        and answer.reply is :same
        and groups.are_together(withdrawn.first, answer.first) {
      parts.are_together(answer.first, answer.second)
    }
  }

  claim is_regrouped(now, withdrawn, parts)

  prove every a: RecordId, b: RecordId {
    if new_leader(groups, withdrawn, parts, a) == new_leader(groups, withdrawn, parts, b) {
      are_joined(rest, a, b)
    }
  } by {
    prove groups.are_together(a, b)
    if withdrawn.reply is not :same or not groups.are_together(withdrawn.first, a) {
      joining.stay_joined(groups, now.book.answers, rest, a, b)
    }
  }

  prove every a: RecordId, b: RecordId {
    if are_joined(rest, a, b) {
      new_leader(groups, withdrawn, parts, a) == new_leader(groups, withdrawn, parts, b)
    }
  } by {
    leader = new_leader(groups, withdrawn, parts, a)
    joining.joined_stay_inside(
      rest,
      record => new_leader(groups, withdrawn, parts, record) == leader,
      a,
      b,
    )
  }
}

fn new_leader(groups: Groups, withdrawn: Answer, parts: Groups, record: RecordId) -> RecordId {
  may_move = withdrawn.reply is :same and groups.are_together(withdrawn.first, record)
  if may_move { parts.leader(record) } else { groups.leader(record) }
}

fn new_heading(
  groups: Groups,
  withdrawn: Answer,
  parts: Groups,
  a: RecordId,
  reply: Reply,
  b: RecordId,
) -> Heading {
  leaders = Pair(new_leader(groups, withdrawn, parts, a), new_leader(groups, withdrawn, parts, b))
  Heading { reply, leaders }
}

fn Supposition.leader(self, record: RecordId) -> RecordId {
  new_leader(@now.groups, @withdrawn, @parts, record)
}

// Says whether an answer would still give this reply about the groups of these two records.
fn Supposition.has_reply(self, a: RecordId, reply: Reply, b: RecordId) -> Bool {
  claim if reply is not :same and is_touched(@now.groups, @withdrawn, a, b) {
    result
      == any _, answer in @rest() { answer.reply == reply and is_between(@rest(), answer, a, b) }
  }

  if @withdrawn.reply is :same {
    @refiled.has(new_heading(@now.groups, @withdrawn, @parts, a, reply, b))
  } else {
    @now.filed.has_other(heading_for(@now.groups, a, reply, b), @withdrawn.id)
  }
}

fn Supposition.is_unknown(self, a: RecordId, b: RecordId) -> Bool {
  proved require is_touched(@now.groups, @withdrawn, a, b)

  claim result == not (are_joined(@rest(), a, b) or are_apart(@rest(), a, b))

  @leader(a) != @leader(b) and not @has_reply(a, :different, b)
}

pub fn Supposition.is_open(self, pair: Pair) -> Bool {
  proved require is_touched(@now.groups, @withdrawn, pair.low, pair.high)

  claim result == is_open(@rest(), pair.low, pair.high)

  @is_unknown(pair.low, pair.high) and not @now.book.has_other_doubt(pair, @withdrawn.id)
}

pub fn Supposition.is_put_off(self, pair: Pair) -> Bool {
  claim if is_touched(@now.groups, @withdrawn, pair.low, pair.high) {
    result == is_put_off(@rest(), pair.low, pair.high)
  }

  @has_reply(pair.low, :unsure, pair.high)
}

// Returns the groups that the answer's records would have, if it stands alone.
pub fn Supposition.sides(self) -> Sides? {
  claim (result is not none) == stands_alone(@now.book.answers, @withdrawn)
  claim if result is some(sides) {
    is_group_of(@rest(), sides.first, @withdrawn.first)
      and is_group_of(@rest(), sides.second, @withdrawn.second)
  }

  (first, second) = (@withdrawn.first, @withdrawn.second)
  if @withdrawn.reply is :unsure or not @is_unknown(first, second) { return none }

  if @withdrawn.reply is :same {
    Sides { first: @parts.members(first), second: @parts.members(second) }
  } else {
    Sides { first: @now.groups.members(first), second: @now.groups.members(second) }
  }
}
