// Works out what would be known without one answer, and changes nothing. It regroups only what a
// withdrawal would, and looks up the rest in what's known now.

import ./answers { Answer, Pair, RecordId, Reply, Sides }
import ./filing { Heading, heading_for }
import ./groups { Groups }
import ./knowledge { Knowledge, rejoin }
import ./meaning { without }

// It only answers for pairs that have a record in the group of the answer's first record. A
// withdrawal changes nothing for any other pair.
pub type Supposition {
  pub readonly now: read Knowledge,
  pub readonly withdrawn: Answer,
  // If the answer is "same", the one or two groups that its group would become, and the headings
  // that their other answers would be filed under. Otherwise both are empty.
  parts: Groups,
  refiled: Set<Heading>,
}

pub fn Supposition.new(now: Knowledge, withdrawn: Answer) -> Supposition {
  var parts = Groups.new(), refiled = Set<Heading>()
  if withdrawn.reply is :same {
    members = now.groups.members(withdrawn.first)
    others = now.book.about(members).filter(answer => answer.id != withdrawn.id)
    rejoin(
      edit parts,
      others,
      proof_only(without(now.book.answers, withdrawn.id)),
      proof_only(members),
    )

    for answer in others {
      if answer.reply is :same { continue }
      leaders = Pair(
        new_leader(now.groups, withdrawn, parts, answer.first),
        new_leader(now.groups, withdrawn, parts, answer.second),
      )

      refiled.add(Heading { reply: answer.reply, leaders })
    }
  }

  Supposition { now, withdrawn, parts, refiled }
}

fn new_leader(groups: Groups, withdrawn: Answer, parts: Groups, record: RecordId) -> RecordId {
  is_regrouped = withdrawn.reply is :same and groups.are_together(withdrawn.first, record)
  if is_regrouped { parts.leader(record) } else { groups.leader(record) }
}

fn Supposition.leader(self, record: RecordId) -> RecordId {
  new_leader(@now.groups, @withdrawn, @parts, record)
}

// Says whether an answer would still give this reply about the groups of these two records.
fn Supposition.has_reply(self, a: RecordId, reply: Reply, b: RecordId) -> Bool {
  if @withdrawn.reply is :same {
    @refiled.has(Heading { reply, leaders: Pair(@leader(a), @leader(b)) })
  } else {
    @now.filed.has_other(heading_for(@now.groups, a, reply, b), @withdrawn.id)
  }
}

fn Supposition.is_unknown(self, a: RecordId, b: RecordId) -> Bool {
  @leader(a) != @leader(b) and not @has_reply(a, :different, b)
}

pub fn Supposition.is_open(self, pair: Pair) -> Bool {
  @is_unknown(pair.low, pair.high) and not @now.book.has_other_doubt(pair, @withdrawn.id)
}

pub fn Supposition.is_put_off(self, pair: Pair) -> Bool { @has_reply(pair.low, :unsure, pair.high) }

// Returns the groups that the answer's records would have, if it stands alone.
pub fn Supposition.sides(self) -> Sides? {
  (first, second) = (@withdrawn.first, @withdrawn.second)
  if @withdrawn.reply is :unsure or not @is_unknown(first, second) { return none }

  if @withdrawn.reply is :same {
    Sides { first: @parts.members(first), second: @parts.members(second) }
  } else {
    Sides { first: @now.groups.members(first), second: @now.groups.members(second) }
  }
}
