// Lemmas that tie the groups to the chains of "same" answers. None of this is ever run.

import ./answers { Answer, AnswerId, RecordId }
import ./groups { Groups }
import ./meaning {
  Answers, Path, are_apart, are_joined, is_about, is_added, is_open, is_path, is_put_off, rule_out,
  stands_alone, was_said, without,
}

// Records that were said to be the same are in one group.
pub spec fn follows_answers(groups: Groups, answers: Answers) -> Bool {
  every _, answer in answers {
    if answer.reply is :same { groups.are_together(answer.first, answer.second) }
  }
}

// Records that were said to be different aren't.
pub spec fn keeps_apart(groups: Groups, answers: Answers) -> Bool {
  every _, answer in answers {
    if answer.reply is :different { not groups.are_together(answer.first, answer.second) }
  }
}

// Records are only in one group if the answers join them.
pub spec fn is_supported(groups: Groups, answers: Answers) -> Bool {
  every a: RecordId, b: RecordId {
    if groups.are_together(a, b) { are_joined(answers, a, b) }
  }
}

// The groups are just those that the "same" answers make.
pub spec fn fits_same_answers(groups: Groups, answers: Answers) -> Bool {
  follows_answers(groups, answers) and is_supported(groups, answers)
}

// They fit the "different" answers too. This holds of every survey's groups.
pub spec fn fits_answers(groups: Groups, answers: Answers) -> Bool {
  fits_same_answers(groups, answers) and keeps_apart(groups, answers)
}

proof fn path_joins(answers: Answers, path: Path, a: RecordId, b: RecordId) {
  require is_path(answers, path.records, a, b)
  claim are_joined(answers, a, b)
}

pub proof fn joined_to_itself(answers: Answers, a: RecordId) {
  claim are_joined(answers, a, a)

  path_joins(answers, Path { records: [a] }, a, a)
}

// A "same" answer about x and y joins whatever is joined to each.
pub proof fn joined_through(answers: Answers, a: RecordId, x: RecordId, y: RecordId, b: RecordId) {
  require are_joined(answers, a, x), was_said(answers, x, :same, y), are_joined(answers, y, b)
  claim are_joined(answers, a, b)

  prove every left: Path, right: Path {
    if is_path(answers, left.records, a, x) and is_path(answers, right.records, y, b) {
      are_joined(answers, a, b)
    }
  } by {
    path_joins(answers, Path { records: left.records + right.records }, a, b)
  }
}

pub proof fn joined_both_ways(answers: Answers, a: RecordId, b: RecordId) {
  require are_joined(answers, a, b)
  claim are_joined(answers, b, a)

  prove every path: Path {
    if is_path(answers, path.records, a, b) { are_joined(answers, b, a) }
  } by {
    path_joins(answers, Path { records: path.records.reversed() }, b, a)
  }
}

// Two records that are joined to a third are joined to each other.
pub proof fn joined_to_one(answers: Answers, a: RecordId, b: RecordId, third: RecordId) {
  require are_joined(answers, a, third), are_joined(answers, b, third)
  claim are_joined(answers, a, b)

  joined_both_ways(answers, b, third)
  prove every left: Path, right: Path {
    if is_path(answers, left.records, a, third) and is_path(answers, right.records, third, b) {
      are_joined(answers, a, b)
    }
  } by {
    path_joins(answers, Path { records: left.records + right.records[1..] }, a, b)
  }
}

// No chain leads out of a set of records, if no "same" answer does.
pub proof fn joined_stay_inside(
  answers: Answers,
  is_inside: fn(RecordId) -> Bool,
  a: RecordId,
  b: RecordId,
) {
  require every _, answer in answers {
    if answer.reply is :same { is_inside(answer.first) == is_inside(answer.second) }
  }

  require are_joined(answers, a, b)
  claim is_inside(a) == is_inside(b)

  prove every path: Path {
    if is_path(answers, path.records, a, b) { is_inside(a) == is_inside(b) }
  } by {
    prove every at in 0..path.records.size { is_inside(path.records[at]) == is_inside(a) }
  }
}

pub proof fn joined_are_together(groups: Groups, answers: Answers, a: RecordId, b: RecordId) {
  require follows_answers(groups, answers), are_joined(answers, a, b)
  claim groups.are_together(a, b)

  joined_stay_inside(answers, record => groups.are_together(a, record), a, b)
}

// Two records stay joined if the "same" answers within their group all still stand.
pub proof fn stay_joined(
  groups: Groups,
  before: Answers,
  after: Answers,
  a: RecordId,
  b: RecordId,
) {
  require follows_answers(groups, before), are_joined(before, a, b)
  require every id, answer in before {
    if answer.reply is :same and groups.are_together(a, answer.first) { after.get(id) == answer }
  }

  claim are_joined(after, a, b)

  prove every path: Path {
    if is_path(before, path.records, a, b) { are_joined(after, a, b) }
  } by {
    prove every at in 1..path.records.size {
      was_said(after, path.records[at - 1], :same, path.records[at])
    } by {
      path_joins(before, Path { records: path.records[..at + 1] }, a, path.records[at])
      joined_are_together(groups, before, a, path.records[at])
    }
  }
}

proof fn joined_in_both(these: Answers, those: Answers, a: RecordId, b: RecordId) {
  require every id, answer in these { those.get(id) == answer }
  require are_joined(these, a, b)
  claim are_joined(those, a, b)
}

// What the answers mean doesn't depend on their order in the map.
pub proof fn equal_answers_mean_the_same(these: Answers, those: Answers) {
  require every id: AnswerId { these.get(id) == those.get(id) }

  claim every a: RecordId, b: RecordId { are_joined(these, a, b) == are_joined(those, a, b) }
  claim every a: RecordId, b: RecordId { are_apart(these, a, b) == are_apart(those, a, b) }
  claim every a: RecordId, b: RecordId { is_open(these, a, b) == is_open(those, a, b) }
  claim every a: RecordId, b: RecordId { is_put_off(these, a, b) == is_put_off(those, a, b) }

  prove every a: RecordId, b: RecordId {
    if are_joined(these, a, b) { are_joined(those, a, b) }
  } by {
    joined_in_both(these, those, a, b)
  }

  prove every a: RecordId, b: RecordId {
    if are_joined(those, a, b) { are_joined(these, a, b) }
  } by {
    joined_in_both(those, these, a, b)  // And the reverse.
  }
}

// Merging two groups keeps them supported, if a "same" answer links them.
pub proof fn merge_is_supported(
  before: Groups,
  after: Groups,
  answers: Answers,
  x: RecordId,
  y: RecordId,
) {
  require is_supported(before, answers), was_said(answers, x, :same, y)
  require every record: RecordId {
    after.leader(record) == before.leader(if before.are_together(record, x) { y } else { record })
  }

  claim is_supported(after, answers)

  prove every a: RecordId, b: RecordId {
    if after.are_together(a, b) { are_joined(answers, a, b) }
  } by {
    if not before.are_together(a, b) {
      // One of the two was in x's group, and the other in y's.
      if before.are_together(a, x) {
        joined_through(answers, a, x, y, b)
      } else {
        joined_through(answers, a, y, x, b)
      }
    }
  }
}

// Groups that follow the answers, and are supported by them, are exactly what the answers join.
pub proof fn groups_are_exact(groups: Groups, answers: Answers) {
  require fits_same_answers(groups, answers)
  claim every a: RecordId, b: RecordId { groups.are_together(a, b) == are_joined(answers, a, b) }

  prove every a: RecordId, b: RecordId {
    if are_joined(answers, a, b) { groups.are_together(a, b) }
  } by {
    joined_are_together(groups, answers, a, b)
  }
}

pub proof fn adding_keeps_support(groups: Groups, before: Answers, answer: Answer, after: Answers) {
  require fits_same_answers(groups, before), is_added(before, answer, after)
  claim is_supported(groups, after)

  prove every a: RecordId, b: RecordId {
    if groups.are_together(a, b) { are_joined(after, a, b) }
  } by {
    stay_joined(groups, before, after, a, b)
  }
}

// Taking away an answer keeps the groups supported. If it's a "same" answer, its own group has to
// be dissolved.
pub proof fn removing_keeps_support(
  groups: Groups,
  left: Groups,
  before: Answers,
  answer: Answer,
  after: Answers,
) {
  require fits_same_answers(groups, before), is_added(after, answer, before)
  require every record: RecordId {
    left.leader(record)
      == if answer.reply is :same and groups.are_together(answer.first, record) {
        record
      } else {
        groups.leader(record)
      }
  }

  claim is_supported(left, after)

  prove every a: RecordId, b: RecordId {
    if left.are_together(a, b) { are_joined(after, a, b) }
  } by {
    if a == b { joined_to_itself(after, a) } else { stay_joined(groups, before, after, a, b) }
  }
}

// One more answer opens no pair, and brings none back that was put off.
pub proof fn adding_opens_nothing(groups: Groups, before: Answers, answer: Answer, after: Answers) {
  require follows_answers(groups, before), is_added(before, answer, after)
  claim every a: RecordId, b: RecordId {
    if is_open(after, a, b) { is_open(before, a, b) }
  }

  claim every a: RecordId, b: RecordId {
    if is_put_off(before, a, b) { is_put_off(after, a, b) }
  }

  prove every a: RecordId, b: RecordId {
    if are_joined(before, a, b) { are_joined(after, a, b) }
  } by {
    stay_joined(groups, before, after, a, b)
  }
}

// Withdrawing a "same" answer touches each pair that has a record in its group. Withdrawing any
// other answer touches each pair that has a record in each of its two groups.
pub spec fn is_touched(groups: Groups, answer: Answer, a: RecordId, b: RecordId) -> Bool {
  if answer.reply is :same {
    groups.are_together(answer.first, a) or groups.are_together(answer.first, b)
  } else {
    not groups.are_together(a, b)
      and groups.leaders_of(a, b) == groups.leaders_of(answer.first, answer.second)
  }
}

// Taking away an answer only opens or brings back pairs that it touches.
pub proof fn removing_opens_little(
  groups: Groups,
  before: Answers,
  answer: Answer,
  after: Answers,
) {
  require fits_same_answers(groups, before), is_added(after, answer, before)
  claim every a: RecordId, b: RecordId {
    if is_open(after, a, b) and not is_open(before, a, b) { is_touched(groups, answer, a, b) }
  }

  claim every a: RecordId, b: RecordId {
    if is_open(after, a, b) and is_put_off(before, a, b) and not is_put_off(after, a, b) {
      is_touched(groups, answer, a, b)
    }
  }

  groups_are_exact(groups, before)
  prove every a: RecordId, b: RecordId {
    if are_joined(before, a, b)
        and (answer.reply is not :same or not groups.are_together(answer.first, a)) {
      are_joined(after, a, b)
    }
  } by {
    stay_joined(groups, before, after, a, b)
  }
}

pub proof fn lone_answers_are_not_repeated(answers: Answers) {
  claim every answer: Answer {
    every id, other in answers {
      if id != answer.id
          and other.reply == answer.reply
          and is_about(other, answer.first, answer.second) {
        not stands_alone(answers, answer)
      }
    }
  } by {
    rest = without(answers, answer.id)
    joined_to_itself(rest, answer.first)
    joined_to_itself(rest, answer.second)
    if was_said(rest, answer.first, :same, answer.second) {
      joined_through(rest, answer.first, answer.first, answer.second, answer.second)
    }
  }
}

pub proof fn sides_are_within_groups(answers: Answers) {
  claim every id: AnswerId, a: RecordId, b: RecordId {
    if are_joined(without(answers, id), a, b) { are_joined(answers, a, b) }
  }
}

// No standing answer contradicts the others.
pub proof fn none_is_ruled_out(groups: Groups, answers: Answers, id: AnswerId) {
  require fits_answers(groups, answers)
  claim if answers.get(id) is some(answer) { not rule_out(without(answers, id), answer) }

  groups_are_exact(groups, answers)
  sides_are_within_groups(answers)
}
