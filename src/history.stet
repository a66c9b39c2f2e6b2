// Proves that nothing a survey says depends on its history. Two surveys with the same standing
// answers and scores reply alike, whatever order those came in, and whatever was withdrawn along
// the way. None of this is ever run.

part of sameplace

spec fn are_alike(one: Survey, other: Survey) -> Bool {
  one.standing() == other.standing() and one.scores() == other.scores()
}

proof fn mean_the_same(one: Survey, other: Survey) {
  spec (these, those) = (one.standing(), other.standing())

  require are_alike(one, other)

  claim every a: RecordId, b: RecordId { are_joined(these, a, b) == are_joined(those, a, b) }
  claim every a: RecordId, b: RecordId { are_apart(these, a, b) == are_apart(those, a, b) }
  claim every a: RecordId, b: RecordId { is_open(these, a, b) == is_open(those, a, b) }
  claim every a: RecordId, b: RecordId { is_put_off(these, a, b) == is_put_off(those, a, b) }

  joining.equal_answers_mean_the_same(these, those)
}

pub proof fn relations_ignore_history(one: Survey, other: Survey, a: RecordId, b: RecordId) {
  require are_alike(one, other)
  claim one.relation(a, b) == other.relation(a, b)
  claim one.explain(a, b) == other.explain(a, b)

  mean_the_same(one, other)
  if one.explain(a, b) is some(this) and other.explain(a, b) is some(that) {
    searching.best_chain_is_unique(one.standing(), other.standing(), this, that, a, b)
  }
}

pub proof fn next_question_ignores_history(one: Survey, other: Survey) {
  require are_alike(one, other)
  claim one.next_question() == other.next_question()

  mean_the_same(one, other)

  // Each survey's question is open in the other, so neither can come before the other.
  prove if one.next_question() is some(this) { is_suggested(other.scores(), this) }
  prove if other.next_question() is some(that) { is_suggested(one.scores(), that) }
}

pub proof fn questions_ignore_history(one: Survey, other: Survey) {
  require are_alike(one, other)
  claim one.open_questions() == other.open_questions()

  mean_the_same(one, other)
  (these, those) = (one.open_questions(), other.open_questions())

  // The two lists have the same questions, and there's only one order for them.
  prove every question: Question { these.has(question) == those.has(question) }
  same_members_sorted(these, those, (a, b) => is_asked_before(one.standing(), a, b))
}

pub proof fn answers_ignore_history(one: Survey, other: Survey) {
  require are_alike(one, other)
  claim one.answers() == other.answers()
  claim one.doubts() == other.doubts()

  mean_the_same(one, other)
  same_members_sorted(one.answers(), other.answers(), (a, b) => a.id < b.id)
  same_members_sorted(one.doubts(), other.doubts(), (a, b) => a.id < b.id)
}

pub proof fn doubts_between_ignore_history(one: Survey, other: Survey, a: RecordId, b: RecordId) {
  require are_alike(one, other)
  claim one.doubts_between(a, b) == other.doubts_between(a, b)

  mean_the_same(one, other)
  answers_ignore_history(one, other)
  (these, those) = (one.doubts_between(a, b), other.doubts_between(a, b))
  prove every answer: Answer { these.has(answer) == those.has(answer) }
  same_members_sorted(these, those, (x, y) => x.id < y.id)
}

pub proof fn previews_ignore_history(one: Survey, other: Survey, id: AnswerId) {
  spec (these, those) = (without(one.standing(), id), without(other.standing(), id))

  require are_alike(one, other), one.standing().has(id)

  claim if one.if_withdrawn(id) returns this and other.if_withdrawn(id) returns that {
    this == that
  }

  mean_the_same(one, other)
  joining.equal_answers_mean_the_same(these, those)
  (this, that) = (one.if_withdrawn(id), other.if_withdrawn(id))
  answer = one.standing()[id]
  prove other.standing().get(id) == answer
  if this.sides is some(left) and that.sides is some(right) {
    record_has_one_group(these, those, left.first, right.first, answer.first)
    record_has_one_group(these, those, left.second, right.second, answer.second)
  }

  prove is_preview(one.standing(), one.scores(), answer, this)
  prove is_preview(other.standing(), other.scores(), answer, that)
  prove every question: Question {
    is_suggested(one.scores(), question) == is_suggested(other.scores(), question)
  }

  prove every question: Question { this.reopened.has(question) == that.reopened.has(question) }
  questions_have_one_order(these, those, this.reopened, that.reopened)
}

pub proof fn suspects_ignore_history(one: Survey, other: Survey, likely: Int) {
  require are_alike(one, other)
  claim one.suspects(likely) == other.suspects(likely)

  prove every suspect: Suspect {
    is_suspect(one.standing(), one.scores(), likely, suspect)
      == is_suspect(other.standing(), other.scores(), likely, suspect)
  } by {
    weigh_the_same(one, other, likely, suspect.answer, true)
    weigh_the_same(one, other, likely, suspect.answer, false)
  }

  (these, those) = (one.suspects(likely), other.suspects(likely))
  prove every suspect: Suspect { these.has(suspect) == those.has(suspect) }
  same_members_sorted(these, those, (a, b) => is_checked_before(a, b))
}

proof fn weigh_the_same(one: Survey, other: Survey, likely: Int, answer: Answer, is_alike: Bool) {
  require are_alike(one, other)
  claim stands_alone(one.standing(), answer) == stands_alone(other.standing(), answer)
  claim count_across(one.standing(), one.scores(), likely, answer, is_alike)
    == count_across(other.standing(), other.scores(), likely, answer, is_alike)

  joining.equal_answers_mean_the_same(
    without(one.standing(), answer.id),
    without(other.standing(), answer.id),
  )
  (these, those) = (one.questions.suggestions.scores, other.questions.suggestions.scores)
  permutation_of_equal_maps(these, those)
  prove count_across(one.standing(), those, likely, answer, is_alike)
    == count_across(other.standing(), those, likely, answer, is_alike)
}

proof fn record_has_one_group(
  these: Answers,
  those: Answers,
  one: [RecordId],
  other: [RecordId],
  record: RecordId,
) {
  require every id: AnswerId { these.get(id) == those.get(id) }
  require is_group_of(these, one, record), is_group_of(those, other, record)
  claim one == other

  joining.equal_answers_mean_the_same(these, those)
  same_members_sorted(one, other, (a, b) => a < b)
}

proof fn questions_have_one_order(
  these: Answers,
  those: Answers,
  one: [Question],
  other: [Question],
) {
  require every id: AnswerId { these.get(id) == those.get(id) }
  require are_questions_in_order(these, one), are_questions_in_order(those, other)
  require every question: Question { one.has(question) == other.has(question) }
  claim one == other

  joining.equal_answers_mean_the_same(these, those)
  same_members_sorted(one, other, (a, b) => is_asked_before(these, a, b))
}

pub proof fn groups_ignore_history(one: Survey, other: Survey, record: RecordId) {
  require are_alike(one, other)
  claim one.group(record) == other.group(record)
  claim one.different_from(record) == other.different_from(record)

  mean_the_same(one, other)
  same_members_sorted(one.group(record), other.group(record), (a, b) => a < b)
  same_records_same_groups(one.standing(), one.different_from(record), other.different_from(record))
}

pub proof fn merged_groups_ignore_history(one: Survey, other: Survey) {
  require are_alike(one, other)
  claim one.groups() == other.groups()

  mean_the_same(one, other)
  listed_are_merged(one)
  listed_are_merged(other)
  same_records_same_groups(one.standing(), one.groups(), other.groups())
}

proof fn listed_are_merged(survey: Survey) {
  claim every a: RecordId {
    if is_listed(survey.groups(), a) {
      any b: RecordId { a != b and are_joined(survey.standing(), a, b) }
    }
  }

  prove every group in survey.groups() {
    group[0] != group[1] and group.has(group[0]) and group.has(group[1])
  }
}

spec fn is_listed(groups: [List<RecordId>], record: RecordId) -> Bool {
  any group in groups { group.has(record) }
}

spec fn are_whole_and_in_order(answers: Answers, groups: [List<RecordId>]) -> Bool {
  are_groups_in_order(groups) and every group in groups { is_whole_group(answers, group) }
}

proof fn same_records_same_groups(
  answers: Answers,
  these: [List<RecordId>],
  those: [List<RecordId>],
) {
  require are_whole_and_in_order(answers, these), are_whole_and_in_order(answers, those)
  require every record: RecordId { is_listed(these, record) == is_listed(those, record) }
  claim these == those

  prove every this in these {
    every that in those {
      if this.has(that[0]) or that.has(this[0]) { this == that }
    }
  } by {
    if this.has(that[0]) or that.has(this[0]) { same_members_sorted(this, that, (a, b) => a < b) }
  }

  // So each of these groups is one of those.
  prove every this in these { is_listed(these, this[0]) and those.has(this) }
  prove every that in those { is_listed(those, that[0]) and these.has(that) }  // And the reverse.

  // They can only be in one order.
  same_members_sorted(these, those, (a, b) => a.size > 0 and b.size > 0 and a[0] < b[0])
}

// A survey can be rebuilt from its answers in any order, since none contradicts any of the others.
pub proof fn saved_answers_never_contradict(saved: Survey, rebuilt: Survey, answer: Answer) {
  require every id, given in rebuilt.standing() { saved.standing().get(id) == given }
  require saved.standing().get(answer.id) == answer
  claim not rule_out(rebuilt.standing(), answer)

  joining.groups_are_exact(saved.knowledge.groups, saved.standing())
  prove every a: RecordId, b: RecordId {
    if are_joined(rebuilt.standing(), a, b) { are_joined(saved.standing(), a, b) }
  } by {
    joining.stay_joined(rebuilt.knowledge.groups, rebuilt.standing(), saved.standing(), a, b)
  }
}
