import ../src/answers { AnswerId, NoSuchAnswer }
import ./helpers { link, record, records, said, survey_of }

test "withdrawing the only link splits a group, and leaves other groups alone" {
  var survey = survey_of([said(1, 1, :same, 2), said(2, 2, :same, 3), said(3, 3, :same, 4)])
  survey.answer(said(4, 8, :same, 9))
  expect survey.withdraw(AnswerId(2)) == said(2, 2, :same, 3)
  expect survey.groups() == [records([1, 2]), records([3, 4]), records([8, 9])]
  expect survey.relation(record(2), record(3)) == :unknown
}

test "an answer that added nothing at the time still holds its group together" {
  var survey = survey_of([said(1, 1, :same, 2), said(2, 2, :same, 3), said(3, 1, :same, 3)])
  _ = survey.withdraw(AnswerId(1))
  expect survey.groups() == [records([1, 2, 3])]
  expect survey.explain(record(1), record(2)) == [link(3, 1, :same, 3), link(2, 3, :same, 2)]
}

test "after a split, a difference stays with the part that it was said of" {
  var survey = survey_of([said(1, 1, :same, 2), said(2, each(1, 2), :different, 3)])
  named = survey.answers()[1].first
  _ = survey.withdraw(AnswerId(1))
  expect survey.different_from(record(3)) == [[named]]
}

test "a difference lasts until the last answer for it is withdrawn" {
  var survey = survey_of([said(1, 1, :same, 2), said(2, 1, :different, 3)])
  survey.answer(said(3, 2, :different, 3))
  _ = survey.withdraw(AnswerId(2))
  expect survey.relation(record(1), record(3)) == :different
  _ = survey.withdraw(AnswerId(3))
  expect survey.relation(record(1), record(3)) == :unknown
}

test "a refused answer is taken once every chain against it is broken" {
  var survey = survey_of([said(1, 1, :same, 2), said(2, 2, :same, 3), said(3, 1, :same, 3)])
  correction = said(4, 1, :different, 3)
  expect survey.answer(correction) fails :contradiction([only]) and only.answer == AnswerId(3)
  _ = survey.withdraw(AnswerId(3))
  expect survey.answer(correction) fails :contradiction([_, _])
  _ = survey.withdraw(AnswerId(2))
  survey.answer(correction)
  expect survey.different_from(record(3)) == [records([1, 2])]
}

test "an answer can't be withdrawn twice, and its id is free again" {
  var survey = survey_of([said(1, 1, :same, 2)])
  _ = survey.withdraw(AnswerId(1))
  expect survey.withdraw(AnswerId(1)) fails NoSuchAnswer { id: AnswerId(1) }
  survey.answer(said(1, 3, :same, 4))
  expect survey.groups() == [records([3, 4])]
}
