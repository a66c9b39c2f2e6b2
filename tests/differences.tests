import ../src/answers { AnswerId }
import ./helpers { link, record, records, said, survey_of }

test "a difference covers both groups, whether they grew before it or after" {
  (left, right, between) = (said(1, 1, :same, 2), said(2, 3, :same, 4), said(3, 2, :different, 3))
  survey = survey_of(each([left, right, between], [left, between, right], [between, right, left]))
  expect survey.relation(record(1), record(4)) == :different
  expect survey.relation(record(4), record(1)) == :different
  expect survey.different_from(record(1)) == [records([3, 4])]
}

test "two records that differ from a third may still be one place" {
  var survey = survey_of([said(1, 1, :different, 2), said(2, 2, :different, 3)])
  expect survey.relation(record(1), record(3)) == :unknown
  expect survey.different_from(record(2)) == [records([1]), records([3])]

  survey.answer(said(3, 1, :same, 3))
  expect survey.different_from(record(2)) == [records([1, 3])]
}

test "an unsure answer settles nothing, and unsettles nothing" {
  survey = survey_of([said(1, 1, :same, 2), said(2, 2, :unsure, 3), said(3, 1, :unsure, 2)])
  expect survey.relation(record(1), record(2)) == :same
  expect survey.relation(record(2), record(3)) == :unknown
  expect survey.different_from(record(3)).is_empty()
}

test "a contradiction is refused, and changes nothing" {
  earlier = [said(1, 1, :same, 2), said(2, 2, :same, 3), said(3, 3, :different, 4)]
  var survey = survey_of(earlier)
  answer = each(said(4, 1, :different, 3), said(4, 4, :same, 1), said(4, 5, :different, 5))
  expect survey.answer(answer) fails :contradiction(_)
  expect survey.answers() == earlier
  expect survey.groups() == [records([1, 2, 3])]
}

test "an id in use is refused before a contradiction is, and unsure contradicts nothing" {
  var survey = survey_of([said(1, 1, :same, 2)])
  expect survey.answer(said(1, 2, :different, 1)) fails :id_in_use(AnswerId(1))
  expect survey.answer(said(2, 2, :different, 1)) fails :contradiction(chain)
    and chain == [link(1, 2, :same, 1)]

  survey.answer(said(2, 2, :unsure, 1))
  expect survey.answers() == [said(1, 1, :same, 2), said(2, 2, :unsure, 1)]
  expect survey.doubts().is_empty()
}
