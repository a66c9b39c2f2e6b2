import ../src/answers { AnswerId }
import ./helpers { record, records, said, survey_of }

test "a record that no answer mentions is in a group of its own" {
  survey = survey_of([])
  expect survey.groups().is_empty()
  expect survey.group(record(7)) == records([7])
}

test "same answers join whole groups" {
  var survey = survey_of([said(1, 9, :same, 8), said(2, 3, :same, 1), said(3, 5, :same, 3)])
  expect survey.groups() == [records([1, 3, 5]), records([8, 9])]

  survey.answer(said(4, 1, :same, 9))
  expect survey.groups() == [records([1, 3, 5, 8, 9])]
  expect survey.group(record(8)) == records([1, 3, 5, 8, 9])
}

test "other answers join nothing" {
  survey = survey_of([said(1, 1, each(:different, :unsure), 2)])
  expect survey.groups().is_empty()
}

test "an id that's in use is refused, and the first answer stands" {
  var survey = survey_of([said(1, 1, :same, 2)])
  expect survey.answer(said(1, 2, :same, 3)) fails :id_in_use(AnswerId(1))
  expect survey.answers() == [said(1, 1, :same, 2)]
  expect survey.groups() == [records([1, 2])]
}
