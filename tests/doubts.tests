import ../src/answers { AnswerId }
import ./helpers { record, said, survey_of }

test "doubts cover both groups, whether they grew before or after, and come as they were given" {
  joins = [said(1, 1, :same, 2), said(2, 3, :same, 4)]
  doubts = [said(9, 1, :unsure, 3), said(7, 4, :unsure, 1)]
  survey = survey_of(each(joins[..] + doubts, doubts[..] + joins))
  expect survey.doubts_between(record(2), record(4)) == doubts.reversed()
  expect survey.doubts_between(record(4), record(2)) == doubts.reversed()
  expect survey.doubts_between(record(2), record(5)).is_empty()
}

test "there are no doubts between two records while they're settled" {
  doubt = said(2, 1, :unsure, 3)
  var survey = survey_of([said(1, 1, :same, 2), doubt, said(3, 2, each(:same, :different), 3)])
  expect survey.doubts_between(record(1), record(3)).is_empty()

  _ = survey.withdraw(AnswerId(3))
  expect survey.doubts_between(record(2), record(3)) == [doubt]
}

test "there's no doubt between a record and itself" {
  expect survey_of([said(1, 1, :unsure, 1)]).doubts_between(record(1), record(1)).is_empty()
}

test "when a group is split, a doubt stays with the part that it's about" {
  doubt = said(2, 1, :unsure, 3)
  var survey = survey_of([said(1, 1, :same, 2), doubt])
  _ = survey.withdraw(AnswerId(1))
  expect survey.doubts_between(record(1), record(3)) == [doubt]
  expect survey.doubts_between(record(2), record(3)).is_empty()
}
