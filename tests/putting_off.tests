import ../sameplace { Survey }
import ../src/answers { AnswerId, Question }
import ./helpers { question, record, records, said, scored_survey, survey_of }

const one_two = question(1, 2, 95)
const one_three = question(1, 3, 90)
const two_three = question(2, 3, 85)
const four_five = question(4, 5, 10)
const pairs = [one_two, one_three, two_three, four_five]

fn expect_open(survey: Survey, questions: [Question]) {
  expect survey.open_questions() == questions
  expect survey.next_question() == questions.first()
}

test "a pair from two doubted groups is asked last, and can still settle them" {
  var survey = scored_survey(pairs, [said(1, 1, :same, 2), said(2, 1, :unsure, 3)])
  expect_open(survey, [four_five, two_three])
  expect survey.doubts_between(record(3), record(2)) == [said(2, 1, :unsure, 3)]
  expect survey.doubts_between(record(4), record(5)).is_empty()

  survey.answer(said(3, 4, :different, 5))
  expect_open(survey, [two_three])

  survey.answer(said(4, 2, :same, 3))
  expect_open(survey, [])
  expect survey.groups() == [records([1, 2, 3])]
  expect survey.doubts_between(record(1), record(3)).is_empty()
}

test "withdrawing the merge or the doubt brings a pair back to its place" {
  (id, reopened) = each((1, one_two), (2, one_three))
  var survey = scored_survey(pairs, [said(1, 1, :same, 2), said(2, 1, :unsure, 3)])
  _ = survey.withdraw(AnswerId(u64(id)))
  expect_open(survey, [reopened, two_three, four_five])
}

test "a merge after a doubt puts off more pairs" {
  var survey = scored_survey(pairs, [said(1, 1, :unsure, 3)])
  expect_open(survey, [one_two, two_three, four_five])

  survey.answer(said(2, 1, :same, 2))
  expect_open(survey, [four_five, two_three])
}

test "doubt doesn't pass through a third group" {
  survey = scored_survey(pairs, [said(1, 1, :unsure, 2), said(2, 2, :unsure, 3)])
  expect_open(survey, [one_three, four_five])
  expect survey.doubts_between(record(1), record(3)).is_empty()
}

test "a pair that's settled and then opened again is still put off" {
  var survey =
    scored_survey(pairs, [said(1, 1, :same, 2), said(2, 1, :unsure, 3), said(3, 2, :different, 3)])
  expect_open(survey, [four_five])
  expect survey.doubts_between(record(2), record(3)).is_empty()

  _ = survey.withdraw(AnswerId(3))
  expect_open(survey, [four_five, two_three])
}

test "no score lifts a put-off pair above another, and it stays put off while any doubt stands" {
  (lowest, highest) = (question(5, 6, Int.min_value()), question(2, 4, Int.max_value()))
  var survey = Survey.new()
  survey.suggest([one_three, question(1, 4, 80), question(2, 3, 70), question(2, 4, 70), lowest])
  doubts = [said(9, 1, :unsure, 3), said(7, 4, :unsure, 1)]
  for answer in [said(1, 1, :same, 2), said(2, 3, :same, 4)][..] + doubts { survey.answer(answer) }
  expect_open(survey, [lowest, question(2, 3, 70), question(2, 4, 70)])
  expect survey.doubts_between(record(2), record(4)) == doubts.reversed()

  survey.suggest([highest])
  expect_open(survey, [lowest, highest, question(2, 3, 70)])

  _ = survey.withdraw(AnswerId(9))
  expect_open(survey, [lowest, highest, one_three, question(2, 3, 70)])
}

test "one doubt puts off all the pairs across two groups of ten" {
  var survey = Survey.new()
  for n in 1..20 {
    if n != 10 { survey.answer(said(n, n, :same, n + 1)) }
  }

  survey.suggest(List.filled_by(100, n => question(1 + n / 10, 11 + n % 10, 90)))
  survey.suggest([question(21, 22, 10)])
  expect survey.next_question() == question(1, 11, 90)

  survey.answer(said(20, 1, :unsure, 11))
  expect survey.next_question() == question(21, 22, 10)

  survey.answer(said(21, 21, :same, 22))
  expect survey.open_questions().size == 99
  expect survey.next_question() == question(1, 12, 90)
}

test "a doubt about a pair that was never suggested puts off its groups too" {
  survey =
    scored_survey(pairs, [said(1, 1, :same, 8), said(2, 2, :same, 9), said(3, 9, :unsure, 8)])
  expect_open(survey, [one_three, two_three, four_five, one_two])
}

test "put-off pairs go by score, whether or not they had reached the front" {
  var survey = survey_of([said(1, 1, :same, 2), said(2, 1, :unsure, 3), said(3, 1, :unsure, 4)])
  survey.suggest([question(2, 3, 20)])
  survey.suggest([question(5, 6, 99), question(2, 4, 30)])
  expect_open(survey, [question(5, 6, 99), question(2, 4, 30), question(2, 3, 20)])
}
