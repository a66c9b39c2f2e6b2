import ../src/answers { AnswerId }
import ./helpers { question, record, said, scored_survey, survey_of }

test "the highest score there is merges nothing" {
  var survey = survey_of([])
  survey.suggest([question(1, 2, Int.max_value())])
  expect survey.groups().is_empty() and survey.relation(record(1), record(2)) == :unknown
}

test "questions go by score, and ties by id" {
  (lowest, highest) = (question(1, 2, Int.min_value()), question(8, 9, Int.max_value()))
  var survey = survey_of([])
  expect survey.next_question() is none

  survey.suggest([lowest, question(6, 4, 0), highest, question(5, 4, 0), question(3, 7, 0)])
  expect survey.open_questions()
    == [highest, question(3, 7, 0), question(4, 5, 0), question(4, 6, 0), lowest]
  expect survey.next_question() == highest
}

test "a pair that's suggested again takes the new score" {
  var survey = survey_of([])
  survey.suggest([question(1, 2, 90), question(3, 4, 50), question(2, 1, 10)])
  expect survey.open_questions() == [question(3, 4, 50), question(1, 2, 10)]
}

test "a settled pair isn't asked, whether it's suggested before its answers or after" {
  answers = [said(1, 1, :same, 2), said(2, 2, each(:same, :different), 3)]
  expect scored_survey([question(1, 3, 90), question(5, 5, 99)], answers).next_question() is none
}

test "an unsure pair is set aside, and the rest of its group is still asked" {
  var survey = survey_of([said(1, 1, :same, 2), said(2, 3, :unsure, 1)])
  survey.suggest([question(1, 3, 90), question(2, 3, 40)])
  expect survey.open_questions() == [question(2, 3, 40)]
  expect survey.doubts() == [said(2, 3, :unsure, 1)]

  survey.answer(said(3, 2, :same, 3))
  expect survey.doubts().is_empty()
}

test "withdrawing an answer opens again what it had closed" {
  var survey = survey_of([said(1, 1, each(:same, :different, :unsure), 2)])
  survey.suggest([question(1, 2, 90)])
  _ = survey.withdraw(AnswerId(1))
  expect survey.next_question() == question(1, 2, 90)
}

test "a withdrawal also opens pairs that its answer never mentioned" {
  var survey = survey_of([said(1, 1, :same, 2), said(2, 2, :same, 3), said(3, 3, :different, 4)])
  survey.answer(said(4, 4, :same, 5))
  survey.suggest([question(1, 5, 90)])
  expect survey.next_question() is none

  _ = survey.withdraw(AnswerId(each(2, 3)))
  expect survey.next_question() == question(1, 5, 90)
}

// Ten places have five records each. Returns how many of the 1,225 pairs have to be asked.
fn count_questions(score_if_same: Int) -> Int {
  var survey = survey_of([]), asked = 0
  for b in 0..50 {
    for a in 0..b {
      survey.suggest([question(a, b, if a % 10 == b % 10 { score_if_same } else { 0 })])
    }
  }

  while survey.next_question() is some(next) {
    (a, b) = (Int(next.first), Int(next.second))
    survey.answer(said(asked, a, if a % 10 == b % 10 { :same } else { :different }, b))
    asked += 1
  }

  expect survey.groups().map(group => group.size) == List.filled(10, 5)
  asked
}

test "good scores lead to the fewest questions possible, and bad ones only cost more questions" {
  // Each place takes four answers to join, and each of the 45 pairs of places takes one to part.
  expect count_questions(1) == 10 * 4 + 45
  expect count_questions(-1) > 1_000
}
