import ../sameplace { Survey }
import ../src/answers { AnswerId, NoSuchAnswer, Preview, Question, Sides }
import ./helpers { question, records, said, scored_survey, sides, two_joined_places }

fn expect_preview(survey: Survey, id: u64, parts: Sides?, reopened: [Question]) {
  expect survey.if_withdrawn(AnswerId(id)) == Preview { sides: parts, reopened }
}

test "a preview changes nothing, and the withdrawal opens the pairs that it showed" {
  var survey = two_joined_places()
  across = [question(2, 3, 70), question(2, 4, 40), question(1, 3, 30), question(1, 4, 20)]
  expect_preview(survey, 3, sides([3, 4], [1, 2]), across)
  expect survey.groups() == [records([1, 2, 3, 4])] and survey.open_questions().is_empty()

  _ = survey.withdraw(AnswerId(3))
  expect survey.open_questions() == across
}

test "an answer that was given twice, or is on a ring, undoes nothing" {
  var survey = two_joined_places()
  survey.answer(each(said(4, 2, :same, 3), said(4, 1, :same, 4)))
  expect_preview(survey, 3, none, [])
}

test "a lone difference would open the pairs between its groups, but not one that's in doubt" {
  between = [question(2, 3, 80), question(1, 4, 70), question(1, 3, 50)]
  var survey = scored_survey(
    [question(1, 2, 90), question(3, 4, 90), question(2, 4, 75)] + between,
    [said(1, 1, :same, 2), said(2, 3, :same, 4), said(3, 1, :different, 3), said(4, 2, :unsure, 4)],
  )

  expect_preview(survey, 3, sides([1, 2], [3, 4]), between)
  expect_preview(survey, 4, none, [])

  survey.answer(said(5, 4, :different, 1))
  expect_preview(survey, 3, none, [])
}

test "a side would lose the other's differences, and a pair that would be put off comes last" {
  survey = scored_survey(
    [question(1, 3, 90), question(2, 3, 80), question(5, 6, 70), question(1, 2, 50)],
    [said(1, 1, :same, 2), said(2, 2, :different, 3), said(3, 1, :same, 4), said(4, 4, :unsure, 3)],
  )

  expect_preview(survey, 1, sides([1, 4], [2]), [question(1, 2, 50), question(1, 3, 90)])
}

test "a doubt has no sides, sides may have no pairs, and an unknown id fails" {
  var survey = scored_survey(
    [question(1, 2, 90)],
    [said(1, 1, :unsure, 2), said(2, 8, :same, 7), said(3, 5, :same, 5)],
  )

  expect_preview(survey, 1, none, [question(1, 2, 90)])
  expect_preview(survey, 2, sides([8], [7]), [])
  expect_preview(survey, 3, none, [])
  expect survey.if_withdrawn(AnswerId(9)) fails NoSuchAnswer { id: AnswerId(9) }

  // A second doubt about the very pair would keep it closed.
  survey.answer(said(4, 2, :unsure, 1))
  expect_preview(survey, 1, none, [])
}

test "a doubt about a settled pair keeps that pair from reopening, until it's withdrawn" {
  var survey = scored_survey(
    [question(1, 2, 90), question(2, 3, 80), question(1, 3, 70), question(4, 5, 10)],
    [said(1, 1, :same, 2), said(2, 2, :same, 3), said(3, 3, :unsure, 1)],
  )

  expect_preview(survey, 3, none, [])
  expect_preview(survey, 2, sides([1, 2], [3]), [question(2, 3, 80)])

  _ = survey.withdraw(AnswerId(3))
  expect survey.open_questions() == [question(4, 5, 10)]
  expect_preview(survey, 2, sides([1, 2], [3]), [question(2, 3, 80), question(1, 3, 70)])
}

test "a preview doesn't show an open pair that would only stop being put off" {
  var survey = scored_survey(
    [question(2, 3, 80), question(4, 5, 10)],
    [said(1, 1, :same, 2), said(2, 3, :unsure, 1)],
  )

  expect survey.open_questions() == [question(4, 5, 10), question(2, 3, 80)]
  expect_preview(survey, 2, none, [])

  _ = survey.withdraw(AnswerId(2))
  expect survey.open_questions() == [question(2, 3, 80), question(4, 5, 10)]
}
