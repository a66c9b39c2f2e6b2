import ../sameplace { Survey }
import ../src/answers { AnswerId, Suspect }
import ./helpers { question, records, said, scored_survey, two_joined_places }

// Returns each suspect's id, with the counts against it and for it.
fn counts(survey: Survey, likely: Int) -> List<(Int, Int, Int)> {
  survey.suspects(likely).map(each => (Int(each.answer.id), each.pairs_against, each.pairs_for))
}

test "a wrong merge leads the list, and stands until it's withdrawn" {
  var survey = two_joined_places()
  expect counts(survey, 60) == [(3, 3, 1), (1, 2, 1), (2, 2, 1)]
  expect survey.suspects(60)[0].answer == said(3, 3, :same, 2)
  expect survey.groups() == [records([1, 2, 3, 4])] and survey.open_questions().is_empty()

  _ = survey.withdraw(AnswerId(3))
  expect survey.suspects(60).is_empty()
}

test "a pair looks like one place if its latest score is at least likely" {
  var survey = two_joined_places()
  expect survey.suspects(41) == survey.suspects(60)
  expect counts(survey, 40) == [(1, 2, 1)]
  expect survey.suspects(Int.min_value()).is_empty()
  expect counts(survey, Int.max_value()) == [(3, 4, 0), (1, 3, 0), (2, 3, 0)]

  survey.suggest([question(3, 1, 60)])
  expect counts(survey, 60) == [(2, 2, 1)]
}

test "an answer that's given again, or is on a ring, is no suspect" {
  var survey = two_joined_places()
  survey.answer(said(4, 2, :same, 3))
  expect counts(survey, 60) == [(1, 2, 1), (2, 2, 1)]

  _ = survey.withdraw(AnswerId(3))
  expect counts(survey, 60) == [(4, 3, 1), (1, 2, 1), (2, 2, 1)]

  survey.answer(said(5, 1, :same, 4))
  expect survey.suspects(60).is_empty()
}

test "pairs with other groups don't count for or against a merge" {
  survey = scored_survey(
    [question(1, 3, 90), question(2, 3, 80), question(5, 6, 70), question(1, 2, 50)],
    [said(1, 1, :same, 2), said(2, 2, :different, 3), said(3, 1, :same, 4), said(4, 4, :unsure, 3)],
  )

  expect counts(survey, 60) == [(2, 2, 0), (1, 1, 0)]
}

test "a difference is a suspect until another backs it, and a pair that's in doubt counts" {
  var survey = scored_survey(
    [question(1, 2, 90), question(3, 4, 90), question(2, 3, 80)]
      + [question(2, 4, 75), question(1, 4, 70), question(1, 3, 50)],
    [said(1, 1, :same, 2), said(2, 3, :same, 4), said(3, 1, :different, 3), said(4, 2, :unsure, 4)],
  )

  expect survey.suspects(60)
    == [Suspect { answer: said(3, 1, :different, 3), pairs_against: 3, pairs_for: 1 }]

  survey.answer(said(5, 4, :different, 1))
  expect survey.suspects(60).is_empty()
}

test "the lead decides the order, and not the count against" {
  survey = scored_survey(
    [(1, 2), (1, 3), (1, 4), (7, 8), (7, 9)].map(((a, b)) => question(a, b, 90))
      + [question(1, 5, 10), question(1, 6, 10)],
    [said(1, 1, :different, 2), said(2, 7, :different, 8), said(3, 2, :same, 3)]
      + [said(4, 3, :same, 4), said(5, 4, :same, 5), said(6, 5, :same, 6), said(7, 8, :same, 9)],
  )

  expect counts(survey, 60) == [(2, 2, 0), (1, 3, 2)]
}

test "a doubt is no suspect, and nor is an answer with no pairs across it" {
  survey = scored_survey(
    [question(1, 2, 90)],
    [said(1, 1, :unsure, 2), said(2, 8, :same, 7), said(3, 5, :same, 5)],
  )

  expect survey.suspects(each(60, 100)).is_empty()
}
