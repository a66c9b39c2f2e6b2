import ../src/answers { Refusal }
import ./helpers { link, record, said, survey_of }

test "a chain runs from the first record to the second, whichever way the answers were put" {
  survey = survey_of([said(1, 2, :same, 1), said(2, 3, :different, 2), said(3, 3, :same, 4)])
  expect survey.explain(record(1), record(4))
    == [link(1, 1, :same, 2), link(2, 2, :different, 3), link(3, 3, :same, 4)]
  expect survey.explain(record(3), record(1)) == [link(2, 3, :different, 2), link(1, 2, :same, 1)]
}

test "an open pair has no chain, and a record needs none to be itself" {
  survey = survey_of([said(1, 1, :different, 2), said(2, 2, :different, 3), said(3, 1, :unsure, 3)])
  expect survey.explain(record(1), record(3)) is none
  expect survey.explain(record(1), record(1)) is some([])
}

test "a chain takes no shortcut by an unsure answer, or by three differences" {
  var survey = survey_of([said(20, 0, :unsure, 9), said(21, 0, :different, 5)])
  survey.answer(said(22, 5, :different, 4))
  survey.answer(said(23, 4, :different, 9))
  for number in [0, 1, 2, 3, 5, 6, 7, 8] { survey.answer(said(number, number, :same, number + 1)) }

  expect survey.explain(record(0), record(9)) is some(chain)
    and chain.size == 5
    and chain.count(each => each.reply is :different) == 1
}

test "the order of the answers doesn't choose between equally short chains" {
  answers = [said(1, 1, :same, 2), said(2, 2, :same, 4), said(3, 1, :same, 3), said(4, 3, :same, 4)]
  expect survey_of(answers).explain(record(1), record(4))
    == survey_of(answers.reversed()).explain(record(1), record(4))
}

test "of equally short chains, the one whose last answer has the lowest id is shown" {
  var survey = survey_of([
    said(1, 1, :same, 2),
    said(4, 2, :same, 4),
    said(2, 1, :same, 3),
    said(3, 3, :same, 4),
  ])
  expect survey.explain(record(1), record(4)) == [link(2, 1, :same, 3), link(3, 3, :same, 4)]
  expect survey.explain(record(4), record(1)) == [link(4, 4, :same, 2), link(1, 2, :same, 1)]

  survey.answer(said(5, 4, :different, 5))
  expect survey.explain(record(1), record(5))
    == [link(2, 1, :same, 3), link(3, 3, :same, 4), link(5, 4, :different, 5)]
  expect survey.answer(said(6, 5, :same, 1)) fails :contradiction(chain)
    and chain == [link(5, 5, :different, 4), link(4, 4, :same, 2), link(1, 2, :same, 1)]
}

test "a contradiction is traced to its sources" {
  var survey = survey_of([said(1, 1, :same, 2), said(2, 2, :different, 3), said(3, 3, :same, 9)])
  expect survey.answer(said(4, 3, :same, 1)) fails :contradiction(chain)
    and chain == [link(2, 3, :different, 2), link(1, 2, :same, 1)]
}

test "a contradiction's message names the answers" {
  (one, two) = (link(7, 1, :same, 2), link(4, 2, :same, 3))
  expect "{Refusal.contradiction([])}" == "a record can't differ from itself"
  expect "{Refusal.contradiction([one])}" == "that contradicts answer 7"
  expect "{Refusal.contradiction([one, two])}" == "that contradicts answers 7, 4"
}
