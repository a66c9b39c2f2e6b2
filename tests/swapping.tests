// Swaps the two records of a "different" or an "unsure" answer.

import ../src/answers { AnswerId, Preview }
import ./helpers { question, said, scored_survey, sides }

test "an answer keeps its records in their order, and the same pairs reopen in either" {
  (first, second, parts) = each((3, 4, sides([1, 2, 3], [4])), (4, 3, sides([4], [1, 2, 3])))
  across = [question(1, 4, 60), question(2, 4, 50), question(3, 4, 40)]
  var survey = scored_survey(
    [question(1, 2, 90), question(2, 3, 80), question(1, 3, 70), question(5, 6, 10)] + across,
    [said(1, 1, :same, 2), said(2, 2, :same, 3), said(3, first, :different, second)],
  )

  expect survey.open_questions() == [question(5, 6, 10)]
  expect survey.if_withdrawn(AnswerId(3)) == Preview { sides: parts, reopened: across }

  expect survey.change(AnswerId(3), :unsure) == said(3, first, :different, second)
  expect survey.open_questions() == [question(5, 6, 10), question(1, 4, 60), question(2, 4, 50)]

  expect survey.withdraw(AnswerId(3)) == said(3, first, :unsure, second)
  expect survey.open_questions() == across[..] + [question(5, 6, 10)]
}
