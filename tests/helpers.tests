// Short ways to write a test's records and answers.

import ../sameplace { Survey }
import ../src/answers { Answer, AnswerId, Link, Question, RecordId, Reply, Sides }

pub fn record(number: Int) -> RecordId { RecordId(u64(number)) }

pub fn records(numbers: [Int]) -> List<RecordId> { numbers.map(record) }

pub fn question(first: Int, second: Int, score: Int) -> Question {
  Question { first: record(first), second: record(second), score }
}

pub fn said(id: Int, first: Int, reply: Reply, second: Int) -> Answer {
  Answer { id: AnswerId(u64(id)), first: record(first), second: record(second), reply }
}

pub fn link(id: Int, from: Int, reply: Reply, to: Int) -> Link {
  Link { answer: AnswerId(u64(id)), from: record(from), to: record(to), reply }
}

pub fn survey_of(answers: [Answer]) -> Survey {
  var survey = Survey.new()
  for answer in answers { survey.answer(answer) }
  survey
}

pub fn sides(first: [Int], second: [Int]) -> Sides {
  Sides { first: records(first), second: records(second) }
}

// The next two surveys must say the same, but their queues can differ. If the pairs come first,
// each answer drops or moves those at the front, by what's known so far. If the answers come first,
// that happens once, with all of them known. So a fault in the queues may show in only one order.
pub fn suggested_then_answered(pairs: [Question], answers: [Answer]) -> Survey {
  var survey = Survey.new()
  survey.suggest(pairs)
  for answer in answers { survey.answer(answer) }
  survey
}

pub fn answered_then_suggested(pairs: [Question], answers: [Answer]) -> Survey {
  var survey = survey_of(answers)
  survey.suggest(pairs)
  survey
}

// A test that calls this is run in both of those orders.
pub fn scored_survey(pairs: [Question], answers: [Answer]) -> Survey {
  each(suggested_then_answered(pairs, answers), answered_then_suggested(pairs, answers))
}

// Answer 3 joins two pairs of records that mostly score as different places.
pub fn two_joined_places() -> Survey {
  scored_survey(
    [question(1, 2, 90), question(3, 4, 90), question(2, 3, 70)]
      + [question(2, 4, 40), question(1, 3, 30), question(1, 4, 20)],
    [said(1, 1, :same, 2), said(2, 3, :same, 4), said(3, 3, :same, 2)],
  )
}
