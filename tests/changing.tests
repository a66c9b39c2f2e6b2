import ../sameplace { Survey }
import ../src/answers { AnswerId, ChangeRefusal, Reply }
import ./helpers {
  link, question, record, records, said, scored_survey, survey_of, two_joined_places,
}

fn joined_places_and_one_open_pair() -> Survey {
  var survey = two_joined_places()
  survey.suggest([question(5, 6, 10)])
  survey
}

test "changing the only link to different splits a group, and settles the pairs across it" {
  var survey = joined_places_and_one_open_pair()
  expect survey.change(AnswerId(3), :different) == said(3, 3, :same, 2)
  expect survey.answers() == [said(1, 1, :same, 2), said(2, 3, :same, 4), said(3, 3, :different, 2)]
  expect survey.groups() == [records([1, 2]), records([3, 4])]
  expect survey.open_questions() == [question(5, 6, 10)]
  expect survey.relation(record(1), record(4)) == :different
  expect survey.explain(record(1), record(4))
    == [link(1, 1, :same, 2), link(3, 2, :different, 3), link(2, 3, :same, 4)]
  expect survey.suspects(60).is_empty()
}

test "changing the only link to unsure puts off the pairs across it, until it's changed back" {
  var survey = joined_places_and_one_open_pair()
  _ = survey.change(AnswerId(3), :unsure)
  expect survey.groups() == [records([1, 2]), records([3, 4])]
  expect survey.open_questions()
    == [question(5, 6, 10), question(2, 4, 40), question(1, 3, 30), question(1, 4, 20)]
  expect survey.doubts() == [said(3, 3, :unsure, 2)]
  expect survey.doubts_between(record(each(1, 2)), record(4)) == survey.doubts()

  expect survey.change(AnswerId(3), :same) == said(3, 3, :unsure, 2)
  expect survey.groups() == [records([1, 2, 3, 4])]
  expect survey.open_questions() == [question(5, 6, 10)]
  expect survey.doubts().is_empty()
  expect survey.suspects(60).map(suspect => u64(suspect.answer.id)) == [3, 1, 2]
}

test "giving the reply that an answer has changes nothing, and only one that stands is changed" {
  var survey = joined_places_and_one_open_pair()
  before = survey.answers()
  expect survey.change(AnswerId(3), :same) == said(3, 3, :same, 2)
  expect survey.change(AnswerId(9), each(Reply.all)) fails :no_such_answer(AnswerId(9))
  expect survey.answer(said(3, 5, :same, 6)) fails :id_in_use(AnswerId(3))
  expect survey.answers() == before
  expect survey.groups() == [records([1, 2, 3, 4])]
  expect survey.open_questions() == [question(5, 6, 10)]

  _ = survey.withdraw(AnswerId(3))
  expect survey.change(AnswerId(3), :different) fails :no_such_answer(AnswerId(3))
  expect survey.answers() == [said(1, 1, :same, 2), said(2, 3, :same, 4)]
}

test "changing a difference to same settles a pair, and changing it back opens it again" {
  var survey = scored_survey(
    [question(1, 2, 90), question(2, 3, 80), question(1, 3, 70)],
    [said(1, 1, :different, 2), said(2, 2, :different, 3)],
  )
  expect survey.open_questions() == [question(1, 3, 70)]

  _ = survey.change(AnswerId(1), :same)
  expect survey.groups() == [records([1, 2])] and survey.open_questions().is_empty()
  expect survey.relation(record(1), record(3)) == :different
  expect survey.explain(record(1), record(3)) == [link(1, 1, :same, 2), link(2, 2, :different, 3)]

  _ = survey.change(AnswerId(1), :different)
  expect survey.groups().is_empty() and survey.open_questions() == [question(1, 3, 70)]
}

test "a doubt that's been changed leaves no trace, and keeps its records in their order" {
  var survey = scored_survey([question(1, 2, 90)], [said(1, 1, :unsure, 2), said(2, 8, :unsure, 7)])
  _ = survey.change(AnswerId(2), :same)
  _ = survey.change(AnswerId(1), :different)
  expect survey.answers() == [said(1, 1, :different, 2), said(2, 8, :same, 7)]
  expect survey.groups() == [records([7, 8])] and survey.doubts().is_empty()

  expect survey.withdraw(AnswerId(1)) == said(1, 1, :different, 2)
  expect survey.open_questions() == [question(1, 2, 90)]
  expect survey.doubts_between(record(1), record(2)).is_empty()
}

test "a change to different is refused if other answers join the records" {
  before = [said(1, 1, :same, 2), said(2, 2, :same, 3), said(3, 3, each(Reply.same, :unsure), 1)]
  var survey = survey_of(before)
  expect survey.change(AnswerId(3), :different) fails :contradiction(chain)
    and chain == [link(2, 3, :same, 2), link(1, 2, :same, 1)]
  expect survey.answers() == before and survey.groups() == [records([1, 2, 3])]
}

test "a change to same is refused if other answers keep the records apart" {
  reply = each(Reply.different, :unsure)
  before = [said(1, 1, reply, 3), said(2, 1, :same, 2), said(3, 2, :different, 3)]
  var survey = survey_of(before)
  expect survey.change(AnswerId(1), :same) fails :contradiction(chain)
    and chain == [link(2, 1, :same, 2), link(3, 2, :different, 3)]
  expect survey.answers() == before and survey.groups() == [records([1, 2])]
}

test "a refused change leaves the open pairs in their order" {
  before = [
    said(1, 1, :same, 2),
    said(2, 2, :different, 3),
    said(3, 3, :different, 1),
    said(4, 2, :unsure, 4),
  ]
  var survey = scored_survey([question(1, 4, 90), question(1, 3, 80), question(5, 6, 10)], before)
  expect survey.open_questions() == [question(5, 6, 10), question(1, 4, 90)]

  expect survey.change(AnswerId(3), :same) fails :contradiction(chain)
    and chain == [link(2, 3, :different, 2), link(1, 2, :same, 1)]
  expect survey.answers() == before
  expect survey.open_questions() == [question(5, 6, 10), question(1, 4, 90)]
}

test "a slip that was given twice is reversed by way of unsure" {
  var survey = survey_of([said(1, 1, :same, 2), said(2, 1, :same, 2)])
  expect survey.change(AnswerId(1), :different) fails :contradiction([only])
    and only.answer == AnswerId(2)
  _ = survey.change(AnswerId(2), :unsure)
  _ = survey.change(AnswerId(1), :different)
  _ = survey.change(AnswerId(2), :different)
  expect survey.answers() == [said(1, 1, :different, 2), said(2, 1, :different, 2)]
}

test "no change makes a record differ from itself" {
  before = [said(1, 4, each(Reply.same, :unsure), 4)]
  var survey = survey_of(before)
  expect survey.change(AnswerId(1), :different) fails :contradiction([])
  expect survey.answers() == before
}

expect "{ChangeRefusal.no_such_answer(AnswerId(9))}" == "there's no answer 9 to change"
expect "{ChangeRefusal.contradiction([link(2, 1, :same, 2)])}" == "that contradicts answer 2"
