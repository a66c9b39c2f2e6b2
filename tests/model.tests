// Compares a survey with a model that infers nothing. It tries every way of giving the records
// places, keeps those that the answers allow, and calls a pair settled if they all agree on it.

import ../sameplace { Survey }
import ../src/answers {
  Answer, AnswerId, Link, NoSuchAnswer, Preview, Question, RecordId, Relation, Reply, Sides,
  Suspect,
}
import ./helpers { question, record, said }

const record_count = 6

// With so few records, generated steps often meet.
type Number = Int where 0 <= it < record_count

// Ids come in any order, and often repeat. There are more of them than there are pairs.
type Id = Int where 0 <= it < 24

type Step =
  | answer(Id, Number, Reply, Number)
  | answer_next_question(Id, Reply)
  // Withdraws an id that may not be in use.
  | withdraw(Id)
  | withdraw_standing(u8)
  // Withdraws an answer that stands, and gives another under its id.
  | replace(u8, Number, Reply, Number)
  // Changes an id that may not be in use.
  | change(Id, Reply)
  | change_standing(u8, Reply)
  | suggest(List<(Number, Number, Int)>)

// The place of each record.
type World = List<Int>

// A record is either at a place that an earlier one has, or at the next new one.
fn list_worlds() -> List<World> {
  var worlds: List<World> = [[]]
  for _ in 0..record_count {
    var longer = List<World>()
    for world in worlds {
      for place in 0..=(world.max() else -1) + 1 { longer.push(world + [place]) }
    }

    worlds = longer
  }

  worlds
}

const all_worlds: List<World> = list_worlds()

expect all_worlds.size == 203  // The sixth Bell number.

fn is_one_place(world: World, a: RecordId, b: RecordId) -> Bool { world[Int(a)] == world[Int(b)] }

fn allows(answer: Answer, world: World) -> Bool {
  match answer.reply {
    :same => is_one_place(world, answer.first, answer.second)
    :different => not is_one_place(world, answer.first, answer.second)
    :unsure => true
  }
}

fn worlds_allowed_by(answers: [Answer]) -> List<World> {
  all_worlds.filter(world => answers.all(answer => allows(answer, world)))
}

fn relation_in(worlds: [World], a: RecordId, b: RecordId) -> Relation {
  if worlds.all(world => is_one_place(world, a, b)) { return :same }
  if worlds.any(world => is_one_place(world, a, b)) { :unknown } else { :different }
}

type Model { answers: List<Answer> = [], suggested: List<Question> = [] }

fn is_about(answer: Answer, a: RecordId, b: RecordId) -> Bool {
  [answer.first, answer.second].sorted() == [a, b].sorted()
}

// Returns the unsure answers that have one record in each of two groups that aren't settled.
fn Model.doubts_between(self, worlds: [World], a: RecordId, b: RecordId) -> List<Answer> {
  if relation_in(worlds, a, b) is not :unknown { return [] }
  @answers.filter(
    answer => answer.reply is :unsure
      and [a, b].all(
        end => [answer.first, answer.second].any(each => relation_in(worlds, end, each) is :same)
      )
  )
}

fn Model.open_questions(self) -> List<Question> {
  worlds = worlds_allowed_by(@answers)
  @suggested
    .filter(pair => relation_in(worlds, pair.first, pair.second) is :unknown)
    .filter(pair => not @answers.any(answer => is_about(answer, pair.first, pair.second)))
    .sorted_by(pair => {
      is_put_off = not @doubts_between(worlds, pair.first, pair.second).is_empty()
      (is_put_off, -i128(pair.score), pair.first, pair.second)
    })
}

fn group_in(worlds: [World], member: RecordId) -> List<RecordId> {
  List.filled_by(record_count, record).filter(other => relation_in(worlds, member, other) is :same)
}

fn Model.without(self, answer: Answer) -> Model {
  Model { ..self, answers: @answers.filter(other => other != answer) }
}

fn Model.sides(self, answer: Answer) -> Sides? {
  worlds = worlds_allowed_by(@without(answer).answers)
  if answer.reply is :unsure { return none }
  if relation_in(worlds, answer.first, answer.second) is not :unknown { return none }
  Sides { first: group_in(worlds, answer.first), second: group_in(worlds, answer.second) }
}

fn Model.if_withdrawn(self, answer: Answer) -> Preview {
  open_now = @open_questions()
  reopened = @without(answer).open_questions().filter(pair => not open_now.has(pair))
  Preview { sides: @sides(answer), reopened }
}

fn Model.suspects(self, likely: Int) -> List<Suspect> {
  var suspects = List<Suspect>()
  for answer in @answers {
    sides = @sides(answer) else continue
    across = @suggested.filter(
      pair => [sides.first, sides.second].all(side => side.has(pair.first) or side.has(pair.second))
    )
    pairs_for = across.count(pair => (pair.score >= likely) == (answer.reply is :same))
    pairs_against = across.size - pairs_for
    if pairs_against > pairs_for { suspects.push(Suspect { answer, pairs_against, pairs_for }) }
  }

  // The answers are in order of id, and the sort is stable.
  suspects.sorted_by(suspect => suspect.pairs_for - suspect.pairs_against)
}

fn Model.choose_id(self, choice: u8) -> AnswerId? {
  if @answers.is_empty() { none } else { @answers[choice % @answers.size].id }
}

fn give(edit survey: Survey, edit model: Model, answer: Answer) {
  if model.answers.any(other => other.id == answer.id) {
    expect survey.answer(answer) fails :id_in_use(id) and id == answer.id
  } else if worlds_allowed_by(model.answers + [answer]).is_empty() {
    chain = survey.explain(answer.first, answer.second) else panic("a contradiction has no chain")
    expect survey.answer(answer) fails :contradiction(found) and found == chain
  } else {
    survey.answer(answer)
    model.answers.push(answer)
    model.answers.sort_by(each => each.id)
  }
}

fn withdraw(edit survey: Survey, edit model: Model, id: AnswerId) {
  if model.answers.find_where(answer => answer.id == id) is some(at) {
    expect survey.withdraw(id) == model.answers.remove(at)
  } else {
    expect survey.if_withdrawn(id) fails NoSuchAnswer { id: unseen } and unseen == id
    expect survey.withdraw(id) fails NoSuchAnswer { id: missing } and missing == id
  }
}

fn change(edit survey: Survey, edit model: Model, id: AnswerId, reply: Reply) {
  at = model.answers.find_where(answer => answer.id == id) else {
    expect survey.change(id, reply) fails :no_such_answer(missing) and missing == id
    return
  }

  earlier = model.answers[at]
  (changed, others) = (Answer { ..earlier, reply }, model.without(earlier))
  if worlds_allowed_by(others.answers + [changed]).is_empty() {
    opposite: Relation = if reply is :same { :different } else { :same }
    _ = survey.change(id, reply) catch :contradiction(chain) {
      return expect_good_chain(chain, others, earlier.first, earlier.second, opposite)
    }

    panic("a contradiction was taken in")
  } else {
    expect survey.change(id, reply) == earlier
    model.answers[at] = changed
  }
}

fn suggest(edit survey: Survey, edit model: Model, pairs: [(Number, Number, Int)]) {
  survey.suggest(pairs.map(((a, b, score)) => question(a, b, score)))
  for (a, b, score) in pairs {
    latest = question(min(a, b), max(a, b), score)
    model.suggested.retain(pair => (pair.first, pair.second) != (latest.first, latest.second))
    model.suggested.push(latest)
  }
}

fn take_step(edit survey: Survey, edit model: Model, step: Step) {
  match step {
    :answer(id, a, reply, b) => give(edit survey, edit model, said(id, a, reply, b))
    :answer_next_question(id, reply) => {
      next = survey.next_question() else return
      answer = said(id, Int(next.first), reply, Int(next.second))

      // Whatever the reply, it can't be a contradiction.
      expect not worlds_allowed_by(model.answers + [answer]).is_empty()
      give(edit survey, edit model, answer)
    }
    :withdraw(id) => withdraw(edit survey, edit model, AnswerId(u64(id)))
    :withdraw_standing(choice) => {
      id = model.choose_id(choice) else return
      withdraw(edit survey, edit model, id)
    }
    :replace(choice, a, reply, b) => {
      id = model.choose_id(choice) else return
      withdraw(edit survey, edit model, id)
      give(edit survey, edit model, said(Int(id), a, reply, b))
    }
    :change(id, reply) => change(edit survey, edit model, AnswerId(u64(id)), reply)
    :change_standing(choice, reply) => {
      id = model.choose_id(choice) else return
      change(edit survey, edit model, id, reply)
    }
    :suggest(pairs) => suggest(edit survey, edit model, pairs)
  }
}

// Says whether some `count` of the answers rule out enough of the worlds to settle two records.
fn can_settle(worlds: [World], answers: [Answer], count: Int, a: RecordId, b: RecordId) -> Bool {
  if count == 0 { return relation_in(worlds, a, b) is not :unknown }
  for at, answer in answers {
    left = worlds.filter(world => allows(answer, world))
    if left.size < worlds.size and can_settle(left, answers[at + 1..], count - 1, a, b) {
      return true
    }
  }

  false
}

// A chain's own answers have to settle the pair, and no fewer may be enough.
fn expect_good_chain(chain: [Link], model: Model, a: RecordId, b: RecordId, relation: Relation) {
  var at = a, used = List<Answer>()
  for link in chain {
    answer = model.answers.first_where(each => each.id == link.answer) else panic("no such answer")
    expect link.from == at and link.reply == answer.reply
    expect is_about(answer, link.from, link.to)
    used.push(answer)
    at = link.to
  }

  expect at == b
  expect relation_in(worlds_allowed_by(used), a, b) == relation
  expect chain.is_empty() or not can_settle(all_worlds, model.answers, chain.size - 1, a, b)
}

fn expect_good_chains(survey: Survey, model: Model) {
  worlds = worlds_allowed_by(model.answers)
  everyone = List.filled_by(record_count, record)
  for a in everyone {
    for b in everyone {
      relation = relation_in(worlds, a, b)
      explanation = survey.explain(a, b)
      expect (explanation is none) == (relation is :unknown)
      if explanation is some(chain) { expect_good_chain(chain, model, a, b, relation) }
    }
  }
}

fn expect_agreement(survey: Survey, model: Model) {
  expect survey.answers() == model.answers
  expect survey.open_questions() == model.open_questions()
  expect survey.next_question() == model.open_questions().first()
  for answer in model.answers {
    expect survey.if_withdrawn(answer.id) == model.if_withdrawn(answer)
  }

  worlds = worlds_allowed_by(model.answers)
  expect survey.doubts()
    == model.answers.filter(answer => relation_in(worlds, answer.first, answer.second) is :unknown)

  everyone = List.filled_by(record_count, record)
  group_of_each = everyone.map(a => everyone.filter(b => relation_in(worlds, a, b) is :same))
  var groups = group_of_each.sorted()
  groups.dedup()
  expect survey.groups() == groups.filter(group => group.size > 1)

  for at, a in everyone {
    expect survey.group(a) == group_of_each[at]
    expect survey.different_from(a)
      == groups.filter(group => relation_in(worlds, a, group[0]) is :different)
    for b in everyone {
      expect survey.relation(a, b) == relation_in(worlds, a, b)
      expect survey.doubts_between(a, b) == model.doubts_between(worlds, a, b)
    }
  }
}

test "a survey agrees with the model after every step" (
  steps: List<Step>,
  starts_full: Bool,
  likely: Int,
) {
  var survey = Survey.new(), model = Model {}

  // Generated steps seldom suggest most of the pairs.
  if starts_full {
    for b in 0..record_count {
      for a in 0..b { suggest(edit survey, edit model, [(a, b, a * b % 4)]) }
    }
  }

  expect_agreement(survey, model)
  for step in steps {
    take_step(edit survey, edit model, step)
    expect_agreement(survey, model)
    expect_good_chains(survey, model)

    // 2 is in the middle of a full start's scores.
    for each in [likely, 2] { expect survey.suspects(each) == model.suspects(each) }
  }
}
