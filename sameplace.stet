// Works out which name records mean one place, from a researcher's answers.

import ./src/answers { Answer, AnswerId, Link, NoSuchAnswer, Question, RecordId, Refusal, Relation }
import ./src/joining
import ./src/knowledge { Knowledge }
import ./src/meaning { Answers, is_open }
import ./src/questions { Questions }

// What's known about a survey's records, and what's left to ask.
pub type Survey { knowledge: Knowledge, questions: Questions }
  claim @questions.has_every_open(@knowledge.book.answers)
  claim @questions.starts_open(@knowledge.book.answers)

// The answers that have been given and not withdrawn.
spec fn Survey.standing(self) -> Answers { @knowledge.book.answers }

// Starts a survey in which every record is in a group of its own.
export fn Survey.new() -> Survey {
  Survey { knowledge: Knowledge.new(), questions: Questions.new() }
}

// Adds pairs that may be worth asking about. A pair that was suggested before, in either order,
// takes the new score. Scores only decide the order of the questions.
export fn Survey.suggest(edit self, questions: [Question]) {
  for question in questions {
    invariant @questions.has_every_open(@knowledge.book.answers)

    @questions.add(question)
  }

  @questions.skip_closed(@knowledge)
}

// Returns the open question that has the highest score, or none if there's nothing left to ask. It
// stays the next question until the survey changes. Its first record has the lower id.
export fn Survey.next_question(self) -> Question? {
  claim if result is some(question) {
    @questions.is_suggested(question) and is_open(@standing(), question.first, question.second)
  }

  claim every pair, score in @questions.scores {
    if is_open(@standing(), pair.low, pair.high) {
      result is some(question) and question.score >= score
    }
  }

  @questions.first()
}

// Returns the suggested pairs that the answers don't settle and that nobody was unsure of, best
// first. An answer to one may settle others, so take each one to ask from `next_question`.
export fn Survey.open_questions(self) -> List<Question> {
  claim every question: Question {
    result.has(question)
      == (@questions.is_suggested(question)
        and is_open(@standing(), question.first, question.second))
  }

  @questions.open(@knowledge)
}

// Returns the "unsure" answers whose records are still not settled, in order of id. To have such a
// pair asked again, withdraw its answer.
export fn Survey.doubts(self) -> List<Answer> { @knowledge.doubts() }

// Takes in an answer. It may be about any two records, whether or not they were asked about.
export fn Survey.answer(edit self, answer: Answer) fails Refusal {
  @knowledge.add(answer)
  proof joining.adding_opens_nothing(
    old @knowledge.groups,
    old @knowledge.book.answers,
    answer,
    @knowledge.book.answers,
  )
  @questions.skip_closed(@knowledge)
}

// Takes back an answer, and returns it. The survey is then as if that answer had never been given.
export fn Survey.withdraw(edit self, id: AnswerId) -> Answer fails NoSuchAnswer {
  answer = @knowledge.book.answers.get(id) else fail NoSuchAnswer { id }

  // Whatever this answer helped to settle has a record in this group.
  affected = @knowledge.groups.members(answer.first)
  @knowledge.remove(answer)
  proof joining.removing_opens_little(
    old @knowledge.groups,
    old @knowledge.book.answers,
    answer,
    @knowledge.book.answers,
  )
  proof joining.adding_opens_nothing(
    @knowledge.groups,
    @knowledge.book.answers,
    answer,
    old @knowledge.book.answers,
  )
  @questions.reopen(affected, @knowledge)
  answer
}

// Returns the answers that stand, in order of id.
export fn Survey.answers(self) -> List<Answer> { @knowledge.book.all() }

// Says whether the answers settle two records, directly or by inference.
export fn Survey.relation(self, a: RecordId, b: RecordId) -> Relation { @knowledge.relation(a, b) }

// Returns a shortest chain of answers that settles two records, or none if they aren't settled.
// Every link is "same", apart from exactly one "different" if the records are different places. The
// chain from a record to itself is empty.
export fn Survey.explain(self, from: RecordId, to: RecordId) -> List<Link>? {
  @knowledge.explain(from, to)
}

// Returns the records that are known to mean the same place as this one, including itself, in order
// of id.
export fn Survey.group(self, record: RecordId) -> List<RecordId> {
  @knowledge.groups.members(record)
}

// Returns the groups of two or more records, in order of their lowest ids. Any other record is in a
// group of its own.
export fn Survey.groups(self) -> List<List<RecordId>> { @knowledge.groups.merged() }

// Returns the groups that are known to be other places than this record's, in order of their lowest
// ids.
export fn Survey.different_from(self, record: RecordId) -> List<List<RecordId>> {
  @knowledge.different_from(record)
}
