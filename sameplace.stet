// Works out which name records mean one place, from a researcher's answers.

import ./src/answers { Answer, AnswerId, Link, NoSuchAnswer, RecordId, Refusal, Relation }
import ./src/knowledge { Knowledge }

// What's known about a survey's records.
pub type Survey { knowledge: Knowledge }

// Starts a survey in which every record is in a group of its own.
export fn Survey.new() -> Survey { Survey { knowledge: Knowledge.new() } }

// Takes in an answer. It may be about any two records, whether or not they were asked about.
export fn Survey.answer(edit self, answer: Answer) fails Refusal { @knowledge.add(answer) }

// Takes back an answer, and returns it. The survey is then as if that answer had never been given.
export fn Survey.withdraw(edit self, id: AnswerId) -> Answer fails NoSuchAnswer {
  @knowledge.withdraw(id)
}

// Returns the answers that stand, in order of id.
export fn Survey.answers(self) -> List<Answer> { @knowledge.book.all() }

// Says whether the answers settle two records, directly or by inference.
export fn Survey.relation(self, a: RecordId, b: RecordId) -> Relation { @knowledge.relation(a, b) }

// Returns a shortest chain of answers that settles two records, or none if they aren't settled.
// Every link is "same", apart from exactly one "different" if the records are different places. The
// chain from a record to itself is empty.
export fn Survey.explain(self, from: RecordId, to: RecordId) -> List<Link>? {
  @knowledge.explain(from, to)
}

// Returns the records that are known to mean the same place as this one, including itself, in order
// of id.
export fn Survey.group(self, record: RecordId) -> List<RecordId> {
  @knowledge.groups.members(record)
}

// Returns the groups of two or more records, in order of their lowest ids. Any other record is in a
// group of its own.
export fn Survey.groups(self) -> List<List<RecordId>> { @knowledge.groups.merged() }

// Returns the groups that are known to be other places than this record's, in order of their lowest
// ids.
export fn Survey.different_from(self, record: RecordId) -> List<List<RecordId>> {
  @knowledge.different_from(record)
}
