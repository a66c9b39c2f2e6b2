// Keeps the answers that stand, and finds those that are about some records.

import ./answers { Answer, AnswerId, RecordId }
import ./index { Index }

pub type Book { pub readonly answers: Map<AnswerId, Answer>, mentions: Index<RecordId, AnswerId> }

pub fn Book.new() -> Book { Book { answers: Map(), mentions: Index.new() } }

// Returns every answer, in order of id.
pub fn Book.all(self) -> List<Answer> { @answers.values().sorted_by(answer => answer.id) }

// Returns the answers that mention any of the records. One that mentions two of them comes twice.
pub fn Book.about(self, records: [RecordId]) -> List<Answer> {
  var found = List<Answer>()
  for record in records {
    for id in @mentions.values(record) { found.push(@answers[id]) }
  }

  found
}

pub fn Book.add(edit self, answer: Answer) {
  require not @answers.has(answer.id)

  @answers[answer.id] = answer
  @mentions.add(answer.first, answer.id)
  @mentions.add(answer.second, answer.id)
}

pub fn Book.remove(edit self, answer: Answer) {
  require @answers.get(answer.id) == answer

  @answers.swap_remove(answer.id)
  @mentions.remove(answer.first, answer.id)
  @mentions.remove(answer.second, answer.id)
}
