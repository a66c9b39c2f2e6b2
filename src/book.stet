// Keeps the answers that stand, and finds those that are about some records.

import ./answers { Answer, AnswerId, Pair, RecordId }
import ./index { Index }

pub type Book {
  pub readonly answers: Map<AnswerId, Answer>,
  // Each answer, under both of its records.
  mentions: Index<RecordId, AnswerId>,
  // Each "unsure" answer, under its pair.
  doubts: Index<Pair, AnswerId>,
}

pub fn Book.new() -> Book {
  Book { answers: Map(), mentions: Index.new(), doubts: Index.new() }
}

// Returns every answer, in order of id.
pub fn Book.all(self) -> List<Answer> { @answers.values().sorted_by(answer => answer.id) }

// Returns the answers that mention any of the records. One that mentions two of them comes twice.
pub fn Book.about(self, records: [RecordId]) -> List<Answer> {
  var found = List<Answer>()
  for record in records {
    for id in @mentions.values(record) { found.push(@answers[id]) }
  }

  found
}

// Says whether the researcher was unsure of these very records.
pub fn Book.has_doubt(self, pair: Pair) -> Bool { @doubts.count(pair) > 0 }

pub fn Book.add(edit self, answer: Answer) {
  require not @answers.has(answer.id)

  @answers[answer.id] = answer
  @mentions.add(answer.first, answer.id)
  @mentions.add(answer.second, answer.id)
  if answer.reply is :unsure { @doubts.add(Pair(answer.first, answer.second), answer.id) }
}

pub fn Book.remove(edit self, answer: Answer) {
  require @answers.get(answer.id) == answer

  @answers.swap_remove(answer.id)
  @mentions.remove(answer.first, answer.id)
  @mentions.remove(answer.second, answer.id)
  if answer.reply is :unsure { @doubts.remove(Pair(answer.first, answer.second), answer.id) }
}
