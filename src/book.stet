// Keeps the answers that stand.

import ./answers { Answer, AnswerId }

pub type Book { pub readonly answers: Map<AnswerId, Answer> }

pub fn Book.new() -> Book { Book { answers: Map() } }

// Returns every answer, in order of id.
pub fn Book.all(self) -> List<Answer> { @answers.values().sorted_by(answer => answer.id) }

pub fn Book.add(edit self, answer: Answer) {
  require not @answers.has(answer.id)

  @answers[answer.id] = answer
}
