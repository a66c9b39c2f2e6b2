// Keeps the answers that stand, and finds those that are about some records.

import ./answers { Answer, AnswerId, Pair, RecordId }
import ./index { Index }
import ./meaning { are_answers_in_order }

pub type Book {
  pub readonly answers: Map<AnswerId, Answer>,
  // Each answer, under both of its records.
  mentions: Index<RecordId, AnswerId>,
  // Each "unsure" answer, under its pair.
  doubts: Index<Pair, AnswerId>,
}
  claim every id, answer in @answers { answer.id == id }
  claim every record: RecordId, id: AnswerId {
    @mentions.has(record, id)
      == (@answers.get(id) is some(answer) and (answer.first == record or answer.second == record))
  }
  claim every pair: Pair, id: AnswerId {
    @doubts.has(pair, id)
      == (@answers.get(id) is some(answer)
        and answer.reply is :unsure
        and Pair(answer.first, answer.second) == pair)
  }

pub spec fn Book.has(self, answer: Answer) -> Bool { @answers.get(answer.id) == answer }

pub fn Book.new() -> Book {
  claim result.answers.is_empty()

  Book { answers: Map(), mentions: Index.new(), doubts: Index.new() }
}

// Returns every answer, in order of id.
pub fn Book.all(self) -> List<Answer> {
  claim every answer: Answer { result.has(answer) == @has(answer) }
  claim are_answers_in_order(result)

  @answers.values().sorted_by(answer => answer.id)
}

// Returns how many answers mention a record.
pub fn Book.count_about(self, record: RecordId) -> Size { @mentions.count(record) }

// Returns the answers that mention a record.
pub fn Book.about_one(self, record: RecordId) -> List<Answer> {
  claim every answer: Answer {
    result.has(answer) == (@has(answer) and (answer.first == record or answer.second == record))
  }

  claim result.all_distinct(answer => answer.id)

  @mentions.values(record).map(id => @answers[id])
}

// The same, in order of id.
pub fn Book.about_one_in_order(self, record: RecordId) -> List<Answer> {
  claim every answer: Answer {
    result.has(answer) == (@has(answer) and (answer.first == record or answer.second == record))
  }

  claim are_answers_in_order(result)

  var ids = @mentions.values(record)
  ids.sort()
  ids.map(id => @answers[id])
}

// Returns the answers that mention any of the records. One that mentions two of them comes twice.
pub fn Book.about(self, records: [RecordId]) -> List<Answer> {
  claim every answer: Answer {
    result.has(answer)
      == (@has(answer) and (records.has(answer.first) or records.has(answer.second)))
  }

  var found = List<Answer>()
  for record in records { found += @about_one(record) }

  found
}

// Says whether the researcher was unsure of these very records.
pub fn Book.has_doubt(self, pair: Pair) -> Bool {
  claim result == any _, answer in @answers {
    answer.reply is :unsure and Pair(answer.first, answer.second) == pair
  }

  @doubts.count(pair) > 0
}

// The same, but leaves out the answer that has this id.
pub fn Book.has_other_doubt(self, pair: Pair, id: AnswerId) -> Bool {
  claim result == any _, answer in @answers {
    answer.id != id and answer.reply is :unsure and Pair(answer.first, answer.second) == pair
  }

  @doubts.has_other(pair, id)
}

pub fn Book.add(edit self, answer: Answer) {
  proved require not @answers.has(answer.id)

  claim every id: AnswerId {
    @answers.get(id) == if id == answer.id { some(answer) } else { (old @answers).get(id) }
  }

  @answers[answer.id] = answer
  @mentions.add(answer.first, answer.id)
  @mentions.add(answer.second, answer.id)
  if answer.reply is :unsure { @doubts.add(Pair(answer.first, answer.second), answer.id) }
}

pub fn Book.remove(edit self, answer: Answer) {
  proved require @has(answer)

  claim every id: AnswerId {
    @answers.get(id) == if id == answer.id { none } else { (old @answers).get(id) }
  }

  @answers.swap_remove(answer.id)
  @mentions.remove(answer.first, answer.id)
  @mentions.remove(answer.second, answer.id)
  if answer.reply is :unsure { @doubts.remove(Pair(answer.first, answer.second), answer.id) }
}
