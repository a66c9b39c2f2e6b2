// Works out which name records mean one place, from a researcher's answers.

// A panic partway through an edit would cost the caller its survey. So each call claims that it has
// none. `must not panic` would refuse `SortedMap.put`, even where a claim proves that it's safe.
must only panic explicitly
must terminate
must be proved

part src/foresight, src/history, src/worlds

import ./src/answers {
  Answer, AnswerId, ChangeRefusal, Link, NoSuchAnswer, Pair, Preview, Question, RecordId, Refusal,
  Relation, Reply, Suspect,
}
import ./src/joining
import ./src/knowledge { Knowledge }
import ./src/meaning {
  Answers, Scores, are_answers_in_order, are_apart, are_groups_in_order, are_joined,
  are_questions_in_order, are_records_in_order, are_suspects_in_order, count_across, is_about,
  is_added, is_asked_before, is_best_chain, is_between, is_checked_before, is_group_of, is_open,
  is_preview, is_put_off, is_suggested, is_suspect, is_whole_group, rule_out, stands_alone, without,
}
import ./src/previews
import ./src/questions { Questions }
import ./src/searching
import ./src/suspects
import ./src/touched { TouchedPairs }

// What's known about a survey's records, and what's left to ask.
pub type Survey { knowledge: Knowledge, questions: Questions }
  claim @questions.has_every_open(@knowledge.book.answers)
  claim @questions.starts_right(@knowledge.book.answers)

// The answers that have been given and not withdrawn, each with its latest reply.
spec fn Survey.standing(self) -> Answers { @knowledge.book.answers }

// The pairs that have been suggested, each with its latest score.
spec fn Survey.scores(self) -> Scores { @questions.suggestions.scores }

// Starts a survey in which every record is in a group of its own.
export fn Survey.new() -> Survey {
  claim never panics
  claim result.standing().is_empty() and result.scores().is_empty()

  Survey { knowledge: Knowledge.new(), questions: Questions.new() }
}

// Adds pairs that may be worth asking about. A pair that was suggested before, in either order,
// takes the new score. Scores only decide the order of the questions.
export fn Survey.suggest(edit self, questions: [Question]) {
  spec earlier = old @questions.suggestions.scores

  claim never panics

  // **Only answers merge.**
  claim identical(@knowledge, old @knowledge)

  claim every pair: Pair {
    @scores().get(pair) == latest_score(earlier, questions, pair)
  }

  for at, question in questions {
    invariant @questions.has_every_open(@knowledge.book.answers)
    invariant every pair: Pair {
      @questions.suggestions.scores.get(pair) == latest_score(earlier, questions[..at], pair)
    }

    @questions.add(question)
  }

  @questions.advance(@knowledge)
}

spec fn latest_score(earlier: Scores, questions: [Question], pair: Pair) -> Int? {
  last = questions.last() else return earlier.get(pair)
  if Pair(last.first, last.second) == pair { return last.score }
  latest_score(earlier, questions[..questions.size - 1], pair)
}

// Returns the open question that has the highest score, or none if there's nothing left to ask. One
// that `doubts_between` has answers for is put off, and only comes when all the others are too. It
// stays the next question until the survey changes. Its first record has the lower id.
export fn Survey.next_question(self) -> Question? {
  claim never panics

  // **Never asked what's settled,** and nothing that's open is left out.
  claim if result is some(question) {
    is_suggested(@scores(), question) and is_open(@standing(), question.first, question.second)
  }

  // **Asked about doubted groups only when no other question is left.**
  claim if result is some(question) and is_put_off(@standing(), question.first, question.second) {
    every pair, _ in @scores() {
      if is_open(@standing(), pair.low, pair.high) { is_put_off(@standing(), pair.low, pair.high) }
    }
  }

  // It's first in the whole order: put-off pairs go last, and otherwise higher scores go first, and
  // then lower ids.
  claim every other: Question {
    if is_suggested(@scores(), other) and is_open(@standing(), other.first, other.second) {
      result is some(question)
        and (question == other or is_asked_before(@standing(), question, other))
    }
  }

  // The researcher's time isn't wasted on a pair that they've answered, or on a record and itself.
  claim if result is some(question) {
    question.first != question.second
      and every _, answer in @standing() { not is_about(answer, question.first, question.second) }
  }

  @questions.first()
}

// Returns the suggested pairs that the answers don't settle and that nobody was unsure of, best
// first, and with those that are put off last. An answer to one may settle others, so take each one
// to ask from `next_question`.
export fn Survey.open_questions(self) -> List<Question> {
  claim never panics

  claim every question: Question {
    result.has(question)
      == (is_suggested(@scores(), question)
        and is_open(@standing(), question.first, question.second))
  }

  claim are_questions_in_order(@standing(), result)
  claim result.first() == @next_question()

  @questions.open(@knowledge)
}

// Returns the "unsure" answers whose records are still not settled, in order of id. To have such a
// pair asked again, withdraw its answer.
export fn Survey.doubts(self) -> List<Answer> {
  claim never panics

  claim every answer: Answer {
    result.has(answer)
      == (@standing().get(answer.id) == answer
        and answer.reply is :unsure
        and @relation(answer.first, answer.second) is :unknown)
  }

  claim are_answers_in_order(result)

  @knowledge.doubts()
}

// Returns those of `doubts` that have one record in a's group and the other in b's, in order of id.
// There are none if a and b are settled.
export fn Survey.doubts_between(self, a: RecordId, b: RecordId) -> List<Answer> {
  claim never panics

  claim every answer: Answer {
    result.has(answer) == (@doubts().has(answer) and is_between(@standing(), answer, a, b))
  }

  claim are_answers_in_order(result)

  // A caller can tell by this whether an open pair is put off.
  claim result.is_empty() == (@relation(a, b) is not :unknown or not is_put_off(@standing(), a, b))

  @knowledge.doubts_between(a, b)
}

// Takes in an answer. It may be about any two records, whether or not they were asked about. If
// it's refused, the survey is left as it was.
export fn Survey.answer(edit self, answer: Answer) fails Refusal {
  claim never panics

  // **Contradictions are refused and traced,** and nothing else is refused but an id that's in use.
  claim fails == ((old self).standing().has(answer.id) or rule_out((old self).standing(), answer))
  claim if (old self).standing().has(answer.id) { fails Refusal.id_in_use(_) }
  claim if fails Refusal.id_in_use(id) { id == answer.id and @standing().has(id) }
  claim if fails Refusal.contradiction(chain) {
    rule_out(@standing(), answer) and is_best_chain(@standing(), chain, answer.first, answer.second)
  }

  claim if fails {
    identical(self, old self)
  } else {
    is_added((old self).standing(), answer, @standing())
  }

  claim identical(@scores(), (old self).scores())

  // **"Unsure" implies nothing.**
  claim if answer.reply is :unsure {
    every a: RecordId, b: RecordId { @relation(a, b) == (old self).relation(a, b) }
  }

  @knowledge.add(answer)
  proof joining.adding_opens_nothing(
    old @knowledge.groups,
    old @knowledge.book.answers,
    answer,
    @knowledge.book.answers,
  )
  @questions.advance(@knowledge)
}

// Takes back an answer, and returns it. The survey is then as if that answer had never been given.
export fn Survey.withdraw(edit self, id: AnswerId) -> Answer fails NoSuchAnswer {
  claim never panics

  // **Withdrawing is exact.** Only this answer goes, and the other claims depend on those that
  // stand.
  claim fails == not (old self).standing().has(id)
  claim if fails NoSuchAnswer { id: missing } { missing == id }
  claim if fails {
    identical(self, old self)
  } else {
    result.id == id and is_added(@standing(), result, (old self).standing())
  }

  claim identical(@scores(), (old self).scores())

  answer = @knowledge.book.answers.get(id) else fail NoSuchAnswer { id }

  touched = TouchedPairs.new(@questions.suggestions, @knowledge.groups, answer)
  @knowledge.remove(answer)
  @questions.requeue(touched, @knowledge)
  proof joining.removing_opens_little(
    old @knowledge.groups,
    old @knowledge.book.answers,
    answer,
    @knowledge.book.answers,
  )
  @questions.advance(@knowledge)
  answer
}

// Gives a standing answer another reply, and returns the answer as it was. The survey is then as if
// it had always had the new reply. One that contradicts the other answers is refused, and the old
// reply stands.
export fn Survey.change(edit self, id: AnswerId, reply: Reply) -> Answer fails ChangeRefusal {
  spec before = (old self).standing()
  spec others = without(before, id)

  claim never panics

  // **Contradictions are refused and traced,** and nothing else is refused but a missing answer.
  claim fails == (not before.has(id) or rule_out(others, Answer { ..before[id], reply }))
  claim if not before.has(id) { fails ChangeRefusal.no_such_answer(_) }
  claim if fails ChangeRefusal.no_such_answer(missing) { missing == id and not before.has(id) }
  claim if fails ChangeRefusal.contradiction(chain) {
    before.get(id) is some(answer) and is_best_chain(others, chain, answer.first, answer.second)
  }

  // **The old reply leaves no trace,** since the other claims depend on the answers that stand.
  claim if fails {
    @standing() == before
  } else {
    before.get(id) == result and @standing().get(id) == Answer { ..result, reply }
  }

  claim if before.get(id) is some(answer) and answer.reply == reply {
    succeeds and identical(self, old self)
  }

  // **No other answer is altered or withdrawn,** and no score changes.
  claim every other: AnswerId { other == id or @standing().get(other) == before.get(other) }
  claim identical(@scores(), (old self).scores())

  // A researcher can always fall back on "unsure".
  claim if before.has(id) and reply is :unsure { succeeds }

  // The old reply contradicts none of the others, so it can be kept or put back.
  proof joining.none_is_ruled_out(@knowledge.groups, before, id)
  if @knowledge.book.answers.get(id) is some(answer) and answer.reply == reply { return answer }

  earlier = @withdraw(id) catch _ { fail ChangeRefusal.no_such_answer(id) }
  proof joining.equal_answers_mean_the_same(@standing(), others)
  @answer(Answer { ..earlier, reply }) catch refusal {
    :contradiction(chain) = refusal else panic("a withdrawn answer's id is free")
    proof searching.best_chain_stays_best(@standing(), others, chain, earlier.first, earlier.second)
    @answer(earlier) catch _ { panic("an answer that stood contradicts none of the others") }
    fail ChangeRefusal.contradiction(chain)
  }

  earlier
}

// Shows what withdrawing an answer would do, and changes nothing. A "same" or "different" answer
// stands alone if its records would be unknown to each other without it, and only then has sides.
export fn Survey.if_withdrawn(self, id: AnswerId) -> Preview fails NoSuchAnswer {
  claim never panics
  claim fails == not @standing().has(id)
  claim if fails NoSuchAnswer { id: missing } { missing == id }
  claim if succeeds { is_preview(@standing(), @scores(), @standing()[id], result) }

  answer = @knowledge.book.answers.get(id) else fail NoSuchAnswer { id }
  previews.preview(@knowledge, @questions.suggestions, answer)
}

// Returns the answers that stand alone, and have more pairs across their sides against them than
// for them. A suggested pair looks like one place if its score is at least `likely`. The greatest
// lead comes first, and then the lower id. It's only a report, and changes nothing.
export fn Survey.suspects(self, likely: Int) -> List<Suspect> {
  claim never panics

  // **Every suspect is listed, and nothing else is.**
  claim every suspect: Suspect {
    result.has(suspect) == is_suspect(@standing(), @scores(), likely, suspect)
  }

  claim are_suspects_in_order(result)

  // A researcher who gives an answer again isn't sent back to it.
  claim every suspect in result {
    every id, other in @standing() {
      if other.reply == suspect.answer.reply
          and is_about(other, suspect.answer.first, suspect.answer.second) {
        id == suspect.answer.id
      }
    }
  }

  // Nor is one sent to an answer that all the scores agree with.
  claim every suspect in result {
    any pair, score in @scores() {
      is_between(@standing(), suspect.answer, pair.low, pair.high)
        and suspect.answer.reply == if score >= likely { Reply.different } else { Reply.same }
    }
  }

  proof joining.lone_answers_are_not_repeated(@standing())
  proof joining.sides_are_within_groups(@standing())
  suspects.find(@knowledge, @questions.suggestions, likely)
}

// Returns the answers that stand, in order of id.
export fn Survey.answers(self) -> List<Answer> {
  claim never panics
  claim every answer: Answer { result.has(answer) == (@standing().get(answer.id) == answer) }
  claim are_answers_in_order(result)

  @knowledge.book.all()
}

// Says whether the answers settle two records, directly or by inference.
export fn Survey.relation(self, a: RecordId, b: RecordId) -> Relation {
  claim never panics
  claim (result is :same) == are_joined(@standing(), a, b)
  claim (result is :different) == are_apart(@standing(), a, b)

  @knowledge.relation(a, b)
}

// Returns a shortest chain of answers that settles two records, or none if they aren't settled.
// Every link is "same", apart from exactly one "different" if the records are different places. The
// chain from a record to itself is empty.
export fn Survey.explain(self, from: RecordId, to: RecordId) -> List<Link>? {
  claim never panics

  // **Every inference has a chain.**
  claim (result is none) == (@relation(from, to) is :unknown)
  claim if result is some(chain) { is_best_chain(@standing(), chain, from, to) }

  @knowledge.explain(from, to)
}

// Returns the records that are known to mean the same place as this one, including itself, in order
// of id.
export fn Survey.group(self, record: RecordId) -> List<RecordId> {
  claim never panics

  // **Only answers merge.**
  claim every other: RecordId { result.has(other) == are_joined(@standing(), record, other) }
  claim are_records_in_order(result)

  // **No group holds two records that were said to be different.**
  claim every _, answer in @standing() {
    if result.has(answer.first) and result.has(answer.second) { answer.reply is not :different }
  }

  // The two rules rest on this.
  proof joining.groups_are_exact(@knowledge.groups, @standing())
  @knowledge.groups.members(record)
}

// Returns the groups of two or more records, in order of their lowest ids. Any other record is in a
// group of its own.
export fn Survey.groups(self) -> List<List<RecordId>> {
  claim never panics
  claim every group in result { is_whole_group(@standing(), group) }
  claim every a: RecordId, b: RecordId {
    if a != b and are_joined(@standing(), a, b) {
      any group in result { group.has(a) }
    }
  }

  claim every group in result { group.size >= 2 }
  claim are_groups_in_order(result)

  proof joining.groups_are_exact(@knowledge.groups, @standing())
  @knowledge.groups.merged()
}

// Returns the groups that are known to be other places than this record's, in order of their lowest
// ids.
export fn Survey.different_from(self, record: RecordId) -> List<List<RecordId>> {
  claim never panics
  claim every group in result { is_whole_group(@standing(), group) }
  claim every other: RecordId {
    are_apart(@standing(), record, other) == any group in result { group.has(other) }
  }

  claim are_groups_in_order(result)

  // No place is ever reported to differ from itself.
  claim every group in result {
    every other in group {
      other != record and not are_joined(@standing(), record, other)
    }
  }

  proof joining.groups_are_exact(@knowledge.groups, @standing())
  prove every other: RecordId {
    if are_apart(@standing(), record, other) { not @knowledge.groups.are_together(record, other) }
  }

  @knowledge.different_from(record)
}
