// Keeps the answers together with what follows from them.

import ./answers { Answer, AnswerId, Link, Pair, RecordId, Refusal, Relation, Reply }
import ./book { Book }
import ./chains
import ./filing { Filing, Heading, are_filed, belongs_under, file, heading_for, unfile }
import ./groups { Groups }
import ./index { Index }
import ./joining { fits_answers, is_supported }
import ./meaning {
  Answers, are_answers_in_order, are_apart, are_groups_in_order, are_joined, is_added,
  is_best_chain, is_between, is_open, is_put_off, is_whole_group, rule_out,
}

pub type Knowledge {
  pub readonly book: Book,
  pub readonly groups: Groups,
  pub readonly filed: Filing,
}
  claim fits_answers(@groups, @book.answers)
  claim are_filed(@filed, @book, @groups)

pub fn Knowledge.new() -> Knowledge {
  claim result.book.answers.is_empty()

  book = Book.new()
  prove every record: RecordId { are_joined(book.answers, record, record) } by {
    joining.joined_to_itself(book.answers, record)
  }

  Knowledge { book, groups: Groups.new(), filed: Index.new() }
}

pub fn Knowledge.relation(self, a: RecordId, b: RecordId) -> Relation {
  claim (result is :same) == are_joined(@book.answers, a, b)
  claim (result is :different) == are_apart(@book.answers, a, b)

  proof joining.groups_are_exact(@groups, @book.answers)

  if @groups.are_together(a, b) { return :same }
  if @filed.count(heading_for(@groups, a, :different, b)) > 0 { :different } else { :unknown }
}

// Says whether two records are still worth asking about.
pub fn Knowledge.is_open(self, pair: Pair) -> Bool {
  claim result == is_open(@book.answers, pair.low, pair.high)

  @relation(pair.low, pair.high) is :unknown and not @book.has_doubt(pair)
}

// Says whether the researcher was unsure of any pair from these two records' groups.
pub fn Knowledge.is_put_off(self, pair: Pair) -> Bool {
  claim result == is_put_off(@book.answers, pair.low, pair.high)

  proof joining.groups_are_exact(@groups, @book.answers)

  @filed.count(heading_for(@groups, pair.low, :unsure, pair.high)) > 0
}

// Says whether another answer gives this reply, "different" or "unsure", about this one's two
// groups.
pub fn Knowledge.has_other_between(self, answer: Answer, reply: Reply) -> Bool {
  @filed.has_other(heading_for(@groups, answer.first, reply, answer.second), answer.id)
}

// Returns the "unsure" answers whose records nothing else has settled, in order of id.
pub fn Knowledge.doubts(self) -> List<Answer> {
  @book.all().filter(
    answer => answer.reply is :unsure and @relation(answer.first, answer.second) is :unknown
  )
}

// Returns those of the doubts that have a record in each of two records' groups, in order of id.
pub fn Knowledge.doubts_between(self, a: RecordId, b: RecordId) -> List<Answer> {
  claim every answer: Answer {
    result.has(answer)
      == (@book.has(answer)
        and answer.reply is :unsure
        and @relation(answer.first, answer.second) is :unknown
        and is_between(@book.answers, answer, a, b))
  }

  claim are_answers_in_order(result)

  proof joining.groups_are_exact(@groups, @book.answers)

  if @relation(a, b) is not :unknown { return [] }
  ids = @filed.values(heading_for(@groups, a, :unsure, b)).sorted()
  prove every id, answer in @book.answers {
    ids.has(id) == (answer.reply is :unsure and is_between(@book.answers, answer, a, b))
  }

  ids.map(id => @book.answers[id])
}

// Returns the chain of answers that settles two records, if there is one.
pub fn Knowledge.explain(self, from: RecordId, to: RecordId) -> List<Link>? {
  claim (result is not none)
    == (are_joined(@book.answers, from, to) or are_apart(@book.answers, from, to))
  claim if result is some(chain) { is_best_chain(@book.answers, chain, from, to) }

  if @relation(from, to) is :unknown { return none }
  chains.shortest(@book, @groups, from, to)
}

// Returns the groups that are known to differ from a record's, in order of their lowest ids.
pub fn Knowledge.different_from(self, record: RecordId) -> List<List<RecordId>> {
  claim every group in result { is_whole_group(@book.answers, group) }
  claim every other: RecordId {
    are_apart(@book.answers, record, other) == any group in result { group.has(other) }
  }

  claim are_groups_in_order(result)

  proof joining.groups_are_exact(@groups, @book.answers)

  answers = @book.about(@groups.members(record))
  var leaders = Set<RecordId>()
  for at, answer in answers {
    invariant every leader: RecordId {
      leaders.has(leader) == any done in answers[..at] {
        done.reply is :different
          and @groups.leaders_of(done.first, done.second) == Pair(@groups.leader(record), leader)
      }
    }

    if answer.reply is not :different { continue }
    other = if @groups.are_together(record, answer.first) { answer.second } else { answer.first }
    leaders.add(@groups.leader(other))
  }

  prove every other: RecordId {
    if are_apart(@book.answers, record, other) { leaders.has(@groups.leader(other)) }
  }

  prove every other: RecordId {
    if leaders.has(@groups.leader(other)) { are_apart(@book.answers, record, other) }
  }

  @groups.led_by(leaders.keys())
}

table contradicts(reply: Reply, known: Relation) -> Bool {
  :same      | :different => true
  :different | :same      => true
  _          | _          => false
}

pub fn Knowledge.add(edit self, answer: Answer) {
  claim fails == ((old @book.answers).has(answer.id) or rule_out(old @book.answers, answer))
  claim if fails {
    identical(self, old self)
  } else {
    is_added(old @book.answers, answer, @book.answers)
  }

  claim if fails Refusal.contradiction(chain) {
    rule_out(@book.answers, answer)
      and is_best_chain(@book.answers, chain, answer.first, answer.second)
  }

  claim if answer.reply is :unsure {
    identical(@groups, old @groups) and every heading: Heading, id: AnswerId {
      if heading.reply is :different { @filed.has(heading, id) == (old @filed).has(heading, id) }
    }
  }

  known = @relation(answer.first, answer.second)
  if @book.answers.has(answer.id) { fail Refusal.id_in_use(answer.id) }
  if contradicts(answer.reply, known) {
    fail Refusal.contradiction(chains.shortest(@book, @groups, answer.first, answer.second))
  }

  if answer.reply is :same and known is :unknown { return @add_and_merge(answer) }

  @book.add(answer)
  proof joining.adding_keeps_support(@groups, old @book.answers, answer, @book.answers)
  file(edit @filed, [answer], @groups, proof_only(@book))
}

fn Knowledge.add_and_merge(edit self, answer: Answer) {
  proved require answer.reply is :same and not @book.answers.has(answer.id)
  proved require every _, other in @book.answers {
    not belongs_under(other, heading_for(@groups, answer.first, :different, answer.second), @groups)
  }

  claim is_added(old @book.answers, answer, @book.answers)

  @book.add(answer)
  proof joining.adding_keeps_support(@groups, old @book.answers, answer, @book.answers)

  // The smaller group moves. Of two that are the same size, it's the one with fewer answers to
  // file.
  (moving, staying) = if @groups.size_of(answer.first) == @groups.size_of(answer.second) {
    @groups.lighter_first(Pair(answer.first, answer.second), record => @book.count_about(record))
  } else {
    @groups.smaller_first(answer.first, answer.second)
  }

  affected = @book.about(@groups.members(moving))
  unfile(edit @filed, affected, @groups, proof_only(@book))
  @groups.merge(moving, staying)
  prove @book.has(answer)
  proof joining.merge_is_supported(old @groups, @groups, @book.answers, moving, staying)
  file(edit @filed, affected, @groups, proof_only(@book))
}

pub fn Knowledge.remove(edit self, answer: Answer) {
  proved require @book.has(answer)

  claim never panics
  claim is_added(@book.answers, answer, old @book.answers)

  if answer.reply is :same { return @remove_and_regroup(answer) }

  unfile(edit @filed, [answer], @groups, proof_only(@book))
  @book.remove(answer)
  proof joining.removing_keeps_support(@groups, @groups, old @book.answers, answer, @book.answers)
}

// Builds the answer's group again from the answers that remain. It may come back whole, or in two
// parts.
fn Knowledge.remove_and_regroup(edit self, answer: Answer) {
  proved require answer.reply is :same and @book.has(answer)

  claim is_added(@book.answers, answer, old @book.answers)

  @book.remove(answer)
  members = @groups.members(answer.first)
  affected = @book.about(members)
  unfile(edit @filed, affected, @groups, proof_only(@book))
  @groups.dissolve(answer.first)
  proof joining.removing_keeps_support(
    old @groups,
    @groups,
    old @book.answers,
    answer,
    @book.answers,
  )
  rejoin(edit @groups, affected, proof_only(@book.answers), proof_only(members))

  // Other groups are untouched, so every "same" answer is followed again. No group has grown, so
  // every "different" answer is still kept.
  prove every record: RecordId {
    members.has(record) or @groups.leader(record) == (old @groups).leader(record)
  }

  prove every _, other in @book.answers {
    if other.reply is :same { @groups.are_together(other.first, other.second) }
  } by {
    cases affected.has(other)
  }

  prove every a: RecordId, b: RecordId {
    if @groups.are_together(a, b) { (old @groups).are_together(a, b) }
  }

  file(edit @filed, affected, @groups, proof_only(@book))
}

// Merges groups by the "same" answers among these.
pub fn rejoin(
  edit groups: Groups,
  answers: [Answer],
  standing: ProofOnly<Answers>,
  members: ProofOnly<List<RecordId>>,
) {
  proved require changes_only(members, groups, groups)
  proved require every answer in answers {
    if answer.reply is :same { members.has(answer.first) and members.has(answer.second) }
  }

  proved require is_supported(groups, standing),
    every answer in answers { standing.get(answer.id) == answer }

  claim is_supported(groups, standing)
  claim every answer in answers {
    if answer.reply is :same { groups.are_together(answer.first, answer.second) }
  }

  claim changes_only(members, old groups, groups)

  for at, answer in answers {
    invariant is_supported(groups, standing)
    invariant every done in answers[..at] {
      if done.reply is :same { groups.are_together(done.first, done.second) }
    }

    invariant changes_only(members, old groups, groups)

    if answer.reply is :same {
      spec before = groups
      (moving, staying) = groups.smaller_first(answer.first, answer.second)
      groups.merge(moving, staying)
      prove standing.get(answer.id) == answer
      proof joining.merge_is_supported(before, groups, standing, moving, staying)
    }
  }
}

// The members are grouped only with each other, and every other record has the leader that it had.
spec fn changes_only(members: [RecordId], before: Groups, after: Groups) -> Bool {
  every record: RecordId {
    members.has(after.leader(record)) == members.has(record)
      and (members.has(record) or after.leader(record) == before.leader(record))
  }
}
