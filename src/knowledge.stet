// Keeps the answers together with what follows from them.

import ./answers { Answer, AnswerId, Link, Pair, RecordId, Refusal, Relation, Reply }
import ./book { Book }
import ./chains
import ./groups { Groups }
import ./index { Index }

// Each "different" answer, under the leaders of the two groups that it keeps apart.
type Differences = Index<Pair, AnswerId>

pub type Knowledge {
  pub readonly book: Book,
  pub readonly groups: Groups,
  differences: Differences,
}

pub fn Knowledge.new() -> Knowledge {
  Knowledge { book: Book.new(), groups: Groups.new(), differences: Index.new() }
}

pub fn Knowledge.relation(self, a: RecordId, b: RecordId) -> Relation {
  if @groups.are_together(a, b) { return :same }
  if @differences.count(@groups.leaders_of(a, b)) > 0 { :different } else { :unknown }
}

// Says whether two records are still worth asking about.
pub fn Knowledge.is_open(self, pair: Pair) -> Bool {
  @relation(pair.low, pair.high) is :unknown and not @book.has_doubt(pair)
}

// Returns the "unsure" answers whose records nothing else has settled, in order of id.
pub fn Knowledge.doubts(self) -> List<Answer> {
  @book.all().filter(
    answer => answer.reply is :unsure and @relation(answer.first, answer.second) is :unknown
  )
}

// Returns the chain of answers that settles two records, if there is one.
pub fn Knowledge.explain(self, from: RecordId, to: RecordId) -> List<Link>? {
  if @relation(from, to) is :unknown { return none }
  chains.shortest(@book, @groups, from, to)
}

// Returns the groups that are known to differ from a record's, in order of their lowest ids.
pub fn Knowledge.different_from(self, record: RecordId) -> List<List<RecordId>> {
  var leaders = Set<RecordId>()
  for answer in @book.about(@groups.members(record)) {
    if answer.reply is not :different { continue }
    other = if @groups.are_together(record, answer.first) { answer.second } else { answer.first }
    leaders.add(@groups.leader(other))
  }

  leaders.map(leader => @groups.members(leader)).sorted()
}

table contradicts(reply: Reply, known: Relation) -> Bool {
  :same      | :different => true
  :different | :same      => true
  _          | _          => false
}

pub fn Knowledge.add(edit self, answer: Answer) {
  known = @relation(answer.first, answer.second)
  if @book.answers.has(answer.id) { fail Refusal.id_in_use(answer.id) }
  if contradicts(answer.reply, known) {
    fail Refusal.contradiction(chains.shortest(@book, @groups, answer.first, answer.second))
  }

  @book.add(answer)
  match answer.reply {
    :same if known is :unknown => {
      (moving, staying) = @groups.smaller_first(answer.first, answer.second)
      affected = @book.about(@groups.members(moving))
      unfile(edit @differences, affected, @groups)
      @groups.merge(moving, staying)
      file(edit @differences, affected, @groups)
    }
    :different => file(edit @differences, [answer], @groups)
    :same | :unsure => {}
  }
}

pub fn Knowledge.remove(edit self, answer: Answer) {
  require @book.answers.get(answer.id) == answer

  @book.remove(answer)
  match answer.reply {
    :same => {
      affected = @book.about(@groups.members(answer.first))
      unfile(edit @differences, affected, @groups)
      regroup(edit @groups, answer.first, affected)
      file(edit @differences, affected, @groups)
    }
    :different => unfile(edit @differences, [answer], @groups)
    :unsure => {}
  }
}

// Builds a record's group again, from the answers that remain about its members. It may come back
// whole, or in two parts.
fn regroup(edit groups: Groups, record: RecordId, remaining: [Answer]) {
  groups.dissolve(record)
  for answer in remaining {
    if answer.reply is :same {
      (moving, staying) = groups.smaller_first(answer.first, answer.second)
      groups.merge(moving, staying)
    }
  }
}

// Adds the "different" answers among these.
fn file(edit differences: Differences, answers: [Answer], groups: Groups) {
  for answer in answers {
    if answer.reply is :different {
      differences.add(groups.leaders_of(answer.first, answer.second), answer.id)
    }
  }
}

// Takes out the "different" answers among these. That has to be done before their leaders change.
fn unfile(edit differences: Differences, answers: [Answer], groups: Groups) {
  for answer in answers {
    if answer.reply is :different {
      differences.remove(groups.leaders_of(answer.first, answer.second), answer.id)
    }
  }
}
