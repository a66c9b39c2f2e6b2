// Chooses what to ask the researcher next.
//
// The likeliest pair goes first. A "same" answer grows a group, and after that one answer about any
// member settles them all. A "different" answer between two parts of groups that are still to be
// merged may have to be given again for the other parts, so it's best put off.

import sorted { SortedMap }
import ./answers { Pair, Question, RecordId }
import ./index { Index }
import ./knowledge { Knowledge }

// A suggested pair's place in the queue. Higher scores come first, and then lower ids.
data Rank { flipped_score: Int, pair: Pair }

Rank is Ordered

// Reverses the order of the scores, and undoes itself. Plain negation would overflow for one Int.
fn flip(score: Int) -> Int { -1 - score }

fn rank_of(pair: Pair, score: Int) -> Rank { Rank { flipped_score: flip(score), pair } }

fn question_at(rank: Rank) -> Question {
  Question { first: rank.pair.low, second: rank.pair.high, score: flip(rank.flipped_score) }
}

pub type Questions {
  // Every pair that was ever suggested, since a withdrawal may open a settled one again.
  scores: Map<Pair, Int>,
  // Each of those pairs, under both of its records.
  mentions: Index<RecordId, Pair>,
  // Every open pair. One that has been settled is only dropped when it reaches the front.
  queue: SortedMap<Rank, ()>,
}

pub fn Questions.new() -> Questions {
  Questions { scores: Map(), mentions: Index.new(), queue: SortedMap.new() }
}

// Returns the question at the front. It's only sure to be open after `skip_closed`.
pub fn Questions.first(self) -> Question? { question_at((try @queue.first()).key) }

// Returns the questions that are open, in the queue's order.
pub fn Questions.open(self, knowledge: Knowledge) -> List<Question> {
  var open = List<Question>()
  for (rank, _) in @queue.pairs() {
    if knowledge.is_open(rank.pair) { open.push(question_at(rank)) }
  }

  open
}

// Adds a pair, or gives it a new score.
pub fn Questions.add(edit self, question: Question) {
  pair = Pair(question.first, question.second)
  if @scores.put(pair, question.score) is some(earlier) {
    _ = @queue.remove(rank_of(pair, earlier))
  }

  @mentions.add(pair.low, pair)
  @mentions.add(pair.high, pair)
  _ = @queue.put(rank_of(pair, question.score), ())
}

// Queues every pair that has one of these records and is open.
pub fn Questions.reopen(edit self, records: [RecordId], knowledge: Knowledge) {
  for record in records {
    for pair in @mentions.values(record) {
      if knowledge.is_open(pair) { _ = @queue.put(rank_of(pair, @scores[pair]), ()) }
    }
  }
}

// Drops questions from the front until the first is open.
pub fn Questions.skip_closed(edit self, knowledge: Knowledge) {
  while @queue.first()?.key is some(rank) and not knowledge.is_open(rank.pair) {
    _ = @queue.remove(rank)
  }
}
