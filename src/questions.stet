// Chooses what to ask the researcher next.
//
// The likeliest pair goes first. A "same" answer grows a group, and after that one answer about any
// member settles them all. A "different" answer between two parts of groups that are still to be
// merged may have to be given again for the other parts, so it's best put off.

import sorted { SortedMap }
import ./answers { Pair, Question, RecordId }
import ./index { Index }
import ./knowledge { Knowledge }
import ./meaning { Answers, are_questions_in_order, is_asked_before, is_open }

// A suggested pair's place in the queue. Higher scores come first, and then lower ids.
data Rank { flipped_score: Int, pair: Pair }

Rank is Ordered

// Reverses the order of the scores, and undoes itself. Plain negation would overflow for one Int.
fn flip(score: Int) -> Int { -1 - score }

fn rank_of(pair: Pair, score: Int) -> Rank { Rank { flipped_score: flip(score), pair } }

fn question_at(rank: Rank) -> Question {
  Question { first: rank.pair.low, second: rank.pair.high, score: flip(rank.flipped_score) }
}

pub type Questions {
  // Every pair that was ever suggested, since a withdrawal may open a settled one again.
  pub readonly scores: Map<Pair, Int>,
  // Each of those pairs, under both of its records.
  mentions: Index<RecordId, Pair>,
  // Every open pair. One that has been settled is only dropped when it reaches the front.
  queue: SortedMap<Rank, ()>,
}
  claim @queue.is_valid()
  claim holds_suggestions(@queue, @scores)
  claim every record: RecordId, pair: Pair {
    @mentions.has(record, pair)
      == (@scores.has(pair) and (pair.low == record or pair.high == record))
  }

spec fn holds_suggestions(queue: SortedMap<Rank, ()>, scores: Map<Pair, Int>) -> Bool {
  every rank: Rank {
    if queue.has(rank) { scores.get(rank.pair) == flip(rank.flipped_score) }
  }
}

// The queue is never full, since a Map holds fewer than 2^32 entries.
proof fn queue_is_bounded(queue: SortedMap<Rank, ()>, scores: Map<Pair, Int>) {
  require queue.is_valid(), holds_suggestions(queue, scores)
  claim queue.size <= scores.size

  pigeonhole(queue.entries(), entry => entry.key.pair, scores.keys())
}

// `put` panics if the map is full. The prover rules that out from a plain `require`, but not from a
// `prove` or a `proved require`.
fn enqueue(edit queue: SortedMap<Rank, ()>, rank: Rank) {
  require queue.size < 1 << 48
  proved require queue.is_valid()

  claim never panics

  _ = queue.put(rank, ())
}

pub spec fn Questions.is_queued(self, pair: Pair) -> Bool {
  @scores.get(pair) is some(score) and @queue.has(rank_of(pair, score))
}

pub spec fn Questions.has_every_open(self, answers: Answers) -> Bool {
  every pair, _ in @scores {
    if is_open(answers, pair.low, pair.high) { @is_queued(pair) }
  }
}

pub spec fn Questions.starts_open(self, answers: Answers) -> Bool {
  if @first() is some(question) { is_open(answers, question.first, question.second) }
}

// This is a pair that was suggested, with its latest score, and with the lower id first.
pub spec fn Questions.is_suggested(self, question: Question) -> Bool {
  question.first <= question.second
    and @scores.get(Pair(question.first, question.second)) == question.score
}

pub fn Questions.new() -> Questions {
  claim result.scores.is_empty() and result.first() is none

  Questions { scores: Map(), mentions: Index.new(), queue: SortedMap.new() }
}

// Returns the question at the front. It's only sure to be open after `skip_closed`.
pub fn Questions.first(self) -> Question? {
  claim if result is some(question) {
    @is_suggested(question) and @is_queued(Pair(question.first, question.second))
  }

  claim every pair, score in @scores {
    if @is_queued(pair) { result is some(question) and question.score >= score }
  }

  claim every other: Question {
    if @is_suggested(other) and @is_queued(Pair(other.first, other.second)) {
      result is some(question) and (question == other or is_asked_before(question, other))
    }
  }

  question_at((try @queue.first()).key)
}

// Returns the questions that are open, in the queue's order.
pub fn Questions.open(self, knowledge: Knowledge) -> List<Question> {
  claim every question: Question {
    result.has(question)
      == (@is_suggested(question)
        and @is_queued(Pair(question.first, question.second))
        and is_open(knowledge.book.answers, question.first, question.second))
  }

  claim are_questions_in_order(result)

  proof @queue.is_ascending_when_valid()
  ranks = @queue.keys()
  prove ranks.strictly_sorted((a, b) => a < b)
  open_ranks = ranks.filter(rank => knowledge.is_open(rank.pair))
  prove open_ranks.strictly_sorted((a, b) => a < b)
  open_ranks.map(question_at)
}

// Adds a pair, or gives it a new score.
pub fn Questions.add(edit self, question: Question) {
  spec added = Pair(question.first, question.second)

  claim every pair: Pair {
    @scores.get(pair) == if pair == added { some(question.score) } else { (old @scores).get(pair) }
  }

  claim every pair: Pair {
    @is_queued(pair) == (pair == added or (old self).is_queued(pair))
  }

  proof queue_is_bounded(@queue, @scores)
  pair = Pair(question.first, question.second)
  if @scores.put(pair, question.score) is some(earlier) {
    _ = @queue.remove(rank_of(pair, earlier))
  }

  @mentions.add(pair.low, pair)
  @mentions.add(pair.high, pair)
  enqueue(edit @queue, rank_of(pair, question.score))
}

// Queues every pair that has one of these records and is open.
pub fn Questions.reopen(edit self, records: [RecordId], knowledge: Knowledge) {
  claim identical(@scores, old @scores)
  claim every pair, _ in @scores {
    @is_queued(pair)
      == ((old self).is_queued(pair)
        or (knowledge.is_open(pair) and (records.has(pair.low) or records.has(pair.high))))
  }

  for at, record in records {
    invariant every pair, _ in @scores {
      @is_queued(pair)
        == ((old self).is_queued(pair)
          or (knowledge.is_open(pair)
            and (records[..at].has(pair.low) or records[..at].has(pair.high))))
    }

    @reopen_one(record, knowledge)
  }
}

fn Questions.reopen_one(edit self, record: RecordId, knowledge: Knowledge) {
  claim identical(@scores, old @scores)
  claim every pair, _ in @scores {
    @is_queued(pair)
      == ((old self).is_queued(pair)
        or (knowledge.is_open(pair) and (pair.low == record or pair.high == record)))
  }

  pairs = @mentions.values(record)
  for at, pair in pairs {
    invariant @queue.is_valid() and holds_suggestions(@queue, @scores)
    invariant every each, score in @scores {
      @queue.has(rank_of(each, score))
        == ((old self).is_queued(each) or (knowledge.is_open(each) and pairs[..at].has(each)))
    }

    proof queue_is_bounded(@queue, @scores)
    if knowledge.is_open(pair) { enqueue(edit @queue, rank_of(pair, @scores[pair])) }
  }
}

// Drops questions from the front until the first is open.
pub fn Questions.skip_closed(edit self, knowledge: Knowledge) {
  claim identical(@scores, old @scores) and @starts_open(knowledge.book.answers)
  claim if (old self).has_every_open(knowledge.book.answers) {
    @has_every_open(knowledge.book.answers)
  }

  while @queue.first()?.key is some(rank) and not knowledge.is_open(rank.pair) {
    invariant @queue.is_valid() and holds_suggestions(@queue, @scores)
    invariant every each: Rank {
      if (old @queue).has(each) and is_open(knowledge.book.answers, each.pair.low, each.pair.high) {
        @queue.has(each)
      }
    }

    _ = @queue.remove(rank)
  }
}
