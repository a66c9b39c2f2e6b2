// Queues the suggested pairs, so that the next one to ask is always at the front.

import sorted { SortedMap }
import ./answers { Pair, Question }
import ./knowledge { Knowledge }
import ./meaning {
  Answers, Scores, are_questions_in_order, is_open, is_put_off, is_suggested, outranks,
}
import ./ranks { Rank, are_ranks_in_order, in_asking_order, is_current, question_at, rank_of }
import ./suggestions { Suggestions }
import ./touched { TouchedPairs }

pub type Questions {
  pub readonly suggestions: Suggestions,
  // Every open pair is in one of these queues, and only one that's put off may be behind. A pair
  // that has been settled or put off is only dropped or moved when it reaches the front.
  ahead: SortedMap<Rank, ()>,
  behind: SortedMap<Rank, ()>,
}
  claim @ahead.is_valid() and holds_suggestions(@ahead, @suggestions.scores)
  claim @behind.is_valid() and holds_suggestions(@behind, @suggestions.scores)
  claim every rank: Rank { not (@ahead.has(rank) and @behind.has(rank)) }

spec fn holds_suggestions(queue: SortedMap<Rank, ()>, scores: Scores) -> Bool {
  every rank: Rank {
    if queue.has(rank) { is_current(scores, rank) }
  }
}

// A queue is never full, since a Map holds fewer than 2^32 entries.
proof fn queue_is_bounded(queue: SortedMap<Rank, ()>, scores: Scores) {
  require queue.is_valid(), holds_suggestions(queue, scores)
  claim queue.size <= scores.size

  pigeonhole(queue.entries(), entry => entry.key.pair, scores.keys())
}

// `put` panics if the map is full. The prover rules that out from a plain `require`, but not from a
// `prove` or a `proved require`.
fn enqueue(edit queue: SortedMap<Rank, ()>, rank: Rank) {
  require queue.size < 1 << 48
  proved require queue.is_valid()

  claim never panics

  _ = queue.put(rank, ())
}

pub spec fn Questions.is_ahead(self, pair: Pair) -> Bool {
  @suggestions.scores.get(pair) is some(score) and @ahead.has(rank_of(pair, score))
}

pub spec fn Questions.is_behind(self, pair: Pair) -> Bool {
  @suggestions.scores.get(pair) is some(score) and @behind.has(rank_of(pair, score))
}

// The pair is in a queue, and isn't behind unless it's put off.
pub spec fn Questions.is_queued(self, pair: Pair, answers: Answers) -> Bool {
  @is_ahead(pair) or (@is_behind(pair) and is_put_off(answers, pair.low, pair.high))
}

pub spec fn Questions.has_every_open(self, answers: Answers) -> Bool {
  every pair, _ in @suggestions.scores {
    if is_open(answers, pair.low, pair.high) { @is_queued(pair, answers) }
  }
}

// The first question is open, and isn't ahead if it's put off.
pub spec fn Questions.starts_right(self, answers: Answers) -> Bool {
  if @first() is some(question) {
    is_open(answers, question.first, question.second)
      and not (@is_ahead(Pair(question.first, question.second))
        and is_put_off(answers, question.first, question.second))
  }
}

pub fn Questions.new() -> Questions {
  claim result.suggestions.scores.is_empty() and result.first() is none

  Questions { suggestions: Suggestions.new(), ahead: SortedMap.new(), behind: SortedMap.new() }
}

// Returns the question at the front. It's only sure to be the one to ask after `advance`.
pub fn Questions.first(self) -> Question? {
  claim if result is some(question) { is_suggested(@suggestions.scores, question) }

  claim every other: Question {
    if is_suggested(@suggestions.scores, other) and @is_ahead(Pair(other.first, other.second)) {
      result is some(question)
        and @is_ahead(Pair(question.first, question.second))
        and (question == other or outranks(question, other))
    }
  }

  claim every other: Question {
    if is_suggested(@suggestions.scores, other) and @is_behind(Pair(other.first, other.second)) {
      result is some(question)
        and (@is_ahead(Pair(question.first, question.second))
          or question == other
          or outranks(question, other))
    }
  }

  question_at(try (@ahead.first()?.key else @behind.first()?.key))
}

// Returns the questions that are open, with those that are put off last.
pub fn Questions.open(self, knowledge: Knowledge) -> List<Question> {
  proved require @has_every_open(knowledge.book.answers)

  claim every question: Question {
    result.has(question)
      == (is_suggested(@suggestions.scores, question)
        and is_open(knowledge.book.answers, question.first, question.second))
  }

  claim are_questions_in_order(knowledge.book.answers, result)

  (ahead, behind) = (open_ranks(@ahead, knowledge), open_ranks(@behind, knowledge))
  in_asking_order(
    ahead,
    behind,
    pair => knowledge.is_put_off(pair),
    proof_only(knowledge.book.answers),
  )
}

fn open_ranks(queue: SortedMap<Rank, ()>, knowledge: Knowledge) -> List<Rank> {
  proved require queue.is_valid()

  claim every rank: Rank {
    result.has(rank) == (queue.has(rank) and knowledge.is_open(rank.pair))
  }

  claim are_ranks_in_order(result)

  proof queue.is_ascending_when_valid()
  ranks = queue.keys()
  prove are_ranks_in_order(ranks)
  ranks.filter(rank => knowledge.is_open(rank.pair))
}

// Adds a pair, or gives it a new score.
pub fn Questions.add(edit self, question: Question) {
  spec added = Pair(question.first, question.second)

  claim every pair: Pair {
    @suggestions.scores.get(pair)
      == if pair == added { some(question.score) } else { (old @suggestions.scores).get(pair) }
  }

  claim every pair: Pair {
    @is_ahead(pair) == (pair == added or (old self).is_ahead(pair))
  }

  claim every pair: Pair {
    @is_behind(pair) == (pair != added and (old self).is_behind(pair))
  }

  proof queue_is_bounded(@ahead, @suggestions.scores)
  pair = Pair(question.first, question.second)
  if @suggestions.put(pair, question.score) is some(earlier) {
    _ = @ahead.remove(rank_of(pair, earlier))
    _ = @behind.remove(rank_of(pair, earlier))
  }

  enqueue(edit @ahead, rank_of(pair, question.score))
}

// Puts each open pair that a withdrawal touched back in the right queue.
pub fn Questions.requeue(edit self, take pairs: TouchedPairs, knowledge: Knowledge) {
  spec answers = knowledge.book.answers
  spec scores = old @suggestions.scores

  proved require every pair: Pair {
    if pairs.has(pair, @suggestions.scores) { @suggestions.scores.has(pair) }
  }

  claim identical(@suggestions.scores, scores)
  claim every pair, _ in scores {
    @is_queued(pair, answers)
      == ((old self).is_queued(pair, answers)
        or (knowledge.is_open(pair) and (old pairs).has(pair, scores)))
  }

  while pairs.next_batch(@suggestions) is some(batch) {
    invariant every each: Pair {
      if pairs.has(each, scores) { scores.has(each) }
    }

    invariant every each, _ in scores {
      (@is_queued(each, answers) or (knowledge.is_open(each) and pairs.has(each, scores)))
        == ((old self).is_queued(each, answers)
          or (knowledge.is_open(each) and (old pairs).has(each, scores)))
    }

    decreases pairs.batch_count()

    spec before = self
    for at, pair in batch {
      invariant every each, _ in scores {
        @is_queued(each, answers)
          == (before.is_queued(each, answers)
            or (knowledge.is_open(each) and batch[..at].has(each)))
      }

      if knowledge.is_open(pair) { @place(pair, knowledge) }
    }
  }
}

// Puts a pair behind if it's put off, and otherwise ahead.
fn Questions.place(edit self, pair: Pair, knowledge: Knowledge) {
  spec answers = knowledge.book.answers

  proved require @suggestions.scores.has(pair)

  claim identical(@suggestions.scores, old @suggestions.scores)
  claim every each, _ in @suggestions.scores {
    @is_queued(each, answers) == (each == pair or (old self).is_queued(each, answers))
  }

  claim if knowledge.is_put_off(pair) and (old self).is_ahead(pair) {
    @ahead.size < old @ahead.size
  }

  proof queue_is_bounded(@ahead, @suggestions.scores)
  proof queue_is_bounded(@behind, @suggestions.scores)
  rank = rank_of(pair, @suggestions.scores[pair])
  if knowledge.is_put_off(pair) {
    _ = @ahead.remove(rank)
    enqueue(edit @behind, rank)
  } else {
    _ = @behind.remove(rank)
    enqueue(edit @ahead, rank)
  }
}

// Drops the questions at the front that aren't open, and moves those that are put off behind, until
// the first is the one to ask.
pub fn Questions.advance(edit self, knowledge: Knowledge) {
  spec answers = knowledge.book.answers

  proved require @has_every_open(answers)

  claim identical(@suggestions.scores, old @suggestions.scores)
  claim @has_every_open(answers) and @starts_right(answers)

  while @ahead.first()?.key is some(rank) {
    invariant identical(@suggestions.scores, old @suggestions.scores) and @has_every_open(answers)
    decreases @ahead.size

    if not knowledge.is_open(rank.pair) {
      _ = @ahead.remove(rank)
    } else if knowledge.is_put_off(rank.pair) {
      @place(rank.pair, knowledge)
    } else {
      return
    }
  }

  while @behind.first()?.key is some(rank) and not knowledge.is_open(rank.pair) {
    invariant @has_every_open(answers)

    _ = @behind.remove(rank)
  }
}
