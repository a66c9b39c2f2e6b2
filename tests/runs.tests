// Draws long runs over more records than the model in model.tests can manage. Their groups have
// many equally short chains, and their answers' ids are in no order.

import random
import ../sameplace { Survey }
import ../src/answers { Answer, Link, Pair, Question, RecordId, Reply, Sides, Suspect }
import ./helpers { answered_then_suggested, question, record, said }

const record_count = 24
const place_count = 3
const id_count = 60
const step_count = 120

// The researcher is mostly right, and mostly compares records whose numbers are near. That makes
// chains long.
fn draw_answer(edit rng: random.Rng) -> Answer {
  a = rng.below(record_count)
  gap = if rng.below(5) == 0 { rng.below(record_count) } else { place_count * (1 + rng.below(2)) }
  b = (a + gap) % record_count
  truth: Reply = if gap % place_count == 0 { :same } else { :different }
  reply: Reply = match rng.below(30) {
    0 => :same
    1 => :different
    2..=4 => :unsure
    else => truth
  }

  said(rng.below(id_count), a, reply, b)
}

fn draw_pairs(edit rng: random.Rng) -> List<Question> {
  List.filled_by(60, _ => question(rng.below(record_count), rng.below(record_count), rng.below(5)))
}

// Gives an answer, or withdraws the one that has its id. `standing` is in the order they were
// given.
fn take_step(edit survey: Survey, edit standing: List<Answer>, answer: Answer) {
  if standing.find_where(other => other.id == answer.id) is some(at) {
    expect survey.withdraw(answer.id) == standing.remove(at)
    return
  }

  (known, chain) =
    (survey.relation(answer.first, answer.second), survey.explain(answer.first, answer.second))
  if (answer.reply, known) is (:same, :different) | (:different, :same) {
    expect survey.answer(answer) fails :contradiction(found) and chain == found
  } else {
    survey.answer(answer)
    standing.push(answer)
  }
}

// Compares all that two surveys list, and all that they say about one record.
fn expect_alike(survey: Survey, other: Survey, chosen: RecordId) {
  expect survey.answers() == other.answers()
  expect survey.groups() == other.groups()
  expect survey.next_question() == other.next_question()
  expect survey.open_questions() == other.open_questions()
  expect survey.doubts() == other.doubts()
  expect survey.suspects(2) == other.suspects(2)
  expect survey.group(chosen) == other.group(chosen)
  expect survey.different_from(chosen) == other.different_from(chosen)
  for start in List.filled_by(record_count, record) {
    expect survey.relation(start, chosen) == other.relation(start, chosen)
    expect survey.explain(start, chosen) == other.explain(start, chosen)
    expect survey.doubts_between(start, chosen) == other.doubts_between(start, chosen)
  }
}

test "a survey is like one that never had the answers that were withdrawn" (seed: u64) {
  set_time_limit(120s)
  var rng = random.new(seed), survey = Survey.new(), standing = List<Answer>()
  pairs = draw_pairs(edit rng)
  survey.suggest(pairs)
  for _ in 0..step_count {
    size_before = standing.size
    take_step(edit survey, edit standing, draw_answer(edit rng))
    if standing.size >= size_before { continue }

    // Nor does the order of the remaining answers matter.
    var remaining = copy standing
    if rng.below(2) == 0 { rng.shuffle(edit remaining) }
    fresh = answered_then_suggested(pairs, remaining)
    expect_alike(survey, fresh, record(rng.below(record_count)))
  }
}

test "a survey is like a new one with the replies that now stand" (seed: u64) {
  set_time_limit(120s)
  var rng = random.new(seed), survey = Survey.new(), standing = List<Answer>()
  pairs = draw_pairs(edit rng)
  survey.suggest(pairs)
  for _ in 0..step_count {
    take_step(edit survey, edit standing, draw_answer(edit rng))
    earlier = rng.choice(standing) else continue
    changed = Answer { ..earlier, reply: Reply.all[rng.below(3)] }

    // The new survey hears only the reply that should stand, and so says if it's a contradiction.
    others = standing.filter(other => other != earlier)
    var fresh = answered_then_suggested(pairs, others)
    if (changed.reply, fresh.relation(changed.first, changed.second)) is (:same, :different)
        | (:different, :same) {
      expect survey.change(changed.id, changed.reply) fails :contradiction(chain)
        and fresh.explain(changed.first, changed.second) == chain
      fresh.answer(earlier)
    } else {
      expect survey.change(changed.id, changed.reply) == earlier
      fresh.answer(changed)
      standing = others + [changed]
    }

    expect_alike(survey, fresh, record(rng.below(record_count)))
  }
}

// Returns an answer's sides, from a survey that it has really been withdrawn from.
fn sides_after(after: Survey, answer: Answer) -> Sides? {
  if answer.reply is :unsure { return none }
  if after.relation(answer.first, answer.second) is not :unknown { return none }
  Sides { first: after.group(answer.first), second: after.group(answer.second) }
}

test "a preview shows what the withdrawal then does" (seed: u64) {
  set_time_limit(120s)
  var rng = random.new(seed), survey = Survey.new(), standing = List<Answer>()
  survey.suggest(draw_pairs(edit rng) + draw_pairs(edit rng))
  for _ in 0..step_count {
    take_step(edit survey, edit standing, draw_answer(edit rng))
    answer = rng.choice(standing) else continue
    (preview, open_before) = (survey.if_withdrawn(answer.id), survey.open_questions())
    var after = copy survey
    _ = after.withdraw(answer.id)
    expect preview.sides == sides_after(after, answer)
    expect preview.reopened == after.open_questions().filter(pair => not open_before.has(pair))
  }
}

// Finds the suspects by really withdrawing each answer.
fn plain_suspects(survey: Survey, pairs: [Question], likely: Int) -> List<Suspect> {
  scores = Map.of(pairs, pair => (Pair(pair.first, pair.second), pair.score))
  var suspects = List<Suspect>(), changing = copy survey
  for answer in survey.answers() {
    _ = changing.withdraw(answer.id)
    found = sides_after(changing, answer)
    changing.answer(answer)

    sides = found else continue
    across = sides.first.flat_map(a => sides.second.filter_map(b => scores.get(Pair(a, b))))
    pairs_for = across.count(score => (score >= likely) == (answer.reply is :same))
    pairs_against = across.size - pairs_for
    if pairs_against > pairs_for { suspects.push(Suspect { answer, pairs_against, pairs_for }) }
  }

  suspects.sorted_by(suspect => suspect.pairs_for - suspect.pairs_against)
}

test "the suspects are those that withdrawing each answer finds" (seed: u64) {
  set_time_limit(120s)
  var rng = random.new(seed), survey = Survey.new(), standing = List<Answer>()
  pairs = draw_pairs(edit rng) + draw_pairs(edit rng)
  survey.suggest(pairs)
  for _ in 0..step_count {
    take_step(edit survey, edit standing, draw_answer(edit rng))
    likely = rng.below(6)
    expect survey.suspects(likely) == plain_suspects(survey, pairs, likely)
  }
}

// Shorter chains come first, and then those with lower ids, from the last link back.
fn order_of(chain: [Link]) -> (Int, List<u64>) {
  (chain.size, chain.reversed().map(link => u64(link.answer)))
}

// Returns the first chain to the goal from each record, with no "different" link and with one. It
// knows nothing of groups, and tries to improve on each chain until none can be.
fn plain_chains(answers: [Answer], goal: RecordId) -> Map<(RecordId, Int), List<Link>> {
  var best = Map<(RecordId, Int), List<Link>>(), has_improved = true
  best[(goal, 0)] = []
  while has_improved {
    has_improved = false
    for answer in answers.filter(each => each.reply is not :unsure) {
      for (from, to) in [(answer.first, answer.second), (answer.second, answer.first)] {
        for differences in 0..=1 {
          rest = best.get((to, differences - if answer.reply is :different { 1 } else { 0 }))
            else continue
          chain = [Link { answer: answer.id, from, to, reply: answer.reply }] + rest
          if best.get((from, differences)) is some(known) and order_of(known) <= order_of(chain) {
            continue
          }

          best[(from, differences)] = chain
          has_improved = true
        }
      }
    }
  }

  best
}

test "each chain is the one that a plain search chooses" (seed: u64) {
  set_time_limit(120s)
  var rng = random.new(seed), survey = Survey.new(), standing = List<Answer>()
  for _ in 0..step_count {
    take_step(edit survey, edit standing, draw_answer(edit rng))
    goal = record(rng.below(record_count))
    best = plain_chains(standing, goal)
    for start in List.filled_by(record_count, record) {
      (joining, parting) = (best.get((start, 0)), best.get((start, 1)))
      expect joining is none or parting is none
      expect survey.explain(start, goal) == (joining else parting)
      expect (survey.relation(start, goal) is :same) == (joining is not none)
      expect (survey.relation(start, goal) is :different) == (parting is not none)
    }
  }
}
