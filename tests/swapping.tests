// Swaps the two records of a "different" or an "unsure" answer.

import random
import sim
import ../sameplace { Survey }
import ../src/answers { Answer, AnswerId, Preview, Reply }
import ./helpers { question, said, scored_survey, sides, survey_of }

test "an answer keeps its records in their order, and the same pairs reopen in either" {
  (first, second, parts) = each((3, 4, sides([1, 2, 3], [4])), (4, 3, sides([4], [1, 2, 3])))
  across = [question(1, 4, 60), question(2, 4, 50), question(3, 4, 40)]
  var survey = scored_survey(
    [question(1, 2, 90), question(2, 3, 80), question(1, 3, 70), question(5, 6, 10)] + across,
    [said(1, 1, :same, 2), said(2, 2, :same, 3), said(3, first, :different, second)],
  )

  expect survey.open_questions() == [question(5, 6, 10)]
  expect survey.if_withdrawn(AnswerId(3)) == Preview { sides: parts, reopened: across }

  expect survey.change(AnswerId(3), :unsure) == said(3, first, :different, second)
  expect survey.open_questions() == [question(5, 6, 10), question(1, 4, 60), question(2, 4, 50)]

  expect survey.withdraw(AnswerId(3)) == said(3, first, :unsure, second)
  expect survey.open_questions() == across[..] + [question(5, 6, 10)]
}

// The tests below measure work by the bytes that a call allocates, which a busy machine doesn't
// change. Going through a group, or a record's pairs or answers, makes a list of them.

// This covers a call's fixed costs. A list of 300 records alone takes more.
const few_bytes = 2_000

fn draw_count(edit rng: random.Rng) -> Int { [0, 3, 300][rng.below(3)] }

// Makes a group that starts at record `base`, as a chain or a star. It has few or many members,
// pairs with outsiders and answers about outsiders, in any mix. Returns one of its members.
fn draw_group(edit rng: random.Rng, edit survey: Survey, base: Int) -> Int {
  (size, is_star) = (1 + draw_count(edit rng), rng.below(2) == 0)
  for member in base + 1..base + size {
    survey.answer(said(member, if is_star { base } else { member - 1 }, :same, member))
  }

  hub = base + if rng.below(2) == 0 { 0 } else { rng.below(size) }
  survey.suggest(List.filled_by(draw_count(edit rng), n => question(hub, base + 1000 + n, 50)))
  for outsider in base + 2000..base + 2000 + draw_count(edit rng) {
    survey.answer(
      said(outsider, hub, if rng.below(2) == 0 { :different } else { :unsure }, outsider)
    )
  }

  if rng.below(2) == 0 { hub } else { base + rng.below(size) }
}

// Returns the work of changing an answer to this reply, or else of withdrawing it.
fn work_of_edit(take survey: Survey, answer: Answer, reply: Reply?) -> Int {
  survey.answer(answer)

  // The first try grows any table that's full, so only the second counts.
  _ = edit_and_restore(edit survey, answer, reply)
  edit_and_restore(edit survey, answer, reply)
}

fn edit_and_restore(edit survey: Survey, answer: Answer, reply: Reply?) -> Int {
  work = sim.bytes_allocated(() => {
    _ = if reply is some(new) { survey.change(answer.id, new) } else { survey.withdraw(answer.id) }
  })

  if reply is none { survey.answer(answer) } else { _ = survey.change(answer.id, answer.reply) }
  work
}

fn work_of_preview(take survey: Survey, answer: Answer) -> Int {
  survey.answer(answer)
  sim.bytes_allocated(() => { _ = survey.if_withdrawn(answer.id) })
}

fn expect_about_equal(one: Int, other: Int) {
  expect max(one, other) <= min(one, other) * 5 / 4 + few_bytes
}

const edits: List<Reply?> = [none, :same, :different, :unsure]

test "swapping an answer's records hardly changes the work of an edit or a preview" (seed: u64) {
  set_time_limit(120s)
  var rng = random.new(seed), survey = Survey.new()
  (a, b) = (draw_group(edit rng, edit survey, 10_000), draw_group(edit rng, edit survey, 20_000))
  survey.suggest([question(a, b, 50), question(10_000, 20_000, 50)])
  for reply in [Reply.different, :unsure] {
    (one, other) = (said(0, a, reply, b), said(0, b, reply, a))
    expect_about_equal(work_of_preview(survey, one), work_of_preview(survey, other))
    for new in edits {
      expect_about_equal(work_of_edit(survey, one, new), work_of_edit(survey, other, new))
    }
  }
}

test "editing an answer about a lone record is little work, whatever the other is" (seed: u64) {
  set_time_limit(120s)
  var rng = random.new(seed), survey = Survey.new()
  (lone, other) = ([1, 30_000][rng.below(2)], draw_group(edit rng, edit survey, 10_000))
  survey.suggest([question(lone, other, 50)])
  for reply in [Reply.different, :unsure] {
    for answer in [said(0, lone, reply, other), said(0, other, reply, lone)] {
      for new in edits { expect work_of_edit(survey, answer, new) <= few_bytes }
    }
  }
}

// Returns the work of changing an answer to a reply that the others contradict.
fn work_of_refusal(take survey: Survey, answer: Answer, reply: Reply) -> Int {
  survey.answer(answer)
  var work = 0
  for _ in 0..2 {
    work = sim.bytes_allocated(() => {
      expect survey.change(answer.id, reply) fails :contradiction(_)
    })
  }

  work
}

test "a refused change is little work, though one of its records has many answers" {
  survey = survey_of(List.filled_by(1000, n => said(n + 1, 0, :different, n + 1)))
  answer = each(said(0, 0, :unsure, 7), said(0, 7, :unsure, 0))
  expect work_of_refusal(survey, answer, :same) <= few_bytes
}

test "swapping an answer's records hardly changes the work of refusing a change" (seed: u64) {
  set_time_limit(120s)
  var rng = random.new(seed), survey = Survey.new()
  (a, b) = (draw_group(edit rng, edit survey, 10_000), draw_group(edit rng, edit survey, 20_000))
  (known, refused) = if rng.below(2) == 0 {
    (Reply.same, Reply.different)
  } else {
    (Reply.different, Reply.same)
  }

  survey.answer(said(1, [a, 10_000][rng.below(2)], known, [b, 20_000][rng.below(2)]))
  expect_about_equal(
    work_of_refusal(survey, said(0, a, :unsure, b), refused),
    work_of_refusal(survey, said(0, b, :unsure, a), refused),
  )
}
