// Proves that a preview is what then happens, by comparing it with a real withdrawal. None of this
// is ever run.

part of sameplace

// **What I'm shown before a withdrawal is exactly what happens.**
fn preview_comes_true(edit survey: Survey, id: AnswerId) -> Bool fails NoSuchAnswer {
  claim if (old survey).standing().has(id) { succeeds and result }

  spec rest = without(survey.standing(), id)
  preview = survey.if_withdrawn(id)
  open_before = survey.open_questions()
  answer = survey.withdraw(id)
  proof joining.equal_answers_mean_the_same(rest, survey.standing())

  newly_open = survey.open_questions().filter(pair => not open_before.has(pair))
  prove are_questions_in_order(survey.standing(), newly_open)
  prove every question: Question { preview.reopened.has(question) == newly_open.has(question) }
  proof questions_have_one_order(rest, survey.standing(), preview.reopened, newly_open)
  if preview.reopened != newly_open { return false }

  if answer.reply is :unsure or survey.relation(answer.first, answer.second) is not :unknown {
    return preview.sides is none
  }

  sides = preview.sides else return false
  (first, second) = (survey.group(answer.first), survey.group(answer.second))
  proof record_has_one_group(rest, survey.standing(), sides.first, first, answer.first)
  proof record_has_one_group(rest, survey.standing(), sides.second, second, answer.second)
  sides.first == first and sides.second == second
}
