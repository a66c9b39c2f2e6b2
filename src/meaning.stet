// Says what a set of answers means, in the terms that the claims use. None of this is ever run, and
// it calls none of the code that it judges.

import ./answers { Answer, AnswerId, Link, Pair, Preview, Question, RecordId, Reply, Suspect }

pub type Answers = Map<AnswerId, Answer>

pub spec fn is_about(answer: Answer, a: RecordId, b: RecordId) -> Bool {
  (answer.first == a and answer.second == b) or (answer.first == b and answer.second == a)
}

// The researcher gave this reply about these very records.
pub spec fn was_said(answers: Answers, a: RecordId, reply: Reply, b: RecordId) -> Bool {
  any _, answer in answers { answer.reply == reply and is_about(answer, a, b) }
}

pub spec data Path { records: List<RecordId> }

// The path goes from a to b, and each record on it was said to be the same as the one before.
pub spec fn is_path(answers: Answers, path: [RecordId], a: RecordId, b: RecordId) -> Bool {
  path.size > 0
    and path[0] == a
    and path[path.size - 1] == b
    and every at in 1..path.size { was_said(answers, path[at - 1], :same, path[at]) }
}

// A chain of "same" answers joins the two records.
pub spec fn are_joined(answers: Answers, a: RecordId, b: RecordId) -> Bool {
  opaque
  any path: Path { is_path(answers, path.records, a, b) }
}

// The list has all that's joined to any of its records, and nothing else.
pub spec fn is_whole_group(answers: Answers, group: [RecordId]) -> Bool {
  every a in group {
    every b: RecordId { group.has(b) == are_joined(answers, a, b) }
  }
}

// The answer has one record that's joined to a, and another that's joined to b.
pub spec fn is_between(answers: Answers, answer: Answer, a: RecordId, b: RecordId) -> Bool {
  (are_joined(answers, a, answer.first) and are_joined(answers, b, answer.second))
    or (are_joined(answers, a, answer.second) and are_joined(answers, b, answer.first))
}

// A record that's joined to a was said to be different from one that's joined to b.
pub spec fn are_apart(answers: Answers, a: RecordId, b: RecordId) -> Bool {
  any _, answer in answers {
    answer.reply is :different and is_between(answers, answer, a, b)
  }
}

// The answers don't settle the two records, and the researcher wasn't unsure of them.
pub spec fn is_open(answers: Answers, a: RecordId, b: RecordId) -> Bool {
  not are_joined(answers, a, b)
    and not are_apart(answers, a, b)
    and not was_said(answers, a, :unsure, b)
}

// The researcher was unsure of a record that's joined to a and one that's joined to b.
pub spec fn is_put_off(answers: Answers, a: RecordId, b: RecordId) -> Bool {
  any _, answer in answers {
    answer.reply is :unsure and is_between(answers, answer, a, b)
  }
}

// The answers rule out this reply about these records.
pub spec fn rule_out(answers: Answers, answer: Answer) -> Bool {
  match answer.reply {
    :same => are_apart(answers, answer.first, answer.second)
    :different => are_joined(answers, answer.first, answer.second)
    :unsure => false
  }
}

// The later answers are the earlier ones and this one.
pub spec fn is_added(earlier: Answers, answer: Answer, later: Answers) -> Bool {
  not earlier.has(answer.id) and every id: AnswerId {
    later.get(id) == if id == answer.id { some(answer) } else { earlier.get(id) }
  }
}

// The answers that would stand if this one were withdrawn.
pub spec fn without(answers: Answers, id: AnswerId) -> Answers {
  claim every other: AnswerId {
    result.get(other) == if other == id { none } else { answers.get(other) }
  }

  var rest = answers
  rest.swap_remove(id)
  rest
}

// The answer says "same" or "different", and its records would be unknown to each other without it.
pub spec fn stands_alone(answers: Answers, answer: Answer) -> Bool {
  rest = without(answers, answer.id)
  answer.reply is not :unsure
    and not are_joined(rest, answer.first, answer.second)
    and not are_apart(rest, answer.first, answer.second)
}

// The latest score of each suggested pair.
pub type Scores = Map<Pair, Int>

// This is a pair that was suggested, with its latest score, and with the lower id first.
pub spec fn is_suggested(scores: Scores, question: Question) -> Bool {
  question.first <= question.second
    and scores.get(Pair(question.first, question.second)) == question.score
}

// How many suggested pairs have one record in each of the answer's sides, and look like one place,
// or else like two.
pub spec fn count_across(
  answers: Answers,
  scores: Scores,
  likely: Int,
  answer: Answer,
  is_alike: Bool,
) -> Int {
  scores.entry_list().count(
    entry => is_between(without(answers, answer.id), answer, entry.key.low, entry.key.high)
      and (entry.value >= likely) == is_alike
  )
}

// This is a standing answer that stands alone, with the right counts.
pub spec fn is_weighed(answers: Answers, scores: Scores, likely: Int, found: Suspect) -> Bool {
  answer = found.answer
  answers.get(answer.id) == answer
    and stands_alone(answers, answer)
    and found.pairs_for == count_across(answers, scores, likely, answer, answer.reply is :same)
    and found.pairs_against
      == count_across(answers, scores, likely, answer, answer.reply is :different)
}

pub spec fn is_suspect(answers: Answers, scores: Scores, likely: Int, found: Suspect) -> Bool {
  is_weighed(answers, scores, likely, found) and found.pairs_against > found.pairs_for
}

// The greater lead comes first, and then the lower id.
pub spec fn is_checked_before(a: Suspect, b: Suspect) -> Bool {
  (a_lead, b_lead) = (a.pairs_against - a.pairs_for, b.pairs_against - b.pairs_for)
  if a_lead != b_lead { a_lead > b_lead } else { a.answer.id < b.answer.id }
}

pub spec fn are_suspects_in_order(suspects: [Suspect]) -> Bool {
  suspects.strictly_sorted((a, b) => is_checked_before(a, b))
}

// The list is the record's whole group, in order of id.
pub spec fn is_group_of(answers: Answers, group: [RecordId], record: RecordId) -> Bool {
  are_records_in_order(group)
    and every other: RecordId { group.has(other) == are_joined(answers, record, other) }
}

// The links lead from a to b, and each is a "same" or "different" answer that stands.
pub spec fn is_chain(answers: Answers, chain: [Link], a: RecordId, b: RecordId) -> Bool {
  (if chain.size == 0 { a == b } else { chain[0].from == a and chain[chain.size - 1].to == b })
    and every at in 1..chain.size { chain[at - 1].to == chain[at].from }
    and every link in chain { is_evidence(answers, link) }
}

pub spec fn is_evidence(answers: Answers, link: Link) -> Bool {
  link.reply is not :unsure
    and answers.get(link.answer) is some(answer)
    and answer.reply == link.reply
    and is_about(answer, link.from, link.to)
}

// The chain shows how a and b are related. It has one "different" link unless they're joined.
pub spec fn explains(answers: Answers, chain: [Link], a: RecordId, b: RecordId) -> Bool {
  is_chain(answers, chain, a, b)
    and chain.count(link => link.reply is :different)
      == if are_joined(answers, a, b) { 0 } else { 1 }
}

pub spec data Chain { links: List<Link> }

// No chain with fewer links explains the two records.
pub spec fn is_shortest(answers: Answers, chain: [Link], a: RecordId, b: RecordId) -> Bool {
  every other: Chain {
    if explains(answers, other.links, a, b) { chain.size <= other.links.size }
  }
}

// Reads a chain's ids as the digits of one number, with the last link's as the highest. So a longer
// chain weighs more, and of two equally long ones, the last ids that differ decide.
pub spec fn weight(chain: [Link]) -> Int {
  claim result >= chain.size

  if chain.size == 0 { 0 } else { with_digit(weight(chain[1..]), chain[0].answer) }
}

// The digits run from 1 to 2^64, so that an id of 0 counts too.
pub spec fn with_digit(number: Int, id: AnswerId) -> Int { number * (1 << 64) + Int(id) + 1 }

// No chain that weighs less explains the two records. This decides between equally short ones.
pub spec fn is_lightest(answers: Answers, chain: [Link], a: RecordId, b: RecordId) -> Bool {
  every other: Chain {
    if explains(answers, other.links, a, b) { weight(chain) <= weight(other.links) }
  }
}

// The chain explains the two records, and no other should be shown in its place.
pub spec fn is_best_chain(answers: Answers, chain: [Link], a: RecordId, b: RecordId) -> Bool {
  explains(answers, chain, a, b)
    and is_shortest(answers, chain, a, b)
    and is_lightest(answers, chain, a, b)
}

// Each record has a higher id than those before it, so none comes twice.
pub spec fn are_records_in_order(records: [RecordId]) -> Bool {
  records.strictly_sorted((a, b) => a < b)
}

// No group is empty, and each starts with a higher id than those before it, so none comes twice.
pub spec fn are_groups_in_order(groups: [List<RecordId>]) -> Bool {
  (every group in groups { group.size > 0 and are_records_in_order(group) })
    and every later in 0..groups.size {
      every earlier in 0..later { groups[earlier][0] < groups[later][0] }
    }
}

// Each answer has a higher id than those before it, so none comes twice.
pub spec fn are_answers_in_order(answers: [Answer]) -> Bool {
  answers.strictly_sorted((a, b) => a.id < b.id)
}

// Higher scores come first, and then lower ids.
pub spec fn outranks(a: Question, b: Question) -> Bool {
  if a.score != b.score { return a.score > b.score }
  if a.first != b.first { a.first < b.first } else { a.second < b.second }
}

// Questions that are put off come last, whatever their scores.
pub spec fn is_asked_before(answers: Answers, a: Question, b: Question) -> Bool {
  b_waits = is_put_off(answers, b.first, b.second)
  if is_put_off(answers, a.first, a.second) == b_waits { outranks(a, b) } else { b_waits }
}

pub spec fn are_questions_in_order(answers: Answers, questions: [Question]) -> Bool {
  questions.strictly_sorted((a, b) => is_asked_before(answers, a, b))
}

// The preview has the answer's sides if it stands alone, and the questions that aren't open now and
// would be without it, in the order that they'd have.
pub spec fn is_preview(answers: Answers, scores: Scores, answer: Answer, preview: Preview) -> Bool {
  rest = without(answers, answer.id)
  (preview.sides is not none) == stands_alone(answers, answer)
    and (if preview.sides is some(sides) {
      is_group_of(rest, sides.first, answer.first)
        and is_group_of(rest, sides.second, answer.second)
    })
    and are_questions_in_order(rest, preview.reopened)
    and every question: Question {
      preview.reopened.has(question)
        == (is_suggested(scores, question)
          and is_open(rest, question.first, question.second)
          and not is_open(answers, question.first, question.second))
    }
}
