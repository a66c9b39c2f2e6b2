// Says what comes of folding a group along a tree of its "same" answers, from the last link to the
// first. None of this is ever run.

import ./answers { Answer, AnswerId, Link, RecordId }
import ./groups { Groups }
import ./joining { follows_answers, keeps_apart }
import ./meaning { Answers, are_joined, is_between, is_evidence, stands_alone, was_said, without }

// The record that this one has been folded into, once all of these links are used.
pub spec fn head(links: [Link], record: RecordId) -> RecordId {
  last = links.last() else return record
  head(links[..links.size - 1], if record == last.from { last.to } else { record })
}

// Each link is a "same" answer, and comes from a record that no earlier link has.
pub spec fn is_tree(answers: Answers, links: [Link]) -> Bool {
  (every link in links {
    link.reply is :same and is_evidence(answers, link) and link.from != link.to
  })
    and every later in 0..links.size {
      every earlier in 0..later {
        links[later].from != links[earlier].from and links[later].from != links[earlier].to
      }
    }
}

// The links are a tree within the root's group, and fold all of that group into the root.
pub spec fn spans(answers: Answers, groups: Groups, links: [Link], root: RecordId) -> Bool {
  is_tree(answers, links)
    and (every link in links {
      groups.are_together(root, link.from) and groups.are_together(root, link.to)
    })
    and every record: RecordId {
      if groups.are_together(root, record) { head(links, record) == root }
    }
}

// Just one of a and b has been folded into the part.
pub spec fn crosses(links: [Link], part: RecordId, a: RecordId, b: RecordId) -> Bool {
  (head(links, a) == part) != (head(links, b) == part)
}

// A tree grows by a link from a new record.
pub proof fn one_more_link(answers: Answers, links: [Link], link: Link) {
  require is_tree(answers, links),
    link.reply is :same,
    is_evidence(answers, link),
    link.from != link.to
  require every other in links { link.from != other.from and link.from != other.to }

  claim is_tree(answers, links + [link])
  claim every record: RecordId {
    head(links + [link], record) == head(links, if record == link.from { link.to } else { record })
  }
}

proof fn folds_in_two_stages(links: [Link], at: Int, record: RecordId) {
  require 0 <= at <= links.size
  claim head(links, record) == head(links[..at], head(links[at..], record))
  decreases links.size

  if at < links.size {
    last = links[links.size - 1]
    folds_in_two_stages(
      links[..links.size - 1],
      at,
      if record == last.from { last.to } else { record },
    )
  }
}

// One more link moves one part into another, and leaves the others alone.
pub proof fn folds_one_part(links: [Link], at: Int) {
  require 0 <= at < links.size
  claim every record: RecordId {
    head(links[at..], record)
      == if head(links[at + 1..], record) == links[at].from {
        links[at].to
      } else {
        head(links[at + 1..], record)
      }
  }
}

proof fn joined_to_head(answers: Answers, links: [Link], record: RecordId) {
  require every link in links { was_said(answers, link.from, :same, link.to) }
  claim are_joined(answers, record, head(links, record))
  decreases links.size

  joining.joined_to_itself(answers, record)
  if links.last() is some(last) {
    joined_to_head(
      answers,
      links[..links.size - 1],
      if record == last.from { last.to } else { record },
    )
    if record == last.from {
      joining.joined_through(answers, record, record, last.to, head(links, record))
    }
  }
}

// Records that some links fold together don't need any other answer to be joined.
proof fn joined_without(answers: Answers, links: [Link], id: AnswerId, a: RecordId, b: RecordId) {
  spec rest = without(answers, id)

  require every link in links {
    link.reply is :same and is_evidence(answers, link) and link.answer != id
  }

  require head(links, a) == head(links, b)

  claim are_joined(rest, a, b)

  // Each is joined to the head that they share.
  joined_to_head(rest, links, a)
  joined_to_head(rest, links, b)
  joining.joined_to_one(rest, a, b, head(links, a))
}

// A "same" answer that isn't in its group's tree never stands alone.
pub proof fn others_are_backed(
  answers: Answers,
  groups: Groups,
  links: [Link],
  root: RecordId,
  answer: Answer,
) {
  require spans(answers, groups, links, root)
  require groups.are_together(root, answer.first), groups.are_together(root, answer.second)
  require every link in links { link.answer != answer.id }
  claim not stands_alone(answers, answer)

  joined_without(answers, links, answer.id, answer.first, answer.second)
}

// Without a link's answer, the part that it folds is still joined to one end, and the rest of the
// group to the other.
proof fn stays_on_its_side(
  answers: Answers,
  groups: Groups,
  links: [Link],
  root: RecordId,
  at: Int,
  record: RecordId,
) {
  require spans(answers, groups, links, root), 0 <= at < links.size

  claim if head(links[at + 1..], record) == links[at].from {
    are_joined(without(answers, links[at].answer), record, links[at].from)
  } else if groups.are_together(root, record) {
    are_joined(without(answers, links[at].answer), record, links[at].to)
  } else {
    true
  }

  (earlier, link, later) = (links[..at], links[at], links[at + 1..])
  reached = head(later, record)
  ends_are_apart(answers, links, at)
  if reached == link.from {
    joined_without(answers, later, link.answer, record, link.from)
  } else if groups.are_together(root, record) {
    // The later links join it to where it has reached, and the earlier ones join that to link.to.
    folds_one_part(links, at)
    folds_in_two_stages(links, at, record)
    folds_in_two_stages(links, at, link.to)
    joined_without(answers, earlier, link.answer, link.to, reached)
    rest = without(answers, link.answer)
    joined_to_head(rest, later, record)
    joining.joined_to_one(rest, record, link.to, reached)
  }
}

// Until a link is used, each of its ends heads a part.
pub proof fn ends_are_apart(answers: Answers, links: [Link], at: Int) {
  require is_tree(answers, links), 0 <= at < links.size
  claim head(links[at + 1..], links[at].from) == links[at].from
  claim head(links[at + 1..], links[at].to) == links[at].to
}

// A link's answer stands alone exactly when no other crosses the edge of the part that it folds.
// That part and the rest of the group are then its sides.
pub proof fn part_is_a_side(
  answers: Answers,
  groups: Groups,
  links: [Link],
  root: RecordId,
  at: Int,
  answer: Answer,
) {
  spec rest = without(answers, answer.id)

  require follows_answers(groups, answers), keeps_apart(groups, answers)
  require spans(answers, groups, links, root), 0 <= at < links.size
  require answer.id == links[at].answer, answers.get(answer.id) == answer

  claim crosses(links[at + 1..], links[at].from, answer.first, answer.second)
  claim stands_alone(answers, answer) == every _, other in rest {
    if other.reply is :same {
      not crosses(links[at + 1..], links[at].from, other.first, other.second)
    }
  }

  claim if stands_alone(answers, answer) {
    every a: RecordId, b: RecordId {
      is_between(rest, answer, a, b)
        == (groups.are_together(a, b) and crosses(links[at + 1..], links[at].from, a, b))
    }
  }

  (link, later) = (links[at], links[at + 1..])
  ends_are_apart(answers, links, at)
  prove every record: RecordId {
    if head(later, record) == link.from { are_joined(rest, record, link.from) }
  } by {
    stays_on_its_side(answers, groups, links, root, at, record)
  }

  prove every record: RecordId {
    if head(later, record) != link.from and groups.are_together(root, record) {
      are_joined(rest, record, link.to)
    }
  } by {
    stays_on_its_side(answers, groups, links, root, at, record)
  }

  two_sides(answers, groups, answer, link.from, link.to, record => head(later, record) == link.from)
}

// The same, for any set of records that has these properties.
proof fn two_sides(
  answers: Answers,
  groups: Groups,
  answer: Answer,
  inner: RecordId,
  outer: RecordId,
  is_inside: fn(RecordId) -> Bool,
) {
  spec rest = without(answers, answer.id)

  require follows_answers(groups, answers), keeps_apart(groups, answers)
  require answer.reply is :same,
    meaning.is_about(answer, inner, outer),
    groups.are_together(inner, outer)
  require is_inside(inner), not is_inside(outer)
  require every record: RecordId {
    if is_inside(record) { are_joined(rest, record, inner) }
  }

  require every record: RecordId {
    if not is_inside(record) and groups.are_together(inner, record) {
      are_joined(rest, record, outer)
    }
  }

  claim stands_alone(answers, answer) == every _, other in rest {
    if other.reply is :same { is_inside(other.first) == is_inside(other.second) }
  }

  claim if stands_alone(answers, answer) {
    every a: RecordId, b: RecordId {
      is_between(rest, answer, a, b) == (groups.are_together(a, b) and is_inside(a) != is_inside(b))
    }
  }

  prove follows_answers(groups, rest)
  prove every a: RecordId, b: RecordId {
    if are_joined(rest, a, b) { groups.are_together(a, b) and are_joined(rest, b, a) }
  } by {
    joining.joined_are_together(groups, rest, a, b)
    joining.joined_both_ways(rest, a, b)
  }

  prove stands_alone(answers, answer) == not are_joined(rest, inner, outer)
  if every _, other in rest {
    if other.reply is :same { is_inside(other.first) == is_inside(other.second) }
  } {
    prove every a: RecordId, b: RecordId {
      if are_joined(rest, a, b) { is_inside(a) == is_inside(b) }
    } by {
      joining.joined_stay_inside(rest, is_inside, a, b)
    }
  } else {
    prove every _, other in rest {
      if other.reply is :same and is_inside(other.first) != is_inside(other.second) {
        are_joined(rest, inner, outer)
      }
    } by {
      if is_inside(other.first) {
        joining.joined_through(rest, inner, other.first, other.second, outer)
      } else {
        joining.joined_through(rest, inner, other.second, other.first, outer)
      }
    }
  }
}
