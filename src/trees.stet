// Finds just enough "same" answers to hold a group together.

import ./answers { Link, RecordId }
import ./folding { head, is_tree, spans }
import ./joining
import ./knowledge { Knowledge }
import ./meaning { is_evidence }

// Returns a link from each other member of the root's group. Each leads to the root, or to the
// record that an earlier link comes from.
pub fn spanning(knowledge: Knowledge, root: RecordId) -> List<Link> {
  spec answers = knowledge.book.answers
  spec groups = knowledge.groups

  claim spans(answers, groups, result, root)

  var links = List<Link>(), met = Set.of([root]), waiting: List<RecordId> = [root]
  while waiting.pop() is some(at) {
    invariant is_growing(knowledge, root, links, met)
    invariant every record in waiting { met.has(record) }
    invariant has_followed_all_but(knowledge, met, waiting)

    // Each pass meets a new record, or leaves fewer waiting.
    decreases (Size.max_items() - met.size, waiting.size)

    spec (met_before, waiting_before) = (met.size, waiting.size)
    about = knowledge.book.about_one(at)
    for index, answer in about {
      invariant is_growing(knowledge, root, links, met) and met.has(at)
      invariant every record in waiting { met.has(record) }
      invariant has_followed_all_but(knowledge, met, [at] + waiting)
      invariant every done in about[..index] {
        if done.reply is :same { met.has(done.first) and met.has(done.second) }
      }

      invariant met.size - met_before == waiting.size - waiting_before >= 0

      link = answer.link_to(at)
      if link.reply is :same and not met.has(link.from) {
        prove is_evidence(answers, link) and groups.are_together(link.from, at)
        proof folding.one_more_link(answers, links, link)
        met.add(link.from)
        links.push(link)
        waiting.push(link.from)
      }
    }
  }

  prove every record: RecordId {
    if groups.are_together(root, record) { met.has(record) }
  } by {
    joining.joined_stay_inside(answers, each => met.has(each), root, record)
  }

  links
}

// The links are a tree of the records that have been met, which are all in the root's group.
spec fn is_growing(
  knowledge: Knowledge,
  root: RecordId,
  links: [Link],
  met: Set<RecordId>,
) -> Bool {
  is_tree(knowledge.book.answers, links)
    and met.has(root)
    and (every link in links { met.has(link.from) and met.has(link.to) })
    and every record: RecordId {
      if met.has(record) {
        knowledge.groups.are_together(root, record) and head(links, record) == root
      }
    }
}

// A "same" answer only leads on to a record that hasn't been met from one that's still waiting.
spec fn has_followed_all_but(
  knowledge: Knowledge,
  met: Set<RecordId>,
  waiting: [RecordId],
) -> Bool {
  every _, answer in knowledge.book.answers {
    if answer.reply is :same and met.has(answer.first) != met.has(answer.second) {
      waiting.has(answer.first) or waiting.has(answer.second)
    }
  }
}
