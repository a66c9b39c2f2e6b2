// Finds the answers that an inference rests on.

import ./answers { Link, RecordId }
import ./book { Book }
import ./groups { Groups }
import ./joining { follows_answers, is_supported, keeps_apart }
import ./meaning { explains, is_chain, is_evidence }

// Returns a shortest chain from start to goal, which the answers have to settle. Ties go by the
// answers' ids, so the chain doesn't depend on their order, or on any that were withdrawn.
pub fn shortest(book: Book, groups: Groups, start: RecordId, goal: RecordId) -> List<Link> {
  proved require follows_answers(groups, book.answers), is_supported(groups, book.answers)
  proved require keeps_apart(groups, book.answers)

  claim explains(book.answers, result, start, goal)

  ways = ways_to_goal(book, groups, start, goal)
  var chain = List<Link>(), at = start
  while at != goal {
    invariant is_chain(book.answers, chain, start, at)
    invariant groups.are_together(at, start) or groups.are_together(at, goal)
    invariant chain.count(link => link.reply is :different)
      == if groups.are_together(start, at) { 0 } else { 1 }

    link = ways.get(at) else panic("a chain joins any two records that are settled")
    chain.push(link)
    at = link.to
  }

  proof joining.groups_are_exact(groups, book.answers)
  chain
}

// Searches breadth first from the goal, until it meets the start. Returns the link that takes each
// record that it met one step nearer to the goal.
fn ways_to_goal(
  book: Book,
  groups: Groups,
  start: RecordId,
  goal: RecordId,
) -> Map<RecordId, Link> {
  claim every from, link in result {
    link.from == from and is_evidence(book.answers, link) and can_follow(link, groups, start, goal)
  }

  var ways = Map<RecordId, Link>(), frontier = Deque<RecordId>()
  frontier.push_back(goal)
  while frontier.pop_front() is some(at) and at != start {
    for answer in book.about_one(at).sorted_by(answer => answer.id) {
      link = answer.link_to(at)
      if link.from != goal and not ways.has(link.from) and can_follow(link, groups, start, goal) {
        ways[link.from] = link
        frontier.push_back(link.from)
      }
    }
  }

  ways
}

// Two differences in a row would prove nothing, so a chain may only cross from the start's group to
// the goal's.
fn can_follow(link: Link, groups: Groups, start: RecordId, goal: RecordId) -> Bool {
  match link.reply {
    :same => true
    :different => groups.are_together(link.from, start) and groups.are_together(link.to, goal)
    :unsure => false
  }
}
