// Finds the answers that an inference rests on.

import ./answers { Link, RecordId }
import ./book { Book }
import ./groups { Groups }

// Returns a shortest chain from start to goal, which the answers have to settle. Ties go by the
// answers' ids, so the chain doesn't depend on their order, or on any that were withdrawn.
pub fn shortest(book: Book, groups: Groups, start: RecordId, goal: RecordId) -> List<Link> {
  ways = ways_to_goal(book, groups, start, goal)
  var chain = List<Link>(), at = start
  while at != goal {
    link = ways.get(at) else panic("a chain joins any two records that are settled")
    chain.push(link)
    at = link.to
  }

  chain
}

// Searches breadth first from the goal, until it meets the start. Returns the link that takes each
// record that it met one step nearer to the goal.
fn ways_to_goal(
  book: Book,
  groups: Groups,
  start: RecordId,
  goal: RecordId,
) -> Map<RecordId, Link> {
  var ways = Map<RecordId, Link>(), frontier = Deque<RecordId>()
  frontier.push_back(goal)
  while frontier.pop_front() is some(at) and at != start {
    for answer in book.about_one(at).sorted_by(answer => answer.id) {
      link = answer.link_to(at)
      if link.from != goal and not ways.has(link.from) and can_follow(link, groups, start, goal) {
        ways[link.from] = link
        frontier.push_back(link.from)
      }
    }
  }

  ways
}

// Two differences in a row would prove nothing, so a chain may only cross from the start's group to
// the goal's.
fn can_follow(link: Link, groups: Groups, start: RecordId, goal: RecordId) -> Bool {
  match link.reply {
    :same => true
    :different => groups.are_together(link.from, start) and groups.are_together(link.to, goal)
    :unsure => false
  }
}
