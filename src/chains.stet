// Finds the answers that an inference rests on.

import ./answers { Link, RecordId }
import ./book { Book }
import ./groups { Groups }
import ./joining { follows_answers, is_supported, keeps_apart }
import ./meaning {
  are_answers_in_order, are_apart, are_joined, is_best_chain, is_chain, with_digit,
}
import ./searching { Met, Search, Weight, is_tried, wait_in_order, weight_at }

// The link that takes each record that a search met one step nearer to the goal.
type Ways { links: Map<RecordId, Link>, met: ProofOnly<Met> }

// Returns a shortest chain from start to goal, which the answers have to settle. Ties go by the
// answers' ids, so the chain doesn't depend on their order, or on any that were withdrawn.
pub fn shortest(book: Book, groups: Groups, start: RecordId, goal: RecordId) -> List<Link> {
  spec search = Search { answers: book.answers, groups, start, goal }

  proved require follows_answers(groups, book.answers), is_supported(groups, book.answers)
  proved require keeps_apart(groups, book.answers)
  proved require are_joined(book.answers, start, goal) or are_apart(book.answers, start, goal)

  claim never panics
  claim terminates
  claim is_best_chain(book.answers, result, start, goal)

  ways = ways_to_goal(book, groups, start, goal)
  proof searching.start_is_met(search, ways.met)
  var chain = List<Link>(), at = start
  while at != goal {
    invariant ways.met.has(at)
    invariant every link in chain { ways.links.get(link.from) == link }
    invariant is_chain(book.answers, chain, start, at)
    invariant groups.are_together(at, start) or groups.are_together(at, goal)
    invariant chain.count(link => link.reply is :different)
      == if groups.are_together(start, at) { 0 } else { 1 }
    decreases weight_at(ways.met, at)

    link = ways.links[at]
    chain.push(link)
    at = link.to
  }

  proof joining.groups_are_exact(groups, book.answers)
  proof searching.followed_chain_weighs(search, ways.links, ways.met, chain, start)
  proof searching.found_is_lightest(search, ways.met, chain)
  proof searching.lightest_is_shortest(book.answers, chain, start, goal)
  chain
}

// Searches breadth first from the goal, until it meets the start.
fn ways_to_goal(book: Book, groups: Groups, start: RecordId, goal: RecordId) -> Ways {
  spec search = Search { answers: book.answers, groups, start, goal }

  claim search.leads_to_goal(result.links, result.met)
  claim search.is_finished(result.met)

  var links = Map<RecordId, Link>(), frontier = Deque<RecordId>()
  spec var met = Met().with_entry(goal, Weight { value: 0 })
  frontier.push_back(goal)
  while frontier.pop_front() is some(at) and at != start {
    invariant search.leads_to_goal(links, met)
    invariant search.has_tried_all_but(met, frontier.items())
    invariant wait_in_order(met, frontier.items())

    // Any chain through a waiting record will outweigh all that have been found.
    invariant every record: RecordId {
      every next in frontier.items() { weight_at(met, record) <= weight_at(met, next) * (1 << 64) }
    }

    // Each pass meets a new record, or leaves fewer waiting.
    decreases (Size.max_items() - links.size, frontier.size)

    spec here = weight_at(met, at)
    spec (size_before, waiting_before) = (links.size, frontier.size)
    answers = book.about_one(at).sorted_by(answer => answer.id)
    prove are_answers_in_order(answers)
    for index, answer in answers {
      invariant search.leads_to_goal(links, met)
      invariant met.has(at) and weight_at(met, at) == here
      invariant search.has_tried_all_but(met, [at] + frontier.items())
      invariant wait_in_order(met, frontier.items())
      invariant every next in frontier.items() { here < weight_at(met, next) }

      // The ids rise, so each chain that's found through this record is the heaviest so far.
      invariant every record: RecordId { weight_at(met, record) <= (here + 1) * (1 << 64) }
      invariant every record: RecordId {
        every later in index..answers.size {
          weight_at(met, record) < with_digit(here, answers[later].id)
        }
      }

      invariant every done in answers[..index] {
        if search.allows(done.link_to(at)) { is_tried(met, done.link_to(at)) }
      }

      invariant links.size - size_before == frontier.size - waiting_before >= 0

      link = answer.link_to(at)
      if link.from != goal and not links.has(link.from) and can_follow(link, groups, start, goal) {
        links[link.from] = link
        frontier.push_back(link.from)
        spec met = met.with_entry(link.from, Weight { value: with_digit(here, link.answer) })
      }
    }
  }

  Ways { links, met: proof_only(met) }
}

// Two differences in a row would prove nothing, so a chain may only cross from the start's group to
// the goal's.
pub fn can_follow(link: Link, groups: Groups, start: RecordId, goal: RecordId) -> Bool {
  match link.reply {
    :same => true
    :different => groups.are_together(link.from, start) and groups.are_together(link.to, goal)
    :unsure => false
  }
}
