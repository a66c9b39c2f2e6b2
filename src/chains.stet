// Finds the answers that an inference rests on.
//
// The search spreads from both ends, one link at a time, until its halves meet. The half that's
// less work goes next, or else the one from the lower id. So it meets the same records whichever
// end is the start.

import ./answers { Link, RecordId }
import ./book { Book }
import ./groups { Groups }
import ./joining { follows_answers, is_supported, keeps_apart }
import ./meaning { are_answers_in_order, are_apart, are_joined, is_best_chain, weight, with_digit }
import ./searching {
  Depth, Met, Reach, Search, Weight, depth_at, is_met_before, is_passed, is_tried, weight_at,
}

// The goal's half has the link that takes each record that it met one step nearer to the goal. Its
// rim is the records that it met last, in the order that their chains are preferred.
type GoalHalf { links: Map<RecordId, Link>, rim: List<RecordId>, met: ProofOnly<Met> }

// The start's half has the last link of the best chain from the start to each record that it met.
type StartHalf { links: Map<RecordId, Link>, rim: List<RecordId>, reach: ProofOnly<Reach> }

// Returns a shortest chain from start to goal, which the answers have to settle. Ties go by the
// answers' ids, so the chain doesn't depend on their order, or on any that were withdrawn.
pub fn shortest(book: Book, groups: Groups, start: RecordId, goal: RecordId) -> List<Link> {
  spec search = Search { answers: book.answers, groups, start, goal }

  proved require follows_answers(groups, book.answers), is_supported(groups, book.answers)
  proved require keeps_apart(groups, book.answers)
  proved require are_joined(book.answers, start, goal) or are_apart(book.answers, start, goal)

  claim never panics
  claim terminates
  claim is_best_chain(book.answers, result, start, goal)

  spec reach = Reach {
    depths: SpecMap<RecordId, Depth>().with_entry(start, Depth { value: 0 }),
    radius: 0,
  }

  var near = StartHalf { links: Map(), rim: [start], reach: proof_only(reach) }
  var far = GoalHalf {
    links: Map(),
    rim: [goal],
    met: proof_only(Met().with_entry(goal, Weight { value: 0 })),
  }

  // How many more answers the start's half will have read than the goal's, once each has spread.
  var lead = count_answers(book, near.rim) - count_answers(book, far.rim)
  var have_met = start == goal
  while not have_met {
    invariant search.has_spread_from_start(near.links, near.reach, near.rim)
    invariant search.has_spread_from_goal(far.links, far.met, far.rim)
    invariant have_met == any record in far.rim { near.reach.depths.has(record) }
    invariant every record: RecordId {
      if near.reach.depths.has(record) and far.met.has(record) { far.rim.has(record) }
    }

    // Only the half that's behind spreads, so the lead is never more than one rim's answers.
    invariant -(1 << 110) <= lead <= 1 << 110
    decreases 2 * Size.max_items() - near.links.size - far.links.size

    if lead < 0 or (lead == 0 and start < goal) {
      near.spread(book, groups, start, goal)
      lead += count_answers(book, near.rim)
      have_met = near.rim.any(record => record == goal or far.links.has(record))

      // If it had gone past the other rim, they'd have met a step ago.
      prove every record in near.rim {
        if record == goal or far.links.has(record) {
          far.rim.has(record) and near.reach.depths.has(record)
        }
      }
    } else {
      far.spread(book, groups, start, goal)
      lead -= count_answers(book, far.rim)
      have_met = far.rim.any(record => record == start or near.links.has(record))
    }

    // Neither half runs out of records before they meet.
    proof searching.halves_go_on(
      search, near.links, near.reach, near.rim, far.links, far.met, far.rim,
    )
  }

  at = far.rim.find_where(record => record == start or near.links.has(record))
    else panic("the halves have met")
  proof searching.middle_is_best(search, far.links, far.met, far.rim, near.reach, at)
  chain_through(far.rim[at], near, far, start, goal, proof_only(search))
}

fn count_answers(book: Book, records: [RecordId]) -> i128 {
  claim 0 <= result <= 1 << 110

  records.sum(record => i128(book.count_about(record)))
}

// Follows each half's links from a record that both have met.
fn chain_through(
  middle: RecordId,
  near: StartHalf,
  far: GoalHalf,
  start: RecordId,
  goal: RecordId,
  search: ProofOnly<Search>,
) -> List<Link> {
  proved require search.start == start, search.goal == goal
  proved require follows_answers(search.groups, search.answers),
    is_supported(search.groups, search.answers)
  proved require keeps_apart(search.groups, search.answers)
  proved require search.has_spread_from_start(near.links, near.reach, near.rim)
  proved require search.leads_to_goal(far.links, far.met)
  proved require near.reach.depths.has(middle), far.met.has(middle)
  proved require search.is_best_way_on(near.reach, middle, weight_at(far.met, middle))

  claim is_best_chain(search.answers, result, start, goal)

  // Each record was met after the one that it links to, so one pass is enough. That's quicker than
  // looking each up.
  var chain = Deque<Link>(), at = middle
  for index in reverse 0..far.links.size {
    invariant is_met_before(far.links, goal, at, index)
    invariant far.met.has(at) and search.is_route(chain.items(), middle, at)
    invariant every link in chain.items() { far.links.get(link.from) == link }

    link = far.links.value_at(index)
    if link.from != at { continue }
    chain.push_back(link)
    at = link.to
  }

  proof searching.followed_chain_weighs(search, far.links, far.met, chain.items(), middle)
  at = middle
  for index in reverse 0..near.links.size {
    invariant is_met_before(near.links, start, at, index)
    invariant near.reach.depths.has(at) and search.is_route(chain.items(), at, goal)
    invariant search.is_best_way_on(near.reach, at, weight(chain.items()))

    link = near.links.value_at(index)
    if link.to != at { continue }
    spec before = chain.items()
    proof searching.step_back_is_best(search, near.links, near.reach, near.rim, at, weight(before))
    chain.push_front(link)
    prove chain.items()[1..] == before
    at = link.from
  }

  proof searching.best_route_is_best_chain(search, near.reach, chain.items())
  chain.into_list()
}

// Meets the records that are one link further from the goal.
fn GoalHalf.spread(edit self, book: Book, groups: Groups, start: RecordId, goal: RecordId) {
  spec search = Search { answers: book.answers, groups, start, goal }

  proved require search.has_spread_from_goal(@links, @met, @rim)

  claim search.has_spread_from_goal(@links, @met, @rim)
  claim every record: RecordId {
    @met.has(record) == ((old @met).has(record) or @rim.has(record))
  }

  claim @links.size == old @links.size + @rim.size

  rim = replace(edit @rim, [])
  for done, at in rim {
    invariant search.has_spread_from_goal(@links, @met, rim[done..] + @rim)
    invariant every record: RecordId {
      @met.has(record) == ((old @met).has(record) or @rim.has(record))
    }

    invariant @links.size == old @links.size + @rim.size

    spec here = weight_at(@met, at)
    answers = book.about_one_in_order(at)
    for index, answer in answers {
      invariant search.leads_to_goal(@links, @met)
      invariant @met.has(at) and weight_at(@met, at) == here
      invariant search.has_tried_all_but(@met, rim[done..] + @rim)
      invariant searching.wait_in_order(@met, rim[done + 1..] + @rim)
      invariant every next in rim[done + 1..] + @rim { here < weight_at(@met, next) }

      // The ids rise, so each chain that's found through this record is the heaviest so far.
      invariant every record: RecordId { weight_at(@met, record) <= (here + 1) * (1 << 64) }
      invariant every record: RecordId {
        every later in index..answers.size {
          weight_at(@met, record) < with_digit(here, answers[later].id)
        }
      }

      invariant every tried in answers[..index] {
        if search.allows(tried.link_to(at)) { is_tried(@met, tried.link_to(at)) }
      }

      invariant every record: RecordId {
        @met.has(record) == ((old @met).has(record) or @rim.has(record))
      }

      invariant @links.size == old @links.size + @rim.size

      link = answer.link_to(at)
      if link.from != goal and not @links.has(link.from) and can_follow(link, groups, start, goal) {
        @links[link.from] = link
        @rim.push(link.from)
        @met =
          proof_only(@met.with_entry(link.from, Weight { value: with_digit(here, link.answer) }))
      }
    }
  }
}

// Meets the records that are one link further from the start, each by the lowest id that it can.
fn StartHalf.spread(edit self, book: Book, groups: Groups, start: RecordId, goal: RecordId) {
  spec search = Search { answers: book.answers, groups, start, goal }

  proved require search.has_spread_from_start(@links, @reach, @rim)

  claim search.has_spread_from_start(@links, @reach, @rim)
  claim every record: RecordId {
    @reach.depths.has(record) == ((old @reach).depths.has(record) or @rim.has(record))
  }

  claim every record in @rim { (old @reach).depths.has(@links[record].from) }
  claim @links.size == old @links.size + @rim.size

  (rim, size_before) = (replace(edit @rim, []), @links.size)
  spec before = @reach
  @reach = proof_only(Reach { ..before, radius: before.radius + 1 })
  for done, at in rim {
    invariant search.is_spreading(old @links, before, rim[done..], @links, @reach, @rim)

    answers = book.about_one(at)
    for index, answer in answers {
      invariant search.is_spreading(old @links, before, rim[done..], @links, @reach, @rim)
      invariant every tried in answers[..index] {
        if search.allows(tried.link_from(at)) { is_passed(@links, @reach, tried.link_from(at)) }
      }

      link = answer.link_from(at)
      if link.to == start or not can_follow(link, groups, start, goal) { continue }

      // Links are kept in the order that their records were met, so the new rim's come last.
      if @links.position(link.to) is some(kept) {
        if kept >= size_before and link.answer < @links.value_at(kept).answer {
          @links[link.to] = link
        }
      } else {
        @links[link.to] = link
        @rim.push(link.to)
        @reach = proof_only(@reach.with_record(link.to))
      }
    }
  }
}

// Two differences in a row would prove nothing, so a chain may only cross from the start's group to
// the goal's.
pub fn can_follow(link: Link, groups: Groups, start: RecordId, goal: RecordId) -> Bool {
  match link.reply {
    :same => true
    :different => groups.are_together(link.from, start) and groups.are_together(link.to, goal)
    :unsure => false
  }
}
