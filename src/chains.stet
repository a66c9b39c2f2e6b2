// Finds the answers that an inference rests on.
//
// The search spreads from both ends, one link at a time, until its halves meet. The half that's
// less work goes next, or else the one from the lower id. So it meets the same records whichever
// end is the start. Each half keeps a link for every record that it has met but its own end, and a
// rim of the records that it met last, whose links it has yet to try.
//
// The halves spread differently because a tie between equally short chains goes by their ids from
// the last link back, which is the order in which the goal's half finds them. It takes its rim in
// order, and each record's answers by id, so the first link that it finds to a record is the best.
// The start's half finds a chain's most important link last. So the order of its rim doesn't
// matter, and it has to compare all the links that reach a new record, and keep the lowest id.

import ./answers { Link, RecordId }
import ./book { Book }
import ./groups { Groups }
import ./joining { fits_answers }
import ./meaning { are_apart, are_joined, is_best_chain, weight, with_digit }
import ./searching {
  Depth, GoalWeights, Search, StartReach, Weight, is_met_before, is_tried_from_goal,
  is_tried_from_start, weight_at,
}

// The goal's half has the link that takes each record that it met one step nearer to the goal. Its
// rim is in the order that its records' chains are preferred.
pub data GoalHalf {
  links: Map<RecordId, Link>,
  rim: List<RecordId>,
  weights: ProofOnly<GoalWeights>,
}

// The start's half has the last link of the best chain from the start to each record that it met.
pub data StartHalf { links: Map<RecordId, Link>, rim: List<RecordId>, reach: ProofOnly<StartReach> }

// Returns a shortest chain from start to goal, which the answers have to settle. Ties go by the
// answers' ids, so the chain doesn't depend on their order, or on any that were withdrawn.
pub fn shortest(book: Book, groups: Groups, start: RecordId, goal: RecordId) -> List<Link> {
  spec search = Search { answers: book.answers, groups, start, goal }

  proved require fits_answers(groups, book.answers)
  proved require are_joined(book.answers, start, goal) or are_apart(book.answers, start, goal)

  claim never panics
  claim terminates
  claim is_best_chain(book.answers, result, start, goal)

  spec reach = StartReach {
    depths: SpecMap<RecordId, Depth>().with_entry(start, Depth { value: 0 }),
    radius: 0,
  }

  var start_half = StartHalf { links: Map(), rim: [start], reach: proof_only(reach) }
  var goal_half = GoalHalf {
    links: Map(),
    rim: [goal],
    weights: proof_only(GoalWeights().with_entry(goal, Weight { value: 0 })),
  }

  // How many more answers the start's half will have read than the goal's, once each has spread.
  var lead = count_answers(book, start_half.rim) - count_answers(book, goal_half.rim)
  var have_met = start == goal
  while not have_met {
    invariant search.has_spread_from_start(start_half.links, start_half.reach, start_half.rim)
    invariant search.has_spread_from_goal(goal_half.links, goal_half.weights, goal_half.rim)
    invariant have_met == any record in goal_half.rim { start_half.reach.depths.has(record) }
    invariant every record: RecordId {
      if start_half.reach.depths.has(record) and goal_half.weights.has(record) {
        goal_half.rim.has(record)
      }
    }

    // Only the half that's behind spreads, so the lead is never more than one rim's answers.
    invariant -max_answer_count <= lead <= max_answer_count
    decreases 2 * Size.max_items() - start_half.links.size - goal_half.links.size

    if lead < 0 or (lead == 0 and start < goal) {
      start_half.spread(book, groups, start, goal)
      lead += count_answers(book, start_half.rim)
      have_met = start_half.rim.any(record => record == goal or goal_half.links.has(record))

      // If it had gone past the other rim, they'd have met a step ago.
      prove every record in start_half.rim {
        if record == goal or goal_half.links.has(record) {
          goal_half.rim.has(record) and start_half.reach.depths.has(record)
        }
      }
    } else {
      goal_half.spread(book, groups, start, goal)
      lead -= count_answers(book, goal_half.rim)
      have_met = goal_half.rim.any(record => record == start or start_half.links.has(record))
    }

    // Neither half runs out of records before they meet.
    proof searching.halves_go_on(search, start_half, goal_half)
  }

  at = goal_half.rim.find_where(record => record == start or start_half.links.has(record))
    else panic("the halves have met")
  proof searching.middle_is_best(search, goal_half, start_half.reach, at)
  chain_through(goal_half.rim[at], start_half, goal_half, start, goal, proof_only(search))
}

// The most that `count_answers` can return, since it adds a Size for each item of a list. It's no
// limit on a survey, and only serves to prove that the search's lead fits in an i128.
const max_answer_count = i128(Size.max_items()) * i128(Size.largest())

fn count_answers(book: Book, records: [RecordId]) -> i128 {
  claim 0 <= result <= max_answer_count

  records.sum(record => i128(book.count_about(record)))
}

// Follows each half's links from a record that both have met.
fn chain_through(
  middle: RecordId,
  start_half: StartHalf,
  goal_half: GoalHalf,
  start: RecordId,
  goal: RecordId,
  search: ProofOnly<Search>,
) -> List<Link> {
  proved require search.start == start, search.goal == goal
  proved require fits_answers(search.groups, search.answers)
  proved require search.has_spread_from_start(start_half.links, start_half.reach, start_half.rim)
  proved require search.leads_to_goal(goal_half.links, goal_half.weights)
  proved require start_half.reach.depths.has(middle), goal_half.weights.has(middle)
  proved require search.is_best_route_on(
    start_half.reach,
    middle,
    weight_at(goal_half.weights, middle),
  )

  claim is_best_chain(search.answers, result, start, goal)

  // Each record was met after the one that it links to, so one pass is enough. That's quicker than
  // looking each up.
  var chain = Deque<Link>(), at = middle
  for index in reverse 0..goal_half.links.size {
    invariant is_met_before(goal_half.links, goal, at, index)
    invariant goal_half.weights.has(at) and search.is_route(chain.items(), middle, at)
    invariant every link in chain.items() { goal_half.links.get(link.from) == link }

    link = goal_half.links.value_at(index)
    if link.from != at { continue }
    chain.push_back(link)
    at = link.to
  }

  proof searching.followed_chain_weighs(search, goal_half, chain.items(), middle)
  at = middle
  for index in reverse 0..start_half.links.size {
    invariant is_met_before(start_half.links, start, at, index)
    invariant start_half.reach.depths.has(at) and search.is_route(chain.items(), at, goal)
    invariant search.is_best_route_on(start_half.reach, at, weight(chain.items()))

    link = start_half.links.value_at(index)
    if link.to != at { continue }
    spec before = chain.items()
    proof searching.step_back_is_best(search, start_half, at, weight(before))
    chain.push_front(link)
    prove chain.items()[1..] == before
    at = link.from
  }

  proof searching.best_route_is_best_chain(search, start_half.reach, chain.items())
  chain.into_list()
}

// Meets the records that are one link further from the goal.
fn GoalHalf.spread(edit self, book: Book, groups: Groups, start: RecordId, goal: RecordId) {
  spec search = Search { answers: book.answers, groups, start, goal }

  proved require search.has_spread_from_goal(@links, @weights, @rim)

  claim search.has_spread_from_goal(@links, @weights, @rim)
  claim every record: RecordId {
    @weights.has(record) == ((old @weights).has(record) or @rim.has(record))
  }

  claim @links.size == old @links.size + @rim.size

  old_rim = replace(edit @rim, [])
  for done, at in old_rim {
    invariant search.has_spread_from_goal(@links, @weights, old_rim[done..] + @rim)
    invariant every record: RecordId {
      @weights.has(record) == ((old @weights).has(record) or @rim.has(record))
    }

    invariant @links.size == old @links.size + @rim.size

    spec here = weight_at(@weights, at)
    answers = book.about_one_in_order(at)
    for index, answer in answers {
      invariant search.leads_to_goal(@links, @weights)
      invariant @weights.has(at) and weight_at(@weights, at) == here
      invariant search.has_tried_from_goal(@weights, old_rim[done..] + @rim)
      invariant searching.is_goal_rim_in_order(@weights, old_rim[done + 1..] + @rim)
      invariant every next in old_rim[done + 1..] + @rim { here < weight_at(@weights, next) }

      // The ids rise, so each chain that's found through this record is the heaviest so far.
      invariant every record: RecordId { weight_at(@weights, record) <= (here + 1) * (1 << 64) }
      invariant every record: RecordId {
        every later in index..answers.size {
          weight_at(@weights, record) < with_digit(here, answers[later].id)
        }
      }

      invariant every tried in answers[..index] {
        if search.allows(tried.link_to(at)) { is_tried_from_goal(@weights, tried.link_to(at)) }
      }

      invariant every record: RecordId {
        @weights.has(record) == ((old @weights).has(record) or @rim.has(record))
      }

      invariant @links.size == old @links.size + @rim.size

      link = answer.link_to(at)
      if link.from != goal and not @links.has(link.from) and can_follow(link, groups, start, goal) {
        @links[link.from] = link
        @rim.push(link.from)
        @weights = proof_only(
          @weights.with_entry(link.from, Weight { value: with_digit(here, link.answer) })
        )
      }
    }
  }
}

// Meets the records that are one link further from the start, each by the lowest id that it can.
fn StartHalf.spread(edit self, book: Book, groups: Groups, start: RecordId, goal: RecordId) {
  spec search = Search { answers: book.answers, groups, start, goal }

  proved require search.has_spread_from_start(@links, @reach, @rim)

  claim search.has_spread_from_start(@links, @reach, @rim)
  claim every record: RecordId {
    @reach.depths.has(record) == ((old @reach).depths.has(record) or @rim.has(record))
  }

  claim every record in @rim { (old @reach).depths.has(@links[record].from) }
  claim @links.size == old @links.size + @rim.size

  (old_rim, size_before) = (replace(edit @rim, []), @links.size)
  @reach = proof_only(StartReach { ..@reach, radius: @reach.radius + 1 })
  for done, at in old_rim {
    invariant search.is_spreading_from_start(old self, old_rim[done..], self)

    answers = book.about_one(at)
    for index, answer in answers {
      invariant search.is_spreading_from_start(old self, old_rim[done..], self)
      invariant every tried in answers[..index] {
        if search.allows(tried.link_from(at)) {
          is_tried_from_start(@links, @reach, tried.link_from(at))
        }
      }

      link = answer.link_from(at)
      if link.to == start or not can_follow(link, groups, start, goal) { continue }

      // Links are kept in the order that their records were met, so the new rim's come last.
      if @links.position(link.to) is some(kept) {
        if kept >= size_before and link.answer < @links.value_at(kept).answer {
          @links[link.to] = link
        }
      } else {
        @links[link.to] = link
        @rim.push(link.to)
        @reach = proof_only(@reach.with_record(link.to))
      }
    }
  }
}

// Two differences in a row would prove nothing, so a chain may only cross from the start's group to
// the goal's.
pub fn can_follow(link: Link, groups: Groups, start: RecordId, goal: RecordId) -> Bool {
  match link.reply {
    :same => true
    :different => groups.are_together(link.from, start) and groups.are_together(link.to, goal)
    :unsure => false
  }
}
