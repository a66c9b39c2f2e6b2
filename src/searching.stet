// Says what the search for a chain knows as it goes, and what follows from that. None of this is
// ever run. chains.stet says what each half's links and rim are.

import ./answers { Link, RecordId }
import ./chains { GoalHalf, StartHalf, can_follow }
import ./groups { Groups }
import ./joining { fits_answers, fits_same_answers, follows_answers, keeps_apart }
import ./meaning {
  Answers, Chain, are_apart, are_joined, explains, is_best_chain, is_chain, is_evidence,
  is_lightest, is_shortest, weight, with_digit,
}

// What stays the same during a search.
pub spec data Search { answers: Answers, groups: Groups, start: RecordId, goal: RecordId }

pub spec data Weight { value: Int }

// Each record that the goal's half has met, with the weight of its chain from there to the goal.
pub type GoalWeights = SpecMap<RecordId, Weight>

pub spec fn weight_at(weights: GoalWeights, record: RecordId) -> Int {
  if weights.get(record) is some(found) { found.value } else { 0 }
}

pub spec fn Search.allows(self, link: Link) -> Bool {
  is_evidence(@answers, link) and can_follow(link, @groups, @start, @goal)
}

// The record is the end that a half began at, or was met before the one at this position.
pub spec fn is_met_before(
  links: Map<RecordId, Link>,
  end: RecordId,
  record: RecordId,
  at: Int,
) -> Bool {
  record == end or (links.position(record) is some(earlier) and earlier < at)
}

// Each record that the goal's half met, apart from the goal, has a link to one that it met before.
pub spec fn Search.leads_to_goal(self, links: Map<RecordId, Link>, weights: GoalWeights) -> Bool {
  not links.has(@goal)
    and weight_at(weights, @goal) == 0
    and (every record: RecordId {
      weights.has(record) == (record == @goal or links.has(record))
        and weight_at(weights, record) >= 0
    })
    and every from, link in links {
      link.from == from
        and @allows(link)
        and weights.has(link.to)
        and links.position(from) is some(at)
        and is_met_before(links, @goal, link.to, at)
        and weight_at(weights, from) == with_digit(weight_at(weights, link.to), link.answer)
    }
}

// The goal's half has met the record that the link comes from, and the link offers it nothing
// better.
pub spec fn is_tried_from_goal(weights: GoalWeights, link: Link) -> Bool {
  weights.has(link.from)
    and weight_at(weights, link.from) <= with_digit(weight_at(weights, link.to), link.answer)
}

// The goal's half has tried every link into the records that it met, apart from its rim.
pub spec fn Search.has_tried_from_goal(self, weights: GoalWeights, rim: [RecordId]) -> Bool {
  every link: Link {
    if @allows(link) and weights.has(link.to) and not rim.has(link.to) {
      is_tried_from_goal(weights, link)
    }
  }
}

// The records of the goal's rim have all been met, and the lightest is at the front.
pub spec fn is_goal_rim_in_order(weights: GoalWeights, rim: [RecordId]) -> Bool {
  (every record in rim { weights.has(record) })
    and rim.strictly_sorted((a, b) => weight_at(weights, a) < weight_at(weights, b))
}

// All that the goal's half knows between one record and the next. While it spreads, the rim here is
// the rest of its old one, and then the new one so far.
pub spec fn Search.has_spread_from_goal(
  self,
  links: Map<RecordId, Link>,
  weights: GoalWeights,
  rim: [RecordId],
) -> Bool {
  @leads_to_goal(links, weights)
    and @has_tried_from_goal(weights, rim)
    and is_goal_rim_in_order(weights, rim)
    // Any chain through the rim will outweigh all that have been found.
    and every record: RecordId {
      every next in rim {
        weight_at(weights, record) <= weight_at(weights, next) * (1 << 64)
      }
    }
}

pub spec data Depth { value: Int }

// Each record that the start's half has met, with its number of links from the start. The radius is
// that number for its rim.
pub spec data StartReach { depths: SpecMap<RecordId, Depth>, radius: Int }

pub spec fn depth_at(reach: StartReach, record: RecordId) -> Int {
  if reach.depths.get(record) is some(found) { found.value } else { 0 }
}

// Each record that the start's half met, apart from the start, has a link from one a step nearer.
pub spec fn Search.leads_from_start(
  self,
  links: Map<RecordId, Link>,
  reach: StartReach,
  rim: [RecordId],
) -> Bool {
  not links.has(@start)
    and depth_at(reach, @start) == 0
    and (every record: RecordId {
      reach.depths.has(record) == (record == @start or links.has(record))
        and 0 <= depth_at(reach, record) <= reach.radius
        and rim.has(record)
          == (reach.depths.has(record) and depth_at(reach, record) == reach.radius)
    })
    and every to, link in links {
      link.to == to
        and @allows(link)
        and reach.depths.has(link.from)
        and links.position(to) is some(at)
        and is_met_before(links, @start, link.from, at)
        and depth_at(reach, to) == depth_at(reach, link.from) + 1
    }
}

// The start's half has met the record that the link leads to, and the link offers it nothing
// better.
pub spec fn is_tried_from_start(links: Map<RecordId, Link>, reach: StartReach, link: Link) -> Bool {
  reach.depths.has(link.to)
    and (depth_at(reach, link.to) <= depth_at(reach, link.from)
      or (depth_at(reach, link.to) == depth_at(reach, link.from) + 1
        and links.get(link.to) is some(kept)
        and kept.answer <= link.answer))
}

// The start's half has tried every link out of the records that it met, apart from its rim.
pub spec fn Search.has_spread_from_start(
  self,
  links: Map<RecordId, Link>,
  reach: StartReach,
  rim: [RecordId],
) -> Bool {
  @leads_from_start(links, reach, rim) and every link: Link {
    if @allows(link) and reach.depths.has(link.from) and not rim.has(link.from) {
      is_tried_from_start(links, reach, link)
    }
  }
}

pub spec fn StartReach.with_record(self, record: RecordId) -> StartReach {
  StartReach { ..self, depths: @depths.with_entry(record, Depth { value: @radius }) }
}

// The start's half is partway to a new rim, and has yet to try the links out of the rest of its old
// one.
pub spec fn Search.is_spreading_from_start(
  self,
  before: StartHalf,
  rest_of_old_rim: [RecordId],
  half: StartHalf,
) -> Bool {
  @leads_from_start(half.links, half.reach, half.rim)
    and half.reach.radius == before.reach.radius + 1
    and half.links.size == before.links.size + half.rim.size
    and (every record: RecordId {
      half.rim.has(record) == (half.links.position(record) is some(at) and at >= before.links.size)
    })
    and (every record: RecordId {
      if half.rim.has(record) {
        not before.reach.depths.has(record)
      } else {
        half.reach.depths.get(record) == before.reach.depths.get(record)
      }
    })
    and every link: Link {
      if @allows(link)
          and before.reach.depths.has(link.from)
          and not rest_of_old_rim.has(link.from) {
        is_tried_from_start(half.links, half.reach, link)
      }
    }
}

// The links lead from a to b, and the search may follow each.
pub spec fn Search.is_route(self, chain: [Link], a: RecordId, b: RecordId) -> Bool {
  is_chain(@answers, chain, a, b) and every link in chain { @allows(link) }
}

// No route to the goal weighs less than `best` from any record that's as near to the start as this
// one, and only one from this record weighs as little.
pub spec fn Search.is_best_route_on(self, reach: StartReach, record: RecordId, best: Int) -> Bool {
  every other: Chain, from: RecordId {
    if @is_route(other.links, from, @goal)
        and reach.depths.has(from)
        and depth_at(reach, from) <= depth_at(reach, record) {
      best < weight(other.links) or (best == weight(other.links) and from == record)
    }
  }
}

// If the answers settle the start and the goal, some link leads into any set of records that has
// the goal but not the start.
proof fn a_link_leads_in(search: Search, is_inside: fn(RecordId) -> Bool) {
  spec (answers, groups, start, goal) = (search.answers, search.groups, search.start, search.goal)

  require fits_same_answers(groups, answers)
  require every id, answer in answers { answer.id == id }
  require are_joined(answers, start, goal) or are_apart(answers, start, goal)
  require is_inside(goal)
  require every link: Link {
    if search.allows(link) and is_inside(link.to) { is_inside(link.from) }
  }

  claim is_inside(start)

  joining.groups_are_exact(groups, answers)

  prove every _, answer in answers {
    if answer.reply is :same { is_inside(answer.first) == is_inside(answer.second) }
  } by {
    if answer.reply is :same {
      prove search.allows(answer.link_to(answer.first))
        and search.allows(answer.link_to(answer.second))
    }
  }

  prove every a: RecordId, b: RecordId {
    if groups.are_together(a, b) { is_inside(a) == is_inside(b) }
  } by {
    joining.joined_stay_inside(answers, is_inside, a, b)
  }

  // The goal's whole group is inside, so a "different" answer leads on to the start's.
  prove every _, answer in answers {
    if answer.reply is :different and meaning.is_between(answers, answer, start, goal) {
      is_inside(start)
    }
  } by {
    prove is_evidence(answers, answer.link_to(answer.first))
      and is_evidence(answers, answer.link_to(answer.second))
  }
}

pub proof fn halves_go_on(search: Search, start_half: StartHalf, goal_half: GoalHalf) {
  spec (answers, groups, start, goal) = (search.answers, search.groups, search.start, search.goal)

  require fits_same_answers(groups, answers)
  require every id, answer in answers { answer.id == id }
  require are_joined(answers, start, goal) or are_apart(answers, start, goal)
  require search.has_spread_from_start(start_half.links, start_half.reach, start_half.rim)
  require search.has_spread_from_goal(goal_half.links, goal_half.weights, goal_half.rim)

  claim start_half.rim.size > 0 or start_half.reach.depths.has(goal)
  claim goal_half.rim.size > 0 or goal_half.weights.has(start)

  if start_half.rim.size == 0 and not start_half.reach.depths.has(goal) {
    a_link_leads_in(search, record => not start_half.reach.depths.has(record))
  }

  if goal_half.rim.size == 0 {
    a_link_leads_in(search, record => goal_half.weights.has(record))
  }
}

// A chain that follows the links of the goal's half has the weight that this half gave its first
// record.
pub proof fn followed_chain_weighs(search: Search, half: GoalHalf, chain: [Link], from: RecordId) {
  require search.leads_to_goal(half.links, half.weights),
    is_chain(search.answers, chain, from, search.goal)
  require every link in chain { half.links.get(link.from) == link }
  claim weight(chain) == weight_at(half.weights, from)
  decreases chain.size

  if chain.size > 0 { followed_chain_weighs(search, half, chain[1..], chain[0].to) }
}

// The goal's half has done at least as well as a route, unless that outweighs all that it found.
proof fn no_route_is_lighter(
  search: Search,
  links: Map<RecordId, Link>,
  weights: GoalWeights,
  rim: [RecordId],
  chain: [Link],
  from: RecordId,
) {
  require search.has_spread_from_goal(links, weights, rim),
    search.is_route(chain, from, search.goal)
  claim (weights.has(from) and weight_at(weights, from) <= weight(chain))
    or every record: RecordId { weight_at(weights, record) < weight(chain) }
  decreases chain.size

  if chain.size > 0 {
    no_route_is_lighter(search, links, weights, rim, chain[1..], chain[0].to)
  }
}

// The best chain goes through the first record of the goal's rim that the start's half has met.
pub proof fn middle_is_best(search: Search, half: GoalHalf, reach: StartReach, at: Int) {
  require search.has_spread_from_goal(half.links, half.weights, half.rim), 0 <= at < half.rim.size
  require every earlier in 0..at { not reach.depths.has(half.rim[earlier]) }
  require every record: RecordId {
    if reach.depths.has(record) and half.weights.has(record) { half.rim.has(record) }
  }

  claim search.is_best_route_on(reach, half.rim[at], weight_at(half.weights, half.rim[at]))

  best = weight_at(half.weights, half.rim[at])
  prove every other: Chain, from: RecordId {
    if search.is_route(other.links, from, search.goal) and reach.depths.has(from) {
      best < weight(other.links) or (best == weight(other.links) and from == half.rim[at])
    }
  } by {
    no_route_is_lighter(search, half.links, half.weights, half.rim, other.links, from)
  }
}

// If the best chain goes through a record, it gets there by the link that the start's half kept.
pub proof fn step_back_is_best(search: Search, half: StartHalf, record: RecordId, best: Int) {
  require search.has_spread_from_start(half.links, half.reach, half.rim),
    half.links.has(record),
    best >= 0
  require search.is_best_route_on(half.reach, record, best)
  claim search.is_best_route_on(
    half.reach,
    half.links[record].from,
    with_digit(best, half.links[record].answer),
  )
}

// The search may follow a chain to the goal just when it has the right number of differences.
proof fn routes_explain(search: Search, chain: [Link], from: RecordId) {
  spec differences = chain.count(link => link.reply is :different)
  spec groups = search.groups

  require follows_answers(groups, search.answers), keeps_apart(groups, search.answers)
  require is_chain(search.answers, chain, from, search.goal)

  claim if differences == 0 { groups.are_together(from, search.goal) }
  claim if differences == 0 or (differences == 1 and groups.are_together(from, search.start)) {
    search.is_route(chain, from, search.goal)
  }

  claim if search.is_route(chain, from, search.goal) {
    differences == if groups.are_together(from, search.goal) { 0 } else { 1 }
      and (groups.are_together(from, search.goal) or groups.are_together(from, search.start))
  }

  decreases chain.size

  if chain.size > 0 { routes_explain(search, chain[1..], chain[0].to) }
}

pub proof fn best_route_is_best_chain(search: Search, reach: StartReach, chain: [Link]) {
  spec (answers, groups, start, goal) = (search.answers, search.groups, search.start, search.goal)

  require fits_answers(groups, answers)
  require search.is_route(chain, start, goal), reach.depths.has(start)
  require search.is_best_route_on(reach, start, weight(chain))

  claim is_best_chain(answers, chain, start, goal)

  joining.groups_are_exact(groups, answers)
  routes_explain(search, chain, start)
  prove every other: Chain {
    if explains(answers, other.links, start, goal) { weight(chain) <= weight(other.links) }
  } by {
    routes_explain(search, other.links, start)
  }

  lightest_is_shortest(answers, chain, start, goal)
}

proof fn shorter_is_lighter(short: [Link], long: [Link]) {
  require short.size < long.size
  claim weight(short) < weight(long)
  decreases short.size

  if short.size > 0 { shorter_is_lighter(short[1..], long[1..]) }
}

proof fn lightest_is_shortest(answers: Answers, chain: [Link], a: RecordId, b: RecordId) {
  require is_lightest(answers, chain, a, b)
  claim is_shortest(answers, chain, a, b)

  prove every other: Chain {
    if other.links.size < chain.size { weight(other.links) < weight(chain) }
  } by {
    shorter_is_lighter(other.links, chain)
  }
}

// Two chains that start at one record and weigh the same are the same chain.
proof fn weight_decides(answers: Answers, one: [Link], other: [Link], a: RecordId, b: RecordId) {
  require is_chain(answers, one, a, b), is_chain(answers, other, a, b), weight(one) == weight(other)
  claim one == other
  decreases one.size

  if one.size > 0 { weight_decides(answers, one[1..], other[1..], one[0].to, b) }
}

// The best chain depends only on which answers stand, and not on their order in the map.
pub proof fn best_chain_is_unique(
  these: Answers,
  those: Answers,
  one: [Link],
  other: [Link],
  a: RecordId,
  b: RecordId,
) {
  require these == those, are_joined(these, a, b) == are_joined(those, a, b)
  require is_best_chain(these, one, a, b), is_best_chain(those, other, a, b)
  claim one == other

  prove explains(those, Chain { links: one }.links, a, b)
  prove explains(these, Chain { links: other }.links, a, b)

  weight_decides(these, one, other, a, b)
}

// Which chain is best doesn't depend on the answers' order in the map.
pub proof fn best_chain_stays_best(
  these: Answers,
  those: Answers,
  chain: [Link],
  a: RecordId,
  b: RecordId,
) {
  require these == those, are_joined(these, a, b) == are_joined(those, a, b)
  require is_best_chain(these, chain, a, b)
  claim is_best_chain(those, chain, a, b)

  prove every other: Chain {
    explains(these, other.links, a, b) == explains(those, other.links, a, b)
  }
}
