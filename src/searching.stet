// Says what the search for a chain knows as it goes, and what follows from that. None of this is
// ever run.

import ./answers { Link, RecordId }
import ./chains { can_follow }
import ./groups { Groups }
import ./joining { follows_answers, is_supported }
import ./meaning {
  Answers, Chain, Path, are_apart, are_joined, explains, is_best_chain, is_chain, is_evidence,
  is_lightest, is_path, is_shortest, weight, with_digit,
}

// What stays the same during a search.
pub spec data Search { answers: Answers, groups: Groups, start: RecordId, goal: RecordId }

pub spec data Weight { value: Int }

// Each record that the search has met, with the weight of the chain that it found from there.
pub type Met = SpecMap<RecordId, Weight>

pub spec fn weight_at(met: Met, record: RecordId) -> Int {
  if met.get(record) is some(found) { found.value } else { 0 }
}

pub spec fn Search.allows(self, link: Link) -> Bool {
  is_evidence(@answers, link) and can_follow(link, @groups, @start, @goal)
}

// Each record that was met, apart from the goal, has a link to another that was met.
pub spec fn Search.leads_to_goal(self, ways: Map<RecordId, Link>, met: Met) -> Bool {
  not ways.has(@goal)
    and weight_at(met, @goal) == 0
    and (every record: RecordId {
      met.has(record) == (record == @goal or ways.has(record)) and weight_at(met, record) >= 0
    })
    and every from, link in ways {
      link.from == from
        and @allows(link)
        and met.has(link.to)
        and weight_at(met, from) == with_digit(weight_at(met, link.to), link.answer)
    }
}

// The link has nothing better to offer the record that it comes from.
pub spec fn is_tried(met: Met, link: Link) -> Bool {
  met.has(link.from)
    and weight_at(met, link.from) <= with_digit(weight_at(met, link.to), link.answer)
}

// The search has tried every link into the records that it met, unless they're still waiting.
pub spec fn Search.has_tried_all_but(self, met: Met, waiting: [RecordId]) -> Bool {
  every link: Link {
    if @allows(link) and met.has(link.to) and not waiting.has(link.to) { is_tried(met, link) }
  }
}

// The waiting records have all been met, and the lightest is at the front.
pub spec fn wait_in_order(met: Met, waiting: [RecordId]) -> Bool {
  (every record in waiting { met.has(record) })
    and waiting.strictly_sorted((a, b) => weight_at(met, a) < weight_at(met, b))
}

// The search has tried every link that could be on a lighter chain from the start.
pub spec fn Search.is_finished(self, met: Met) -> Bool {
  every link: Link {
    if @allows(link) and met.has(link.to) {
      is_tried(met, link) or (met.has(@start) and weight_at(met, @start) <= weight_at(met, link.to))
    }
  }
}

proof fn path_is_met(
  search: Search,
  met: Met,
  path: [RecordId],
  a: RecordId,
  b: RecordId,
  at: Int,
) {
  require search.is_finished(met), not met.has(search.start)
  require is_path(search.answers, path, a, b), met.has(b), 0 <= at < path.size
  claim met.has(path[at])
  decreases path.size - at

  if at < path.size - 1 {
    path_is_met(search, met, path, a, b, at + 1)
    prove every id, answer in search.answers {
      if answer.reply is :same and meaning.is_about(answer, path[at], path[at + 1]) {
        met.has(path[at])
      }
    } by {
      prove search.allows(Link { answer: id, from: path[at], to: path[at + 1], reply: :same })
    }
  }
}

proof fn joined_are_met(search: Search, met: Met, a: RecordId, b: RecordId) {
  require search.is_finished(met), not met.has(search.start)
  require are_joined(search.answers, a, b), met.has(b)
  claim met.has(a)

  prove every path: Path {
    if is_path(search.answers, path.records, a, b) { met.has(a) }
  } by {
    path_is_met(search, met, path.records, a, b, 0)
  }
}

// If the answers settle the start and the goal, the search can't finish without meeting the start.
pub proof fn start_is_met(search: Search, met: Met) {
  spec (answers, groups, start, goal) = (search.answers, search.groups, search.start, search.goal)

  require follows_answers(groups, answers), is_supported(groups, answers)
  require search.is_finished(met), met.has(goal)
  require are_joined(answers, start, goal) or are_apart(answers, start, goal)

  claim met.has(start)

  if not met.has(start) {
    joining.groups_are_exact(groups, answers)
    prove every a: RecordId, b: RecordId {
      if groups.are_together(a, b) and met.has(b) { met.has(a) }
    } by {
      joined_are_met(search, met, a, b)
    }

    // The goal's whole group was met, so a "different" answer would have led on to the start's.
    prove every id, answer in answers {
      if answer.reply is :different {
        not (groups.are_together(start, answer.first) and groups.are_together(goal, answer.second))
          and not (groups.are_together(start, answer.second)
            and groups.are_together(goal, answer.first))
      }
    } by {
      prove is_evidence(answers, Link {
        answer: id,
        from: answer.first,
        to: answer.second,
        reply: :different,
      })

      prove is_evidence(answers, Link {
        answer: id,
        from: answer.second,
        to: answer.first,
        reply: :different,
      })
    }
  }
}

// A chain that follows the ways has the weight that the search gave its first record.
pub proof fn followed_chain_weighs(
  search: Search,
  ways: Map<RecordId, Link>,
  met: Met,
  chain: [Link],
  from: RecordId,
) {
  require search.leads_to_goal(ways, met), is_chain(search.answers, chain, from, search.goal)
  require every link in chain { ways.get(link.from) == link }
  claim weight(chain) == weight_at(met, from)
  decreases chain.size

  if chain.size > 0 {
    followed_chain_weighs(search, ways, met, chain[1..], chain[0].to)
  }
}

// The search has done at least as well as any chain, from its first record or from the start.
proof fn no_chain_is_lighter(search: Search, met: Met, chain: [Link], from: RecordId) {
  spec differences = chain.count(link => link.reply is :different)

  require follows_answers(search.groups, search.answers), search.is_finished(met)
  require met.has(search.goal), weight_at(met, search.goal) == 0
  require is_chain(search.answers, chain, from, search.goal)
  require differences == 0 or (differences == 1 and search.groups.are_together(from, search.start))

  claim if differences == 0 { search.groups.are_together(from, search.goal) }
  claim (met.has(from) and weight_at(met, from) <= weight(chain))
    or (met.has(search.start) and weight_at(met, search.start) <= weight(chain))

  decreases chain.size

  if chain.size > 0 { no_chain_is_lighter(search, met, chain[1..], chain[0].to) }
}

pub proof fn found_is_lightest(search: Search, met: Met, chain: [Link]) {
  require follows_answers(search.groups, search.answers), search.is_finished(met)
  require met.has(search.goal), weight_at(met, search.goal) == 0
  require weight(chain) == weight_at(met, search.start)
  claim is_lightest(search.answers, chain, search.start, search.goal)

  prove every other: Chain {
    if explains(search.answers, other.links, search.start, search.goal) {
      weight(chain) <= weight(other.links)
    }
  } by {
    no_chain_is_lighter(search, met, other.links, search.start)
  }
}

proof fn shorter_is_lighter(short: [Link], long: [Link]) {
  require short.size < long.size
  claim weight(short) < weight(long)
  decreases short.size

  if short.size > 0 { shorter_is_lighter(short[1..], long[1..]) }
}

pub proof fn lightest_is_shortest(answers: Answers, chain: [Link], a: RecordId, b: RecordId) {
  require is_lightest(answers, chain, a, b)
  claim is_shortest(answers, chain, a, b)

  prove every other: Chain {
    if other.links.size < chain.size { weight(other.links) < weight(chain) }
  } by {
    shorter_is_lighter(other.links, chain)
  }
}

// Two chains that start at one record and weigh the same are the same chain.
proof fn weight_decides(answers: Answers, one: [Link], other: [Link], a: RecordId, b: RecordId) {
  require is_chain(answers, one, a, b), is_chain(answers, other, a, b), weight(one) == weight(other)
  claim one == other
  decreases one.size

  if one.size > 0 { weight_decides(answers, one[1..], other[1..], one[0].to, b) }
}

// The best chain depends only on which answers stand, and not on their order in the map.
pub proof fn best_chain_is_unique(
  these: Answers,
  those: Answers,
  one: [Link],
  other: [Link],
  a: RecordId,
  b: RecordId,
) {
  require these == those, are_joined(these, a, b) == are_joined(those, a, b)
  require is_best_chain(these, one, a, b), is_best_chain(those, other, a, b)
  claim one == other

  prove explains(those, Chain { links: one }.links, a, b)
  prove explains(these, Chain { links: other }.links, a, b)

  weight_decides(these, one, other, a, b)
}

// Which chain is best doesn't depend on the answers' order in the map.
pub proof fn best_chain_stays_best(
  these: Answers,
  those: Answers,
  chain: [Link],
  a: RecordId,
  b: RecordId,
) {
  require these == those, are_joined(these, a, b) == are_joined(those, a, b)
  require is_best_chain(these, chain, a, b)
  claim is_best_chain(those, chain, a, b)

  prove every other: Chain {
    explains(these, other.links, a, b) == explains(those, other.links, a, b)
  }
}
