// Finds the answers that stand alone, and that most of the scores across their sides disagree with.

import ./answers { Answer, Pair, Suspect }
import ./cuts
import ./filing { heading_for }
import ./groups { Groups }
import ./joining
import ./knowledge { Knowledge }
import ./meaning {
  Scores, are_suspects_in_order, count_across, is_suspect, is_weighed, stands_alone, without,
}
import ./suggestions { Suggestions }

// Returns the suspects, with the greatest lead first, and then by id.
pub fn find(knowledge: Knowledge, suggestions: Suggestions, likely: Int) -> List<Suspect> {
  claim every suspect: Suspect {
    result.has(suspect) == is_suspect(knowledge.book.answers, suggestions.scores, likely, suspect)
  }

  claim are_suspects_in_order(result)

  var weighed = weigh_merges(knowledge, suggestions, likely)
  weighed.extend(weigh_differences(knowledge, suggestions.scores, likely))
  prove every found: Suspect {
    weighed.has(found) == is_weighed(knowledge.book.answers, suggestions.scores, likely, found)
  }

  suspects = weighed.keys().filter(found => found.pairs_against > found.pairs_for)
  prove suspects.all_distinct(suspect => suspect.answer.id)
  in_order(suspects)
}

fn in_order(suspects: [Suspect]) -> List<Suspect> {
  proved require suspects.all_distinct(suspect => suspect.answer.id)

  claim every suspect: Suspect { result.has(suspect) == suspects.has(suspect) }
  claim are_suspects_in_order(result)

  suspects.sorted_by(suspect => (suspect.pairs_for - suspect.pairs_against, suspect.answer.id))
}

// Returns each "same" answer that stands alone, with its counts.
fn weigh_merges(knowledge: Knowledge, suggestions: Suggestions, likely: Int) -> Set<Suspect> {
  spec answers = knowledge.book.answers

  claim every found in result { is_weighed(answers, suggestions.scores, likely, found) }
  claim every found: Suspect {
    if found.answer.reply is :same and is_weighed(answers, suggestions.scores, likely, found) {
      result.has(found)
    }
  }

  var weighed = Set<Suspect>()
  groups = knowledge.groups.merged()
  for at, group in groups {
    invariant every found: Suspect {
      every done in groups[..at] {
        if found.answer.reply is :same
            and done.has(found.answer.first)
            and is_weighed(answers, suggestions.scores, likely, found) {
          weighed.has(found)
        }
      }
    }

    weighed.extend(cuts.weigh_group(group[0], knowledge, suggestions, likely))
  }

  // An answer about a record and itself may be in no group, but it never stands alone.
  prove every _, answer in answers {
    if stands_alone(answers, answer) { answer.first != answer.second }
  } by {
    joining.joined_to_itself(without(answers, answer.id), answer.first)
  }

  weighed
}

// Returns each "different" answer that stands alone, with its counts.
fn weigh_differences(knowledge: Knowledge, scores: Scores, likely: Int) -> List<Suspect> {
  claim every found: Suspect {
    result.has(found)
      == (found.answer.reply is :different
        and is_weighed(knowledge.book.answers, scores, likely, found))
  }

  between = count_between_groups(knowledge.groups, scores, likely)
  lone = knowledge.book.all().filter(
    answer => answer.reply is :different and not knowledge.has_other_between(answer, :different)
  )

  prove every answer: Answer {
    lone.has(answer)
      == (knowledge.book.has(answer)
        and answer.reply is :different
        and stands_alone(knowledge.book.answers, answer))
  } by {
    if knowledge.book.has(answer) and answer.reply is :different {
      groups_are_its_sides(knowledge, scores, likely, answer)
    }
  }

  prove every answer in lone {
    is_weighed(
      knowledge.book.answers,
      scores,
      likely,
      weigh_difference(answer, knowledge.groups, between),
    )
  } by {
    groups_are_its_sides(knowledge, scores, likely, answer)
  }

  lone.map(answer => weigh_difference(answer, knowledge.groups, between))
}

fn weigh_difference(answer: Answer, groups: Groups, between: Map<Kind, Size>) -> Suspect {
  leaders = groups.leaders_of(answer.first, answer.second)
  Suspect {
    answer,
    pairs_against: between.get(Kind { leaders, is_alike: true }) else 0,
    pairs_for: between.get(Kind { leaders, is_alike: false }) else 0,
  }
}

// The suggested pairs between two groups that look like one place, or those that look like two.
data Kind { leaders: Pair, is_alike: Bool }

fn kind_of(pair: Pair, score: Int, groups: Groups, likely: Int) -> Kind {
  Kind { leaders: groups.leaders_of(pair.low, pair.high), is_alike: score >= likely }
}

spec fn count_kind(entries: [MapEntry<Pair, Int>], groups: Groups, likely: Int, kind: Kind) -> Int {
  entries.count(entry => kind_of(entry.key, entry.value, groups, likely) == kind)
}

fn count_between_groups(groups: Groups, scores: Scores, likely: Int) -> Map<Kind, Size> {
  claim every kind: Kind {
    (result.get(kind) else 0) == count_kind(scores.entry_list(), groups, likely, kind)
  }

  var counts = Map<Kind, Size>()
  spec entries = scores.entry_list()
  for pair, score in scores {
    invariant every kind: Kind {
      (counts.get(kind) else 0)
        == count_kind(entries[..scores.size - _rest.size()], groups, likely, kind)
    }

    invariant every _, count in counts { count <= scores.size - _rest.size() }

    counts.get_or_insert(kind_of(pair, score, groups, likely), 0) += 1
  }

  counts
}

// Withdrawing a "different" answer splits no group.
proof fn groups_are_its_sides(knowledge: Knowledge, scores: Scores, likely: Int, answer: Answer) {
  spec answers = knowledge.book.answers
  spec heading = heading_for(knowledge.groups, answer.first, :different, answer.second)

  require knowledge.book.has(answer), answer.reply is :different

  claim stands_alone(answers, answer) == not knowledge.filed.has_other(heading, answer.id)
  claim every is_alike: Bool {
    count_across(answers, scores, likely, answer, is_alike)
      == count_kind(scores.entry_list(), knowledge.groups, likely, Kind {
        leaders: heading.leaders,
        is_alike,
      })
  }

  (groups, rest) = (knowledge.groups, without(answers, answer.id))
  joining.removing_keeps_support(groups, groups, answers, answer, rest)
  joining.groups_are_exact(groups, rest)
}
