// Finds the answers that stand alone, and that most of the scores across their sides disagree with.

import ./answers { Answer, Pair, Suspect }
import ./cuts
import ./filing { heading_for }
import ./groups { Groups }
import ./knowledge { Knowledge }
import ./questions { Questions }

// Returns the suspects, with the greatest lead first, and then by id.
pub fn find(knowledge: Knowledge, questions: Questions, likely: Int) -> List<Suspect> {
  between = count_between_groups(knowledge.groups, questions.scores, likely)
  var suspects =
    knowledge.book.all().filter_map(answer => weigh_difference(knowledge, between, answer))

  for group in knowledge.groups.merged() {
    suspects += cuts.weigh_group(group[0], knowledge, questions, likely)
  }

  suspects.retain(suspect => suspect.pairs_against > suspect.pairs_for)
  suspects.sorted_by(suspect => (suspect.pairs_for - suspect.pairs_against, suspect.answer.id))
}

// The suggested pairs between two groups that look like one place, or those that look like two.
data Kind { leaders: Pair, is_alike: Bool }

fn count_between_groups(groups: Groups, scores: Map<Pair, Int>, likely: Int) -> Map<Kind, Int> {
  var counts = Map<Kind, Int>()
  for pair, score in scores {
    leaders = groups.leaders_of(pair.low, pair.high)
    counts.increment(Kind { leaders, is_alike: score >= likely })
  }

  counts
}

// Counts the pairs against and for a "different" answer, if it's the only one between its groups.
fn weigh_difference(knowledge: Knowledge, between: Map<Kind, Int>, answer: Answer) -> Suspect? {
  if answer.reply is not :different { return none }
  heading = heading_for(knowledge.groups, answer.first, :different, answer.second)
  if knowledge.filed.has_other(heading, answer.id) { return none }

  Suspect {
    answer,
    pairs_against: between.get(Kind { leaders: heading.leaders, is_alike: true }) else 0,
    pairs_for: between.get(Kind { leaders: heading.leaders, is_alike: false }) else 0,
  }
}
