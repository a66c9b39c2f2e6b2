# Notes

## Open questions about the spec
- May rule 15 cost a little time where neither order was slow? Programs were to stay as fast as before,
  but finding the quicker side is work too, and I let the rule win. Withdrawing or previewing an answer
  between two equal groups of 300,000 takes about 1.5 times as long as going straight through one. So
  does finding a chain from the middle of a bare line of 300,000 records to its end, compared with
  searching from that end alone.

## Rules that must always hold
1. **Only answers merge.** Two records are in one group exactly when a chain of "same" answers joins
   them. Similar spelling never does, however high its score.
2. **I'm never asked what my answers already settle,** and no pair that's still open is left out.
3. **"Unsure" implies nothing.** It changes no group and no known difference.
4. **Withdrawing an answer leaves exactly what the remaining answers support,** as if I had never
   given it.
5. **No group holds two records that I said are different.** An answer or a change that would
   contradict my other answers is refused and changes nothing, and I'm shown which ones.
6. **Every inference has a chain** that leads from one record to the other, by answers that still
   stand.
7. **I'm asked about two groups that I was unsure of only when no other question is left.**
8. **Putting a pair off changes only when it's asked.** No open pair is lost, and no group or known
   difference changes.
9. **The order depends only on the scores and the answers that stand,** however they came about.
10. **What I'm shown before a withdrawal is exactly what happens when I withdraw.**
11. **Every suspect is listed, and nothing else is.** The list depends only on the scores, `likely` and
    the answers that stand, however they came about.
12. **Looking changes nothing.** However strongly the scores disagree with an answer, it stands until I
    withdraw it or change it.
13. **Once an answer is changed, its old reply leaves no trace.** The survey is just like a new one with
    the same scores and the answers that now stand.
14. **Changing one answer never alters or withdraws another,** and changes no score.
15. **Swapping the two records of an "unsure" or a "different" answer hardly changes how long it takes
    to withdraw or change it.**
16. **An answer keeps its records in the order that I gave them,** and a preview's sides follow that
    order.

## Other rules
- An open pair is put off while a standing "unsure" answer has one record in each of its two groups,
  as they are now. That answer needn't be about a suggested pair. Doubt doesn't pass through a third
  group, and several "unsure" answers count the same as one.
- Put-off pairs come after all other open pairs, whatever their scores, which are reported unchanged.
  Within each part, higher scores go first, and then lower record ids.
- Apart from putting off, only the score and the ids decide the order. Scores are the caller's job.
- `doubts_between` gives the "unsure" answers between two records' groups, in order of id and as they
  were given. It's empty for a settled pair.
- When the small caller asks a put-off pair, it says so, and gives the numbers of those answers.
- The very pair that someone was unsure of isn't asked again while that "unsure" stands.
- An answer that contradicts earlier ones is refused, and nothing is inferred from it.
- An edit that the caller's limits or the system's memory limit stop may close the survey, even if it
  would have been refused. The caller builds it again from stored answers.
- Any id is a record, in a group of its own until an answer says otherwise. The library can't tell a
  mistyped id from a real one, so the caller checks that.
- A record is the same as itself. That pair is never asked, and "different" about it is refused with
  an empty chain.
- An answer that repeats or follows from earlier ones is kept, and still counts if those are
  withdrawn.
- A later answer never replaces an earlier one. "Unsure" about a settled pair leaves it settled, and
  an "unsure" still stands after its pair is settled, so the pair isn't asked if it's unsettled again.
- A refusal shows one shortest chain. If others remain after a withdrawal, the next try shows another.
- Of equally short chains, the one whose last answer has the lowest id is shown. If that's a tie, the
  answer before it decides, and so on.
- A withdrawn answer's id can be used again. An answer whose id is in use is refused for that, even
  if it's also a contradiction.
- Only suggested pairs are asked. When none is left, other pairs may still be unknown.
- A standing "same" or "different" answer stands alone if its records would be unknown to each other
  without it. Its sides are the groups that its first and its second record would then have.
- `if_withdrawn` gives the sides of an answer that stands alone, and the pairs that aren't open now and
  would be then, in the order that they'd have. It fails as `withdraw` does. It doesn't show open pairs
  that would only move.
- A suggested pair looks like one place if its latest score is at least `likely`. Each pair across an
  answer's sides counts once, for the answer or against it, even if someone was unsure of it.
- A suspect stands alone, and has more pairs against it than for it. The greatest lead comes first, and
  then the lower answer id. Suspects never become questions.
- The small caller's `check SCORE` takes any whole number of 64 bits, even one outside its own scores'
  range. Its `preview N` shows the sides even if no pair would reopen.
- Where the small caller's preview says that nothing would change, it says that of the groups, the known
  differences and which pairs are open.
- `change` gives a standing answer another reply, and returns the answer as it was. It keeps its id, and
  its records in their order. Giving the reply that it has succeeds, and changes nothing. If no such
  answer stands, it fails and names the id.
- A new reply is judged against the other answers alone, so a refusal's chain never has the answer
  that was to be changed.
- The small caller's `change N REPLY` uses up no number, and prints the reply in full, even if it's the
  one that the answer had. It shows a refusal's chain as it does for a new answer.
- The small caller's hints offer a change first, since that keeps the answer's number. For a refused
  change, the hint is to change the wrong answer to "unsure", and give it its right reply afterward.
