# Notes

## Open questions about the spec
- **Should an answer that contradicts earlier ones be kept?** The spec only says that contradictions
  are traced to their sources. Here it's refused, with the chain of answers that it contradicts, so
  that nothing is ever inferred from answers that can't all be true. The researcher withdraws a wrong
  one and answers again. A survey that wants to leave a dispute open has to keep the refused answer.
- **Is a pair asked again after "unsure"?** Here it isn't, until that answer is withdrawn. Other
  pairs from the same two groups are still asked, since the answer implies nothing about them. So a
  researcher who can't tell two groups of ten apart may be asked about them 100 times. Such pairs
  could go to the back of the queue instead.
- **Should anything but the score decide the order?** Here nothing does, so scores have to say how
  likely a pair is to be one place. Spelling alone is a poor guide where places share a name. If 20
  places of one name are each in 4 sources, and a source's own spellings score highest, it takes 820
  questions where 250 would do. The library could instead learn from the answers, or weigh the sizes
  of the groups, but its order would be harder to predict.
- **Should a survey outlive an edit that the caller's limits stop?** Here it may not, and the caller
  builds it again from stored answers. Editing a copy would keep it, but every answer would then take
  time in proportion to the whole survey.

## Rules that must always hold
1. **Only answers merge.** Two records are in one group exactly when a chain of "same" answers joins
   them. Similar spelling never does, however high its score.
2. **I'm never asked what my answers already settle,** and no pair that's still open is left out.
3. **"Unsure" implies nothing.** It changes no group and no known difference.
4. **Withdrawing an answer leaves exactly what the remaining answers support,** as if I had never
   given it.
5. **No group holds two records that I said are different.** An answer that would contradict my
   earlier ones is refused and changes nothing, and I'm shown which ones.
6. **Every inference has a chain** that leads from one record to the other, by answers that still
   stand.

## Other rules
- Any id is a record, in a group of its own until an answer says otherwise. The library can't tell a
  mistyped id from a real one, so the caller checks that.
- A record is the same as itself. That pair is never asked, and "different" about it is refused with
  an empty chain.
- An answer that repeats or follows from earlier ones is kept, and still counts if those are
  withdrawn.
- A later answer never replaces an earlier one. "Unsure" about a settled pair leaves it settled, and
  an "unsure" still stands after its pair is settled, so the pair isn't asked if it's unsettled again.
- A refusal shows one shortest chain. If others remain after a withdrawal, the next try shows another.
- Of equally short chains, the one whose last answer has the lowest id is shown. If that's a tie, the
  answer before it decides, and so on.
- A withdrawn answer's id can be used again. An answer whose id is in use is refused for that, even
  if it's also a contradiction.
- Questions with equal scores go in order of their record ids.
- Only suggested pairs are asked. When none is left, other pairs may still be unknown.
