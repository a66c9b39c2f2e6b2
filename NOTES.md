# Notes

## Rules that must always hold
1. **Only answers merge.** Two records are in one group exactly when a chain of "same" answers joins
   them. Similar spelling never does, however high its score.
2. **I'm never asked what my answers settle, and "unsure" settles nothing.** It changes no group and no
   known difference. No open pair is left out, and putting one off changes only when it's asked: I'm
   asked about two groups that I was unsure of only when no other question is left.
3. **Only the scores and the answers that stand matter,** however they came about. A withdrawn answer,
   or a changed answer's old reply, leaves no trace. The groups, the order of the questions, the
   suspects and all else are those of a new survey with the same scores and answers.
4. **No group holds two records that I said are different.** An answer or a change that would
   contradict my other answers is refused and changes nothing, and I'm shown which ones.
5. **Every inference has a chain** that leads from one record to the other, by answers that still
   stand.
6. **What I'm shown before a withdrawal is exactly what happens when I withdraw.**
7. **Every suspect is listed, and nothing else is.**
8. **An answer stands until I withdraw or change that very answer,** however strongly the scores
   disagree with it. Looking changes nothing. Changing one answer never alters or withdraws another,
   and changes no score.
9. **An answer keeps its records in the order that I gave them,** and a preview's sides follow that
   order.
10. **Swapping the two records of an "unsure" or a "different" answer hardly changes how long it takes
    to withdraw or change it.**

## Other rules

### The library
- A record is the same as itself. That pair is never asked, and "different" about it is refused with
  an empty chain.
- An answer that repeats or follows from earlier ones is kept, and still counts if those are
  withdrawn.
- A later answer never replaces an earlier one. "Unsure" about a settled pair leaves it settled, and
  an "unsure" still stands after its pair is settled, so the pair isn't asked if it's unsettled again.
- An "unsure" answer puts pairs off even if its own pair was never suggested. Doubt doesn't pass
  through a third group, and several "unsure" answers count the same as one.
- A withdrawn answer's id can be used again. An answer whose id is in use is refused for that, even
  if it's also a contradiction.
- A refusal shows only one chain. If others remain after a withdrawal, the next try shows another.
- Of equally short chains, the one whose last answer has the lowest id is shown. If that's a tie, the
  answer before it decides, and so on.
- Each pair across a suspect's sides counts once, by its latest score, even if someone was unsure of it.

### The small caller
- When it asks a put-off pair, it says so, and gives the numbers of the "unsure" answers behind that.
- `check SCORE` takes any whole number of 64 bits, even one outside the range of its own scores.
- `preview N` shows the sides even if no pair would reopen. Where it says that nothing would change, it
  says that of the groups, the known differences and which pairs are open.
- `change N REPLY` uses up no number, and prints the reply in full, even if it's the one that the answer
  had. It shows a refusal's chain as it does for a new answer.
- Its hints offer a change first, since that keeps the answer's number. For a refused change, the hint
  is to change the wrong answer to "unsure", and give it its right reply afterward.
