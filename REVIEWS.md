# Reviews

## 2027-01-07, at e2cd880, after `change` was added

**No bug found.**

### For the owner to decide

1. **Should a confirmed answer be so hard to reverse?** NOTES.md asks what a contradictory change
   should do. The round of checking leads straight to that case, since it has the researcher give a
   suspect again to confirm it. In the small caller, type `s`, `check 101` and `s 2 3`. Then
   `change 1 d` and `change 2 d` are both refused, each because of the other. The caller says to
   withdraw one, which loses the number that its notes are filed under. `change 1 u`, `change 2 d`,
   `change 1 d` keeps both numbers, but only README.md and NOTES.md mention going by "unsure".
2. **Is it acceptable that the order of an answer's records decides how long a change takes?** Suggest
   every pair of the records 0 to 999, answer "0 unsure n" for each other n, and change those 999
   answers to "same". That took 34 s. With "n unsure 0" it took 0.5 s. Withdrawing and answering again
   took 35 s and 0.5 s, so the ticket is met. You accepted slow withdrawals in very large groups, but
   these ones split no group.

### What I tried

All of it was on the released crate, from a Rust caller that isn't committed.

- 240,000 random steps on 2 to 14 records, with 29,420 changes that succeeded and 5,620 that met a
  contradiction. Every call agreed with a model written for this review, down to which chain is shown.
  The steps had many ties, the lowest and highest ids and scores, reused ids, repeated answers, and
  pairs of a record and itself.
- 300,000 records built from known places, with every score tied, and with ids that differ only in
  their high bits. One group of 300,000 with 1.35 million pairs, as a chain, a star and two kinds of
  tree, with `explain` on a 128 KB stack. One pair answered 200,000 times. Nothing that I timed there
  took over 2.5 s.
- Two million calls each of `change` and `if_withdrawn`, in which memory didn't grow. Two threads that
  changed answers while six read, and then a survey rebuilt from the result, which matched it.
- `change`, `answer` and `withdraw` under memory limits from 1 byte to 64 MB. `AnswerLost` only ever
  stood for a refusal, and left the answers as they were. No limit stopped one of those calls partway,
  so I didn't see that case.
- The small caller with missing, swapped and oversized arguments, CRLF, bytes that aren't UTF-8, and a
  change of a withdrawn answer. One message is unhelpful: `withdraw x` prints "invalid digit found in
  string", where `change`, `check` and `preview` say what they need.

## 2027-01-07, at 087ea41, a second look where the first didn't

**No bug found.**

### For the owner to decide

1. **Should README.md warn that a survey can be lost with no `Limits` set?** It says that running out
   of memory isn't proved, but names only `Limits` as closing a survey. The system's own limit does it
   too, even in a call that would have been refused. Join the records 0 to 300,000 in a chain, and cap
   the process's data at 32 MB over what it uses. Changing or withdrawing the middle answer, or
   answering "0 different 300000", then gives `TooLarge` and closes the survey. With 64 MB to spare, all
   three end normally. `handles_closed` was always right, but a caller that sets no `Limits` may not
   think to look at it.
2. **May a preview cost far more than its withdrawal?** Your ticket and README.md say that they take
   about as long. But a preview lists both sides, and a withdrawal only looks at the first. For a lone
   record that's "different" from a group of 300,000, a preview took 1 ms, about 3,000 times as long as
   the withdrawal. That only matters to a program that previews in bulk.

### What I tried

All of it was on the released crate, from callers that aren't committed.

- 100,000 random commands to the small caller, in 2,500 sessions. Every line that they printed agreed
  with a model written for this review, including chains, suspects, previews and put-off notices.
- Edits stopped partway, which the first review didn't see, by the cap above at 15 sizes. The survey
  was always closed, untouched or fully edited. In 273,000 random edits under tight `Limits`, answers
  stored as README.md advises always matched the survey's.
- Rebuilding a survey of 300,000 records, with slips, doubts and withdrawals, in four orders, with the
  scores before or after the answers, and singly or at once. Each matched, and took about 3 s or less.
- A long-lived process: 300,000 surveys made and dropped, a new thread for each request, stopped calls,
  six million refusals, and 60 rounds of new scores. Memory didn't keep growing.
- A million pairs with patterned ids, and 2,000 records of one name with every pair suggested. The one
  slow shape was 90,000 "unsure" answers between the same two groups, with `doubts_between` called
  before each, as the small caller does. That took 43 s in all, but no researcher would give so many.
- The slips that README.md says are missed, where the scores agree, no pair was suggested, or the
  answer was repeated. Each was missed, as it says.
- README.md's "Try it" in a clean clone, and earlier callers against today's crate. Those from before
  each of the last three tickets compile unchanged, and pass their tests. One test from 69e2e53 doesn't
  compile, since a suspect's counts are now `usize`, but that was mended before `change` was asked for.
