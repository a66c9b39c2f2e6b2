# Reviews

## 2027-01-07, at e2cd880, after `change` was added

**No bug found.**

### For the owner to decide

1. **Should a confirmed answer be so hard to reverse?** NOTES.md asks what a contradictory change
   should do. The round of checking leads straight to that case, since it has the researcher give a
   suspect again to confirm it. In the small caller, type `s`, `check 101` and `s 2 3`. Then
   `change 1 d` and `change 2 d` are both refused, each because of the other. The caller says to
   withdraw one, which loses the number that its notes are filed under. `change 1 u`, `change 2 d`,
   `change 1 d` keeps both numbers, but only README.md and NOTES.md mention going by "unsure".
2. **Is it acceptable that the order of an answer's records decides how long a change takes?** Suggest
   every pair of the records 0 to 999, answer "0 unsure n" for each other n, and change those 999
   answers to "same". That took 34 s. With "n unsure 0" it took 0.5 s. Withdrawing and answering again
   took 35 s and 0.5 s, so the ticket is met. You accepted slow withdrawals in very large groups, but
   these ones split no group.

### What I tried

All of it was on the released crate, from a Rust caller that isn't committed.

- 240,000 random steps on 2 to 14 records, with 29,420 changes that succeeded and 5,620 that met a
  contradiction. Every call agreed with a model written for this review, down to which chain is shown.
  The steps had many ties, the lowest and highest ids and scores, reused ids, repeated answers, and
  pairs of a record and itself.
- 300,000 records built from known places, with every score tied, and with ids that differ only in
  their high bits. One group of 300,000 with 1.35 million pairs, as a chain, a star and two kinds of
  tree, with `explain` on a 128 KB stack. One pair answered 200,000 times. Nothing that I timed there
  took over 2.5 s.
- Two million calls each of `change` and `if_withdrawn`, in which memory didn't grow. Two threads that
  changed answers while six read, and then a survey rebuilt from the result, which matched it.
- `change`, `answer` and `withdraw` under memory limits from 1 byte to 64 MB. `AnswerLost` only ever
  stood for a refusal, and left the answers as they were. No limit stopped one of those calls partway,
  so I didn't see that case.
- The small caller with missing, swapped and oversized arguments, CRLF, bytes that aren't UTF-8, and a
  change of a withdrawn answer. One message is unhelpful: `withdraw x` prints "invalid digit found in
  string", where `change`, `check` and `preview` say what they need.
