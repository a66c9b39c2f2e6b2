# sameplace

This library works out which historical name records mean one place. It's for a survey that holds many
spellings, such as An Baile Beag, Ballybeg and Ballibegg, and has a researcher who can judge them two at
a time. It's written in Stet, and you call it from Rust.

Your program keeps the records and scores the pairs that look alike. The library chooses which pair to
ask the researcher about, infers what it can from the answers, and shows the chain of answers behind
each inference. It points out the answers that may be slips, and lets you change or withdraw any answer.

**The library saves nothing,** so read [Store and recover a survey](#store-and-recover-a-survey) before
you use it for real work. [What's proved](#whats-proved) and [What's only tested](#whats-only-tested)
say how far you can rely on it.

## Try it

You need `stet` and `cargo`. Run these in the project's top folder:

```sh
stet release sameplace.stet --lib rust -o dist/rust
cargo run --manifest-path hosts/rust/Cargo.toml
```

The first proves the library and builds its crate, which takes a few minutes the first time. The second
runs a small caller that asks you about nine made-up records. Type `s` for same, `d` for different or
`u` for unsure, and `quit` to see the groups and stop.

These files show what it prints in four sessions:

- In [session.txt](hosts/rust/tests/session.txt), a mistake is traced and withdrawn.
- In [put_off.txt](hosts/rust/tests/put_off.txt), some answers are "unsure".
- In [checking.txt](hosts/rust/tests/checking.txt), the researcher uses `check SCORE` and `preview N`.
- In [changing.txt](hosts/rust/tests/changing.txt), the researcher uses `change N REPLY`.

## The words that this page uses

- A **record** is one name from one source. The library only knows its id.
- You **suggest** a pair of records with a **score**, which is higher if they're likelier to be one place.
- An **answer** has an id, two records and a **reply**, which is "same", "different" or "unsure".
- An answer **stands**, with its latest reply, from when it's accepted until it's withdrawn.
- A **group** is all the records that standing "same" answers join, directly or through other records.
- Two records are **known to differ** if a standing "different" answer links their groups.
- A pair is **settled** if its records are in one group or are known to differ. Otherwise it's **unknown**.
- A **chain** is a series of answers that leads from one record to another, and settles the two.
- A suggested pair is **open** if it isn't settled and has no standing "unsure" answer of its own.
- An open pair is **put off** while a standing "unsure" answer has one record in each of its two groups.

## Use it from Rust

Add `stet_sameplace = { path = "dist/rust" }` to your dependencies, with the path from your Cargo.toml to
the crate that you built. This program groups three records with two questions, and then corrects a
wrong answer.

```rust
use stet_sameplace::{stet, Answer, AnswerId, Question, RecordId, Refusal, Relation, Reply, Survey};

fn main() -> Result<(), Box<dyn std::error::Error>> {
    let (baile_beag, ballybeg, ballibegg) = (RecordId(1), RecordId(2), RecordId(3));
    let mut survey = Survey::new()?;
    survey.suggest(&[
        Question { first: ballybeg, second: ballibegg, score: 90 },
        Question { first: baile_beag, second: ballybeg, score: 70 },
        Question { first: baile_beag, second: ballibegg, score: 60 },
    ])?;

    let mut asked = 0;
    while let Some(Question { first, second, .. }) = survey.next_question()? {
        asked += 1;
        let reply = Reply::Same; // Ask your researcher here.
        survey.answer(&Answer { id: AnswerId(asked), first, second, reply })?;
    }
    assert_eq!(asked, 2); // The third pair was inferred.
    assert_eq!(survey.groups()?, [[baile_beag, ballybeg, ballibegg]]);

    // An answer that contradicts earlier ones is refused, with the chain that it contradicts.
    let (first, second) = (baile_beag, ballibegg);
    let correction = Answer { id: AnswerId(3), first, second, reply: Reply::Different };
    let Err(stet::Error::Failed(Refusal::Contradiction(chain))) = survey.answer(&correction) else {
        panic!("it should be refused");
    };
    assert_eq!(chain.iter().map(|link| link.answer.0).collect::<Vec<_>>(), [2, 1]);

    // The researcher decides which was wrong.
    survey.withdraw(AnswerId(2))?;
    survey.answer(&correction)?;
    assert_eq!(survey.relation(baile_beag, ballybeg)?, Relation::Different);
    Ok(())
}
```

The ids of records and answers are your own, such as database keys. Any id is a record, in a group of its
own until an answer says otherwise. The library can't tell a mistyped id from a real one, so check that
yourself.

### The calls

| Call | What it does |
|-|-|
| `suggest(pairs)` | Adds scored pairs to ask about, or scores them again |
| `next_question()` | The open pair with the highest score, if there is one. Put-off pairs come last |
| `answer(answer)` | Takes in same, different or unsure about any pair, or refuses it |
| `change(id, reply)` | Gives an answer another reply and returns it as it was, or refuses that |
| `withdraw(id)` | Takes an answer back |
| `if_withdrawn(id)` | What that would undo: the answer's sides, and the pairs that would reopen |
| `suspects(likely)` | The answers that deserve a second look |
| `groups()`, `group(record)` | The groups of two or more records, or one record's group |
| `relation(a, b)` | Same, different or unknown |
| `explain(a, b)` | A shortest chain of answers that settles a pair |
| `different_from(record)` | The groups that are known to be other places |
| `open_questions()` | Every open pair, in that order. One answer may settle several, so ask by `next_question` |
| `doubts()` | The unsure answers that nothing has settled since |
| `doubts_between(a, b)` | Those of them that have one record in a's group and the other in b's |
| `answers()` | The answers that stand |

### The order of the questions

The likeliest pairs are asked first, since groups that grow early let one answer settle many pairs. Only
suggested pairs are asked, so other pairs may still be unknown when no question is left.

Apart from putting off, only the score and the ids decide the order, so good scores are your job.
Spelling is a poor score where many places share a name: with 20 places of one name, it took 820
questions where 250 would do. Use whatever else you know, such as the parish.

### When the researcher is unsure

A put-off pair is still asked, since another spelling may settle it, but only when no other question is
left. So if `doubts_between` isn't empty for the next question, only put-off questions remain, and the
researcher can stop. The very pair that someone was unsure of isn't asked again until that answer is
changed or withdrawn.

### When an answer or a change is refused

An answer that contradicts earlier ones is refused, and nothing is inferred from it. To leave a
dispute open, keep the refused answer yourself.

A changed answer keeps its id and its records. **A change is refused too if the new reply contradicts
the other answers.** It fails with `ChangeRefusal::Contradiction` and their chain, and the old reply
stands. So to reverse a slip that was given twice, change one of the two to "unsure", which is never
refused, and then give each its right reply. Both keep their ids. A missing id gives
`ChangeRefusal::NoSuchAnswer`.

## Store and recover a survey

To carry on later, store `answers()` and the latest score of each pair, and give them to a new survey in
any order. It's safer to keep your stored answers up to date as you go:

- Store each answer once it's accepted.
- **Delete it when it's withdrawn.** Otherwise the new survey would take the withdrawn answer, and might
  refuse its correction.
- **Overwrite its reply when a change succeeds,** under the same id, and leave it alone when a change is
  refused. Don't store the change as a second answer, since a new survey refuses an id that's in use.
  The survey forgets the old reply, so if your notes need it, keep what `change` returns apart from the
  stored answers.

### If memory runs out

**Store as you go, since running out of memory can close a survey and lose all that it held.** The
system's own memory limit can do that even if you set none with the crate's `stet::Limits`. It can
happen in `suggest`, `answer`, `change` or `withdraw`, and even in an edit that would have been refused.

- **To tell,** look at `handles_closed` in the call's `stet::CallError`. `suggest` returns that itself,
  and the other three return it in `stet::Error::Call`. Its kind is `TooLarge`, and its message names
  `Limits::memory` whichever limit was reached. Every later call fails with the kind `HandleClosed`.
- **To recover,** drop the survey, and give your stored answers and scores to a new one. The edit that
  was stopped wasn't accepted, so don't store it. Free some memory or raise the limit before you try it
  again.

If the system ends your whole program instead, recover in the same way when it next starts.

## Check for slips

Only open pairs are asked, so a wrong answer is hardly ever contradicted. The scores can still point
to it.

A "same" or "different" answer **stands alone** if its two records would be unknown to each other
without it. Its **sides** are the groups that they would then have. You choose a score, `likely`, and
a suggested pair looks like one place if it scores at least that, and otherwise like two. Each pair
with a record in each side then counts for the answer or against it. A **suspect** is an answer that
stands alone and has more pairs against it than for it. The greatest lead is listed first.

In a round of checking, the researcher changes or withdraws each suspect that's wrong, and gives each
that's right again under a new id, so that neither stands alone. Any of those can change the list, so
ask for it again afterward.

```rust
use stet_sameplace::{Answer, AnswerId, Question, RecordId, Reply, Survey};

fn main() -> Result<(), Box<dyn std::error::Error>> {
    let pair = |a, b, score| Question { first: RecordId(a), second: RecordId(b), score };
    let same = |id, a, b| {
        Answer { id: AnswerId(id), first: RecordId(a), second: RecordId(b), reply: Reply::Same }
    };
    let mut survey = Survey::new()?;
    survey.suggest(&[pair(1, 2, 90), pair(3, 4, 90), pair(2, 3, 70), pair(5, 6, 50)])?;
    survey.suggest(&[pair(2, 4, 40), pair(1, 3, 30), pair(1, 4, 20), pair(7, 8, 10)])?;
    for answer in [same(1, 1, 2), same(2, 3, 4), same(3, 3, 2), same(4, 5, 6), same(5, 7, 8)] {
        survey.answer(&answer)?;
    }

    // Three of the four pairs across answer 3 look like two places.
    let suspects = survey.suspects(60)?;
    assert_eq!(suspects.iter().map(|each| each.answer.id.0).collect::<Vec<_>>(), [3, 1, 2, 4, 5]);
    assert_eq!((suspects[0].pairs_against, suspects[0].pairs_for), (3, 1));

    // Show the researcher what withdrawing it would undo.
    let preview = survey.if_withdrawn(AnswerId(3))?;
    let sides = preview.sides.expect("a suspect stands alone");
    assert_eq!(sides.first, [RecordId(3), RecordId(4)]);
    assert_eq!(sides.second, [RecordId(1), RecordId(2)]);

    // It was a slip. Its pairs are asked again, and answers 1 and 2 are cleared with it.
    survey.withdraw(AnswerId(3))?;
    assert_eq!(survey.open_questions()?, preview.reopened);

    // Answer 5 was a slip too, and the researcher knows the right reply. It keeps its number.
    let earlier = survey.change(AnswerId(5), Reply::Different)?;
    assert_eq!(earlier, same(5, 7, 8));
    assert!(survey.answers()?.contains(&Answer { reply: Reply::Different, ..earlier }));

    // The suspect that's left is right, so the researcher gives it again.
    let right = survey.suspects(60)?[0].answer;
    survey.answer(&Answer { id: AnswerId(6), ..right })?;
    assert!(survey.suspects(60)?.is_empty());
    Ok(())
}
```

Suspects are a report, and never become questions. It has limits:

- **A suspect may be right.** The scores may be what's wrong, or a slip nearby may be to blame.
- **A slip is missed if the scores agree with it,** or are evenly split, or no pair across it was
  suggested.
- **A slip is missed if other answers back it,** as a repeat of it or a ring of "same" answers does.

## How it does on a large survey

### The questions that it asks

A simulated survey of 300,000 records and 1.35 million noisily scored pairs took 277,088 questions, where
the fewest possible is 270,000. With random scores it took 408,847. When 5% of the records always got
"unsure", it took 397,902, and every useful answer came before the last 95,889, which were put off.

### The slips that it finds

In the simulated survey of 300,000 records, with 2% wrong answers, 6,109 of 60,000 places came out
wrong. Its scores are poor, so `suspects` listed 31,877 of the 281,589 answers, which held 3,622 of
the 5,642 slips. Withdrawing those slips and answering 3,893 more questions left 1,910 places wrong.

### Time and memory

Loading that survey's pairs and taking all of the answers took about 3 seconds, or about 4 with the unsure
records. The whole test used about 550 MB.

A withdrawal or a chain only looks at the groups involved, with their answers and pairs. Withdrawing a
"same" answer from a chain of 100,000 records took 50 ms. In a group of 1,000 with every pair suggested,
it took about 35 ms to split off one record, and 0.2 seconds to split the group in half. Withdrawing an
"unsure" or a "different" answer only goes through the one of its two groups that has fewer records and
pairs, whichever you named first.

A change is a withdrawal and an answer, and takes about as long as the two, even if it's refused. A chain
is sought from both of its ends, so the order of the records hardly matters to a refusal either.

`suspects` reads the whole survey, which took under a second. A group of n records with m pairs
and answers takes time in proportion to m log n at most, and memory in proportion to m while it's
checked. So with every pair suggested, the time grows about as the square of the group's size: it was
0.2 seconds for 1,000 records, 1 for 2,000 and 5 for 4,000. One group of 300,000 with 1.35 million
pairs took about 2 seconds.

`if_withdrawn` looks at what the withdrawal would, and also lists the sides, which **takes time in
proportion to their size.** So it can take far longer than the withdrawal. For a lone record that's
"different" from a group of 300,001, the preview took about 1 ms, and the withdrawal under 0.01 ms. It
doesn't show pairs that are open already and would only stop being put off.

## What's proved

Stet's prover has checked that these hold after any series of calls.
[src/meaning.stet](src/meaning.stet) has the exact definitions, and the claims are in
[sameplace.stet](sameplace.stet), [src/foresight.stet](src/foresight.stet),
[src/history.stet](src/history.stet) and [src/worlds.stet](src/worlds.stet).

- Two records are in one group exactly when a chain of standing "same" answers joins them. They're
  known to differ exactly when a standing "different" answer links their groups. Scores change
  neither.
- If the answers are true, so is every inference. And nothing more could be inferred: an unknown pair
  could be one place or two, with every answer still true.
- `groups` lists exactly the groups of two or more records. `different_from` lists exactly the groups
  that are known to differ from the record's, including groups of one. Each group is listed whole.
- The next question is an open pair, and there is one while any pair is open. `open_questions` lists
  exactly the open pairs, with their latest scores, and starts with the next question.
- Put-off pairs come after all the other open pairs. Within each of those two parts, higher scores
  come first, and then lower ids.
- An unsure answer changes no group and no known difference. `doubts` lists exactly those whose pairs
  are still unsettled, and `doubts_between` exactly those of them that link the two groups. For an
  open pair, it's empty exactly when the pair isn't put off. For a settled pair, it's always empty.
- An answer is refused exactly when the standing answers settle the opposite, or its id is in use. A
  refusal changes nothing, and no group holds two records that a standing answer says are different.
- Every settled pair has a chain, and so does every contradiction. It leads from the one record to
  the other by standing answers. They're all "same", apart from exactly one "different" if the
  records differ. No such chain is shorter.
- A withdrawal removes just that answer, and leaves no trace. Two surveys with the same standing
  answers and scores give the same result from every call that reads them, down to which of several
  equally short chains is shown.
- A change gives just that answer the new reply, with the same id and records in the same order, and
  returns it as it was. No other answer and no score changes. So the old reply leaves no trace: every
  call that reads the survey gives what a new one would, with those answers and scores. Giving an
  answer the reply that it already has succeeds, and changes nothing.
- A change is refused exactly when no such answer stands, or the other answers settle the opposite. It
  then names the id, or gives a shortest chain of those others, and the same answers stand as before.
- `if_withdrawn` shows what `withdraw` then does. Its pairs are just those that `open_questions`
  gains, in the same order. It gives sides exactly when the answer stands alone, and they're the
  groups that its two records then have. It fails exactly when `withdraw` would.
- `suspects` lists every suspect and nothing else, as it was given and with the right counts. The
  greatest lead comes first, and then the lower id. It never lists an answer that another standing
  answer repeats, or one that all the scores agree with.
- `if_withdrawn` and `suspects` only read the survey. The compiler lets neither change it.
- A new survey accepts all of another's standing answers, in any order.
- No list repeats an item. A group's records are in order of id, and so are `answers`, `doubts` and
  `doubts_between`. Groups are in order of their lowest ids.
- Every call ends, and none can panic.

### Where the proofs stop

- The proofs don't cover running out of memory or time. If the system's memory limit, or `Limits` that
  you set, stop an edit, **the survey may be closed, and all that it held lost.** A call that only reads
  leaves it open. [If memory runs out](#if-memory-runs-out) says how to tell and recover.
- If a refusal's chain doesn't fit in your memory limit, `answer` or `change` gives `AnswerLost` in
  its place. The answer or the change was still refused.
- The proofs rely on the claims of Stet's own lists, maps and sorts.

## What's only tested

- Tests measure how many questions the order saves, how many slips are found and how long calls take.
  The first two depend on your scores.
- Swapping the records of an "unsure" or a "different" answer hardly changes how long it takes to
  withdraw or change it. The tests time that for 1,000 records, and compare the memory that each order
  allocates for random groups of many shapes.
- Tests check the wording of errors.
- Tests in Rust cover the small caller, the passing of values to and from Rust, and what a stopped call
  does to a survey. `sh test/hosts.sh` runs them, and the two programs above. They stop calls by
  `Limits`. The system's own memory limit was only tried by hand.

The tests also compare the library with a model that tries every way of giving six records their
places. Longer runs with 24 records compare it with a plain search, with a survey that never had the
withdrawn answers or the old replies, and with what really withdrawing each answer does.

To check everything, run `stet prove --thorough` and then `stet test --thorough --scripts`.
