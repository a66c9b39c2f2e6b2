# sameplace

A library, called from Rust, that works out which historical name records mean one place. Your
program keeps the records and scores the pairs that look alike. The library chooses which pair to
ask a researcher about, infers what it can from the answers, and shows the chain of answers behind
each inference. Any answer can be withdrawn.

## Try it

```sh
stet release sameplace.stet --lib rust -o dist/rust
cargo run --manifest-path hosts/rust/Cargo.toml
```

That builds the crate, and runs a small caller that asks you about nine made-up records.
[hosts/rust/tests/session.txt](hosts/rust/tests/session.txt) shows what it prints in a session, and
[put_off.txt](hosts/rust/tests/put_off.txt) beside it shows one with "unsure" answers.

## Use it

Add `stet_sameplace = { path = "dist/rust" }` to your dependencies. The ids of records and answers
are your own, such as database keys.

```rust
use stet_sameplace::{stet, Answer, AnswerId, Question, RecordId, Refusal, Relation, Reply, Survey};

fn main() -> Result<(), Box<dyn std::error::Error>> {
    let (baile_beag, ballybeg, ballibegg) = (RecordId(1), RecordId(2), RecordId(3));
    let mut survey = Survey::new()?;
    survey.suggest(&[
        Question { first: ballybeg, second: ballibegg, score: 90 },
        Question { first: baile_beag, second: ballybeg, score: 70 },
        Question { first: baile_beag, second: ballibegg, score: 60 },
    ])?;

    let mut asked = 0;
    while let Some(Question { first, second, .. }) = survey.next_question()? {
        asked += 1;
        let reply = Reply::Same; // Ask your researcher here.
        survey.answer(&Answer { id: AnswerId(asked), first, second, reply })?;
    }
    assert_eq!(asked, 2); // The third pair was inferred.
    assert_eq!(survey.groups()?, [[baile_beag, ballybeg, ballibegg]]);

    // An answer that contradicts earlier ones is refused, with the chain that it contradicts.
    let (first, second) = (baile_beag, ballibegg);
    let correction = Answer { id: AnswerId(3), first, second, reply: Reply::Different };
    let Err(stet::Error::Failed(Refusal::Contradiction(chain))) = survey.answer(&correction) else {
        panic!("it should be refused");
    };
    assert_eq!(chain.iter().map(|link| link.answer.0).collect::<Vec<_>>(), [2, 1]);

    // The researcher decides which was wrong.
    survey.withdraw(AnswerId(2))?;
    survey.answer(&correction)?;
    assert_eq!(survey.relation(baile_beag, ballybeg)?, Relation::Different);
    Ok(())
}
```

| Call | What it does |
|-|-|
| `suggest(pairs)` | Adds scored pairs to ask about, or scores them again |
| `next_question()` | The open pair with the highest score, if there is one. Put-off pairs come last |
| `answer(answer)` | Takes in same, different or unsure about any pair, or refuses it |
| `withdraw(id)` | Takes an answer back |
| `groups()`, `group(record)` | The groups of two or more records, or one record's group |
| `relation(a, b)` | Same, different or unknown |
| `explain(a, b)` | A shortest chain of answers that settles a pair |
| `different_from(record)` | The groups that are known to be other places |
| `open_questions()` | Every open pair, in that order. One answer may settle several, so ask by `next_question` |
| `doubts()` | The unsure answers that nothing has settled since |
| `doubts_between(a, b)` | Those of them that have one record in a's group and the other in b's |
| `answers()` | The answers that stand |

An open pair is **put off** while a standing "unsure" answer has one record in each of its two groups.
It's still asked, since another spelling may settle it, but only when no other question is left. So
if `doubts_between` isn't empty for the next question, only put-off questions remain, and the
researcher can stop. The very pair that someone was unsure of isn't asked again until that answer is
withdrawn.

An answer that contradicts earlier ones is refused, and nothing is inferred from it. To leave a
dispute open, keep the refused answer yourself.

The library saves nothing. To carry on later, store `answers()` and the latest score of each pair,
and give them to a new survey in any order. Or store each answer once it's accepted, and **delete it
when it's withdrawn.** Otherwise the new survey would take the withdrawn answer, and might refuse its
correction.

The likeliest pairs are asked first, since groups that grow early let one answer settle many pairs.
In a simulated survey of 300,000 records and 1.35 million noisily scored pairs, that took 277,088
questions, where the fewest possible is 270,000. Random scores took 408,847. When 5% of the records
always got "unsure", it took 397,902, and every useful answer came before the last 95,889, which were
put off.

Apart from putting off, only the score and the ids decide the order, so good scores are your job.
Spelling is a poor score where many places share a name: with 20 places of one name, it took 820
questions where 250 would do. Use whatever else you know, such as the parish.

Loading those pairs and taking all of the answers took about 3 seconds, and the whole test about
550 MB. With the unsure records, it took about 4 seconds. A withdrawal or a chain only looks at the
groups involved, with their answers and pairs. Withdrawing from a chain of 100,000 records took
50 ms, and from a group of 1,000 with every pair suggested, about 35 ms.

## What's proved

These hold after any series of calls. [src/meaning.stet](src/meaning.stet) defines the terms, and the
claims are in [sameplace.stet](sameplace.stet), [src/history.stet](src/history.stet) and
[src/worlds.stet](src/worlds.stet).

- Two records are in one group exactly when a chain of standing "same" answers joins them. They're
  known to differ exactly when a standing "different" answer links their groups. Scores change
  neither.
- If the answers are true, so is every inference. And nothing more could be inferred: an unknown pair
  could be one place or two, with every answer still true.
- `groups` lists exactly the groups of two or more records. `different_from` lists exactly those that
  are known to differ from the record's, each one whole.
- The next question is a suggested pair that the answers don't settle and that nobody was unsure of.
  There's no next question only when no such pair is left. `open_questions` lists those pairs and no
  others, whether or not they're put off, with their latest scores. It starts with the next question.
- The next question is a put-off pair only when every open pair is. No open pair has a higher score,
  unless that pair is put off and the next question isn't.
- An unsure answer changes no group and no known difference. `doubts` lists exactly those whose pairs
  are still unsettled, and `doubts_between` exactly those of them that link the two groups. For an
  open pair, it's empty exactly when the pair isn't put off. For a settled pair, it's always empty.
- An answer is refused exactly when the standing answers settle the opposite, or its id is in use. A
  refusal changes nothing, and no group holds two records that a standing answer says are different.
- Every settled pair has a chain, and so does every contradiction. It leads from the one record to
  the other by standing answers. They're all "same", apart from exactly one "different" if the
  records differ. No such chain is shorter.
- A withdrawal removes just that answer, and leaves no trace. Two surveys with the same standing
  answers and scores give the same result from every call that reads them, down to which of several
  equally short chains is shown.
- A new survey accepts all of another's standing answers, in any order.
- No list repeats an item. Records and answers are in order of id, groups in order of their lowest
  ids. Questions that are put off follow the others, and each part is in order of score and then of
  ids.
- Every call ends, and none can panic.

### Where the proofs stop

- The proofs don't cover running out of memory or time. If `Limits` that you set stop `suggest`,
  `answer` or `withdraw`, **the survey may be closed, and all that it held lost.** The error's
  `handles_closed` says so. So keep your stored answers up to date as you go, and build it again from
  them. A call that only reads leaves it open.
- If a refusal's chain doesn't fit in your memory limit, `answer` gives `AnswerLost` in its place. The
  answer was still refused.
- The proofs rely on the claims of Stet's own lists, maps and sorts.

## What's only tested

- How many questions the order saves, which depends on your scores, and how long calls take.
- The wording of errors.
- The Rust caller, the passing of values to and from Rust, and what a stopped call does to a survey.
  `sh test/hosts.sh` runs those tests, and the example above.

The tests also compare the library with a model that tries every way of giving six records their
places. Longer runs with 24 records compare it with a plain search, and with a survey that never had
the withdrawn answers.
