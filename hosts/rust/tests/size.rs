//! Runs surveys of a national size, and of awkward shapes. Use --nocapture to see the times.

mod helpers;

use helpers::{every_pair, pair, said, Random};
use std::time::Instant;
use stet_sameplace::{Answer, AnswerId, Question, RecordId, Relation, Reply, Sides, Survey};

fn timed<T>(what: &str, work: impl FnOnce() -> T) -> T {
    let start = Instant::now();
    let result = work();
    println!("{what}: {:.1?}", start.elapsed());
    result
}

const RECORDS_PER_PLACE: u64 = 5;
const RECORDS_PER_DISTRICT: u64 = 10;

fn is_one_place(a: u64, b: u64) -> bool {
    a / RECORDS_PER_PLACE == b / RECORDS_PER_PLACE
}

/// Suggests every pair in each district. The scores of true and false pairs overlap by half.
fn noisy_pairs(records: u64) -> Vec<Question> {
    let mut random = Random::new(1);
    let mut pairs = Vec::new();
    for b in 0..records {
        for a in b - b % RECORDS_PER_DISTRICT..b {
            let score = random.below(600) as i64 + if is_one_place(a, b) { 300 } else { 0 };
            pairs.push(pair(a, b, score));
        }
    }
    pairs
}

#[test]
fn a_national_survey_is_grouped_with_few_questions() {
    let records = 300_000;
    let pairs = noisy_pairs(records);
    let mut survey = Survey::new().unwrap();
    timed("suggest", || survey.suggest(&pairs).unwrap());
    assert_eq!(timed("list open questions", || survey.open_questions().unwrap()).len(), 1_350_000);

    let mut asked = 0;
    timed("ask and answer", || {
        while let Some(Question { first, second, .. }) = survey.next_question().unwrap() {
            assert_eq!(survey.relation(first, second).unwrap(), Relation::Unknown);
            let same = is_one_place(first.0, second.0);
            let reply = if same { Reply::Same } else { Reply::Different };
            survey.answer(&said(asked, first.0, reply, second.0)).unwrap();
            asked += 1;
        }
    });

    let places = records / RECORDS_PER_PLACE;
    let fewest_possible = records - places + records / RECORDS_PER_DISTRICT;
    println!("{asked} questions, where the fewest possible is {fewest_possible}");
    assert!(asked <= fewest_possible * 105 / 100);

    let ids: Vec<RecordId> = (0..records).map(RecordId).collect();
    let truth: Vec<&[RecordId]> = ids.chunks(RECORDS_PER_PLACE as usize).collect();
    assert!(timed("list groups", || survey.groups().unwrap()) == truth);

    timed("withdraw every answer", || {
        for id in 0..asked {
            survey.withdraw(AnswerId(id)).unwrap();
        }
    });
    assert!(survey.groups().unwrap().is_empty());
    assert_eq!(survey.open_questions().unwrap().len(), pairs.len());
}

#[test]
fn records_that_nobody_can_place_hold_up_no_useful_question() {
    let records = 300_000;
    let is_obscure = |record: u64| record % 20 == 7;
    let mut survey = Survey::new().unwrap();
    survey.suggest(&noisy_pairs(records)).unwrap();

    let (mut asked, mut put_off) = (0, 0);
    timed("ask and answer, with 5% of the records unsure", || {
        while let Some(Question { first, second, .. }) = survey.next_question().unwrap() {
            let reply = if is_obscure(first.0) || is_obscure(second.0) {
                Reply::Unsure
            } else if is_one_place(first.0, second.0) {
                Reply::Same
            } else {
                Reply::Different
            };
            if survey.doubts_between(first, second).unwrap().is_empty() {
                assert_eq!(put_off, 0, "this should have come before the put-off questions");
            } else {
                assert_eq!(reply, Reply::Unsure);
                put_off += 1;
            }
            survey.answer(&said(asked, first.0, reply, second.0)).unwrap();
            asked += 1;
        }
    });
    println!("{asked} questions, of which the last {put_off} were put off");

    // No pair was lost: each obscure record was asked about with all the others in its district.
    assert_eq!(survey.doubts().unwrap().len() as u64, records / 20 * (RECORDS_PER_DISTRICT - 1));
    assert!(put_off > 0);

    let placed: Vec<RecordId> = (0..records).filter(|&n| !is_obscure(n)).map(RecordId).collect();
    let truth: Vec<&[RecordId]> = placed.chunk_by(|a, b| is_one_place(a.0, b.0)).collect();
    assert!(survey.groups().unwrap() == truth);
}

/// Asks until nothing is left, with answers' ids from `first_id`. Returns how many it asked.
fn ask_all(survey: &mut Survey, first_id: u64, mut slips: impl FnMut() -> bool) -> u64 {
    let mut asked = 0;
    while let Some(Question { first, second, .. }) = survey.next_question().unwrap() {
        let same = is_one_place(first.0, second.0) != slips();
        let reply = if same { Reply::Same } else { Reply::Different };
        survey.answer(&said(first_id + asked, first.0, reply, second.0)).unwrap();
        asked += 1;
    }
    asked
}

fn is_slip(answer: &Answer) -> bool {
    is_one_place(answer.first.0, answer.second.0) != (answer.reply == Reply::Same)
}

fn count_wrong_places(survey: &Survey, records: u64) -> usize {
    let ids: Vec<RecordId> = (0..records).map(RecordId).collect();
    let places = ids.chunks(RECORDS_PER_PLACE as usize);
    places.filter(|&place| survey.group(place[0]).unwrap() != place).count()
}

#[test]
fn a_round_of_checking_mends_most_places_in_a_national_survey() {
    let records = 300_000;
    let mut survey = Survey::new().unwrap();
    survey.suggest(&noisy_pairs(records)).unwrap();
    let mut random = Random::new(2);
    let asked = ask_all(&mut survey, 0, || random.below(50) == 0);
    let slips = survey.answers().unwrap().into_iter().filter(is_slip).count();
    let wrong_before = count_wrong_places(&survey, records);

    let suspects = timed("find suspects, with 2% wrong", || survey.suspects(450).unwrap());
    timed(&format!("preview {} suspects", suspects.len()), || {
        for suspect in &suspects {
            let preview = survey.if_withdrawn(suspect.answer.id).unwrap();

            // Nothing is in doubt, so every pair across the sides would reopen.
            let Sides { first, second } = preview.sides.unwrap();
            let touches = |side: &[RecordId], pair: &Question| {
                side.contains(&pair.first) || side.contains(&pair.second)
            };
            let across =
                preview.reopened.iter().filter(|q| touches(&first, q) && touches(&second, q));
            assert_eq!(across.count(), suspect.pairs_against + suspect.pairs_for);
        }
    });

    let found: Vec<Answer> = suspects.iter().map(|each| each.answer).filter(is_slip).collect();
    timed(&format!("withdraw {} slips", found.len()), || {
        for slip in &found {
            survey.withdraw(slip.id).unwrap();
        }
    });
    let asked_again = ask_all(&mut survey, asked, || false);
    let wrong_after = count_wrong_places(&survey, records);
    println!(
        "{slips} of {asked} answers slipped. {asked_again} more questions left {wrong_after} \
         places wrong, of {wrong_before}"
    );
    assert!(wrong_after < wrong_before / 2);
}

#[test]
fn changing_every_answer_of_a_national_survey_and_back_leaves_no_trace() {
    let pairs = noisy_pairs(300_000);
    let mut survey = Survey::new().unwrap();
    survey.suggest(&pairs).unwrap();
    ask_all(&mut survey, 0, || false);
    let (answers, groups) = (survey.answers().unwrap(), survey.groups().unwrap());

    timed("change every answer to unsure", || {
        for answer in &answers {
            assert_eq!(survey.change(answer.id, Reply::Unsure).unwrap(), *answer);
        }
    });
    assert!(survey.groups().unwrap().is_empty());
    assert_eq!(survey.doubts().unwrap().len(), answers.len());
    assert_eq!(survey.open_questions().unwrap().len(), pairs.len() - answers.len());

    timed("change them back", || {
        for answer in &answers {
            survey.change(answer.id, answer.reply).unwrap();
        }
    });
    assert!(survey.answers().unwrap() == answers && survey.groups().unwrap() == groups);
    assert_eq!(survey.next_question().unwrap(), None);
}

#[test]
fn a_large_group_with_every_pair_suggested_is_checked() {
    let size = 1_000;
    let pairs = every_pair(size, |_, _| 10);
    let mut survey = Survey::new().unwrap();
    survey.suggest(&pairs).unwrap();
    (1..size).for_each(|n| survey.answer(&said(n, n - 1, Reply::Same, n)).unwrap());

    // The group is one chain, so answer n has n records on its first side.
    let suspects = timed("check a group of 1,000", || survey.suspects(60).unwrap());
    assert_eq!(suspects.len() as u64, size - 1);
    assert_eq!(
        suspects[..3].iter().map(|each| each.answer.id.0).collect::<Vec<_>>(),
        [500, 499, 501]
    );
    for suspect in suspects {
        let n = suspect.answer.id.0;
        assert_eq!((suspect.pairs_against as u64, suspect.pairs_for), (n * (size - n), 0));
    }

    for id in [AnswerId(1), AnswerId(500)] {
        let preview = timed("preview a split of it", || survey.if_withdrawn(id).unwrap());
        let answer = timed("make that split", || survey.withdraw(id).unwrap());
        assert!(preview.reopened == survey.open_questions().unwrap());
        survey.answer(&answer).unwrap();
    }

    timed("change its middle answer", || survey.change(AnswerId(500), Reply::Different).unwrap());
    assert_eq!((survey.groups().unwrap().len(), survey.next_question().unwrap()), (2, None));
    timed("change it back", || survey.change(AnswerId(500), Reply::Same).unwrap());

    // With every pair answered too, no answer stands alone.
    for (id, pair) in (size..).zip(&pairs) {
        survey.answer(&said(id, pair.first.0, Reply::Same, pair.second.0)).unwrap();
    }
    assert!(timed("check it with every pair answered", || survey.suspects(60).unwrap()).is_empty());
}

#[test]
fn one_doubt_puts_off_every_pair_across_two_large_groups() {
    let size = 500;
    let mut survey = Survey::new().unwrap();
    (2..2 * size).for_each(|n| survey.answer(&said(n, n - 2, Reply::Same, n)).unwrap());
    let mut pairs: Vec<Question> =
        (0..size * size).map(|n| pair(n / size * 2, n % size * 2 + 1, 90)).collect();
    let other = pair(2 * size, 2 * size + 1, 10);
    pairs.push(other);
    survey.suggest(&pairs).unwrap();

    timed("put off two large groups", || survey.answer(&said(0, 0, Reply::Unsure, 1)).unwrap());
    let open = timed("list them", || survey.open_questions().unwrap());
    assert_eq!(open.len(), pairs.len() - 1);
    assert_eq!(open[..2], [other, pair(0, 3, 90)]);

    timed("bring them back", || survey.withdraw(AnswerId(0)).unwrap());
    assert_eq!(survey.next_question().unwrap(), Some(pair(0, 1, 90)));
}

#[test]
fn one_long_chain_is_explained_and_split() {
    let last = 100_000;
    let mut survey = Survey::new().unwrap();
    timed("join a long chain", || {
        (0..last).for_each(|n| survey.answer(&said(n, n, Reply::Same, n + 1)).unwrap())
    });

    let chain = timed("explain it", || survey.explain(RecordId(0), RecordId(last)).unwrap());
    assert!(chain.unwrap().iter().map(|link| link.answer.0).eq(0..last));

    // The one pair is across every link.
    survey.suggest(&[pair(0, last, 10)]).unwrap();
    let suspects = timed("check it", || survey.suspects(60).unwrap());
    assert!(suspects.iter().map(|suspect| suspect.answer.id.0).eq(0..last));

    let preview = timed("preview its split", || survey.if_withdrawn(AnswerId(49_999)).unwrap());
    timed("split it", || survey.withdraw(AnswerId(49_999)).unwrap());
    let sizes: Vec<usize> = survey.groups().unwrap().iter().map(Vec::len).collect();
    assert_eq!(sizes, [50_000, 50_001]);
    let Sides { first, second } = preview.sides.unwrap();
    assert!(survey.groups().unwrap() == [first, second]);
}

#[test]
fn a_record_with_many_differences_is_merged_often() {
    let count = 100_000;
    let mut survey = Survey::new().unwrap();
    timed("a hub", || {
        for n in 1..=count {
            survey.answer(&said(n, 0, Reply::Different, n)).unwrap();
        }
        for n in count + 1..=2 * count {
            survey.answer(&said(n, 0, Reply::Same, n)).unwrap();
        }
    });
    assert_eq!(survey.different_from(RecordId(2 * count)).unwrap().len() as u64, count);

    assert!(timed("check the hub", || survey.suspects(60).unwrap()).is_empty());
    for id in [AnswerId(1), AnswerId(2 * count)] {
        let preview = timed("preview one of its answers", || survey.if_withdrawn(id).unwrap());
        let answer = timed("withdraw that answer", || survey.withdraw(id).unwrap());
        assert_eq!(preview.sides.unwrap().second, [answer.second]);
    }
}
