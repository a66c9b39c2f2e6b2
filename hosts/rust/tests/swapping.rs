//! Times edits with an answer's two records swapped. Use --nocapture to see the times.

mod helpers;

use helpers::{every_pair, said};
use std::time::{Duration, Instant};
use stet_sameplace::{Answer, RecordId, Reply, Survey};

const SIZE: u64 = 1_000;

/// Returns answer n, with record 0 first and then with record n first.
fn both_ways(n: u64, reply: Reply) -> [Answer; 2] {
    [said(n, 0, reply, n), said(n, n, reply, 0)]
}

/// Uses `make_same` to turn each answer about record 0 into "same", in a survey for each order.
fn join_both_ways(reply: Reply, make_same: impl Fn(&mut Survey, Answer)) {
    let pairs = every_pair(SIZE, |_, _| 50);
    let mut surveys = [0, 1].map(|order| {
        let mut survey = Survey::new().unwrap();
        survey.suggest(&pairs).unwrap();
        (1..SIZE).for_each(|n| survey.answer(&both_ways(n, reply)[order]).unwrap());
        survey
    });

    // The two take turns, so that a busy machine slows them alike.
    let mut times = [Duration::ZERO; 2];
    for n in 1..SIZE {
        for order in [0, 1] {
            let start = Instant::now();
            make_same(&mut surveys[order], both_ways(n, reply)[order]);
            times[order] += start.elapsed();
        }
    }

    for (order, survey) in surveys.iter().enumerate() {
        assert!(survey.groups().unwrap() == [(0..SIZE).map(RecordId).collect::<Vec<_>>()]);
        assert_eq!(survey.open_questions().unwrap(), []);
        assert_eq!(survey.answers().unwrap()[6], both_ways(7, Reply::Same)[order]);
    }
    println!("from {reply:?}: {times:.1?}");
    let is_quick = |order: usize| times[order] < times[1 - order].mul_f64(2.5);
    assert!(is_quick(0) && is_quick(1), "from {reply:?}: {times:.1?}");
}

#[test]
fn changes_take_about_as_long_whichever_record_comes_first() {
    for reply in [Reply::Unsure, Reply::Different] {
        join_both_ways(reply, |survey, answer| {
            assert_eq!(survey.change(answer.id, Reply::Same).unwrap(), answer);
        });
    }
}

#[test]
fn withdrawals_take_about_as_long_whichever_record_comes_first() {
    for reply in [Reply::Unsure, Reply::Different] {
        join_both_ways(reply, |survey, answer| {
            assert_eq!(survey.withdraw(answer.id).unwrap(), answer);
            survey.answer(&Answer { reply: Reply::Same, ..answer }).unwrap();
        });
    }
}
