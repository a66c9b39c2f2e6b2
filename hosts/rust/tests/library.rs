//! Calls the built library as a survey's program would.

mod helpers;

use helpers::{every_pair, said};
use std::{sync::Mutex, thread};
use stet_sameplace::{
    stet, Answer, AnswerId, ChangeRefusal, Question, RecordId, Refusal, Reply, Survey,
};

fn survey_of(answers: &[Answer]) -> Survey {
    let mut survey = Survey::new().unwrap();
    for answer in answers {
        survey.answer(answer).unwrap();
    }
    survey
}

#[test]
fn any_u64_is_an_id() {
    let survey = survey_of(&[said(u64::MAX, u64::MAX, Reply::Same, 0)]);
    assert_eq!(survey.groups().unwrap(), [[RecordId(0), RecordId(u64::MAX)]]);
}

#[test]
fn a_refusal_arrives_as_its_own_type() {
    let mut survey = survey_of(&[said(1, 1, Reply::Same, 2)]);
    let error = survey.answer(&said(1, 2, Reply::Same, 3)).unwrap_err();
    assert_eq!(error.to_string(), "there's already an answer 1");
    assert!(matches!(error, stet::Error::Failed(Refusal::IdInUse(AnswerId(1)))));
}

#[test]
fn a_change_of_a_missing_answer_names_its_id() {
    let error = Survey::new().unwrap().change(AnswerId(9), Reply::Same).unwrap_err();
    assert_eq!(error.to_string(), "there's no answer 9 to change");
    assert!(matches!(error, stet::Error::Failed(ChangeRefusal::NoSuchAnswer(AnswerId(9)))));
}

/// Pairs of records 0 to 11, with scores that have little to do with the truth.
fn all_pairs() -> Vec<Question> {
    every_pair(12, |a, b| (a * b % 7) as i64)
}

#[test]
fn a_survey_is_rebuilt_from_its_answers_and_pairs() {
    let mut survey = Survey::new().unwrap();
    survey.suggest(&all_pairs()).unwrap();
    for id in 0..14 {
        let next = survey.next_question().unwrap().unwrap();
        let reply = [Reply::Same, Reply::Different, Reply::Unsure][id as usize % 3];
        survey.answer(&said(id, next.first.0, reply, next.second.0)).unwrap();
    }
    survey.withdraw(AnswerId(3)).unwrap();

    let mut saved = survey.answers().unwrap();
    saved.reverse();
    let mut rebuilt = survey_of(&saved);
    rebuilt.suggest(&all_pairs()).unwrap();

    assert_eq!(rebuilt.groups().unwrap(), survey.groups().unwrap());
    assert_eq!(rebuilt.open_questions().unwrap(), survey.open_questions().unwrap());
    for Question { first, second, .. } in all_pairs() {
        assert_eq!(rebuilt.explain(first, second).unwrap(), survey.explain(first, second).unwrap());
    }
}

#[test]
fn of_two_researchers_who_disagree_at_once_one_is_refused() {
    let survey = Mutex::new(Survey::new().unwrap());
    let answer_all = |first_id: u64, reply: Reply| {
        for n in 0..1_000 {
            let outcome =
                survey.lock().unwrap().answer(&said(first_id + n, 2 * n, reply, 2 * n + 1));
            if let Err(error) = outcome {
                let stet::Error::Failed(Refusal::Contradiction(chain)) = error else {
                    panic!("{error}");
                };
                assert!(matches!(&chain[..], [link] if link.answer.0 % 1_000 == n));
            }
        }
    };
    thread::scope(|scope| {
        scope.spawn(|| answer_all(0, Reply::Same));
        scope.spawn(|| answer_all(1_000, Reply::Different));
    });

    let survey = survey.into_inner().unwrap();
    let answers = survey.answers().unwrap();
    assert_eq!(answers.len(), 1_000);
    let merged = answers.iter().filter(|answer| answer.reply == Reply::Same).count();
    assert_eq!(survey.groups().unwrap().len(), merged);
}

#[test]
fn of_two_researchers_who_settle_a_doubt_differently_at_once_one_is_refused() {
    // Answers n and 1,000 + n are about the same pair.
    let doubt = |id| said(id, id % 1_000 * 2, Reply::Unsure, id % 1_000 * 2 + 1);
    let survey = Mutex::new(survey_of(&(0..2_000).map(doubt).collect::<Vec<_>>()));
    let change_all = |first_id: u64, reply: Reply| {
        for id in first_id..first_id + 1_000 {
            match survey.lock().unwrap().change(AnswerId(id), reply) {
                Ok(earlier) => assert_eq!(earlier, doubt(id)),
                Err(stet::Error::Failed(ChangeRefusal::Contradiction(chain))) => {
                    assert!(matches!(&chain[..], [link] if link.answer.0 == (id + 1_000) % 2_000))
                }
                Err(other) => panic!("{other}"),
            }
        }
    };
    thread::scope(|scope| {
        scope.spawn(|| change_all(0, Reply::Same));
        scope.spawn(|| change_all(1_000, Reply::Different));
    });

    let answers = survey.into_inner().unwrap().answers().unwrap();
    assert_eq!(answers.len(), 2_000);
    for (one, other) in answers.iter().zip(&answers[1_000..]) {
        let replies = (one.reply, other.reply);
        assert!(matches!(
            replies,
            (Reply::Same, Reply::Unsure) | (Reply::Unsure, Reply::Different)
        ));
    }
}
