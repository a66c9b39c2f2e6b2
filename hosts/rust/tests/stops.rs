//! Stops calls by a limit on their memory, to show what the README says becomes of the survey.

mod helpers;

use helpers::{pair, said};
use stet_sameplace::stet::{self, ErrorKind, Limits};
use stet_sameplace::{AnswerId, ChangeRefusal, Question, RecordId, Refusal, Reply, Survey};

const LAST: u64 = 10_000;

fn long_chain() -> Survey {
    let mut survey = Survey::new().unwrap();
    (0..LAST).for_each(|n| survey.answer(&said(n, n, Reply::Same, n + 1)).unwrap());
    survey
}

#[test]
fn a_refusal_with_a_long_chain_leaves_the_survey_open() {
    let mut survey = long_chain();
    let before = survey.answers().unwrap();
    let error = survey.answer(&said(LAST, 0, Reply::Different, LAST)).unwrap_err();
    let stet::Error::Failed(Refusal::Contradiction(chain)) = error else { panic!("{error}") };
    assert!(chain.iter().map(|link| link.answer.0).eq(0..LAST));
    assert!(survey.answers().unwrap() == before);
}

#[test]
fn an_answer_is_still_refused_if_its_chain_is_too_large_to_return() {
    let mut survey = long_chain();
    let before = survey.answers().unwrap();
    let contradiction = said(LAST, 0, Reply::Different, LAST);
    let error = Limits::new().memory(1_000).run(|| survey.answer(&contradiction)).unwrap_err();
    let stet::Error::Call(error) = error else { panic!("{error}") };
    assert_eq!((error.kind, error.handles_closed), (ErrorKind::AnswerLost, false));
    assert!(survey.answers().unwrap() == before);
}

#[test]
fn a_change_that_a_long_ring_refuses_leaves_the_old_reply() {
    let mut survey = long_chain();
    survey.answer(&said(LAST, 0, Reply::Same, LAST)).unwrap();
    let before = survey.answers().unwrap();
    let error = survey.change(AnswerId(LAST), Reply::Different).unwrap_err();
    let stet::Error::Failed(ChangeRefusal::Contradiction(chain)) = error else { panic!("{error}") };
    assert!(chain.iter().map(|link| link.answer.0).eq(0..LAST));
    assert!(survey.answers().unwrap() == before);

    // It's the same if the chain is too large to return.
    let outcome =
        Limits::new().memory(1_000).run(|| survey.change(AnswerId(LAST), Reply::Different));
    let Err(stet::Error::Call(error)) = outcome else { panic!("{outcome:?}") };
    assert_eq!((error.kind, error.handles_closed), (ErrorKind::AnswerLost, false));
    assert!(survey.answers().unwrap() == before);
}

#[test]
fn a_read_that_is_stopped_leaves_the_survey_open() {
    let survey = long_chain();
    let outcome = Limits::new().memory(50_000).run(|| survey.explain(RecordId(0), RecordId(LAST)));
    let error = outcome.unwrap_err();
    assert_eq!((error.kind, error.handles_closed), (ErrorKind::TooLarge, false));
    assert_eq!(survey.answers().unwrap().len() as u64, LAST);
}

#[test]
fn an_edit_that_is_stopped_closes_the_survey() {
    // The pairs fit in the limit, so the call begins. What it keeps about them doesn't.
    let pairs: Vec<Question> = (0..100_000).map(|n| pair(n, n + 1, 0)).collect();
    let mut survey = Survey::new().unwrap();
    let error = Limits::new().memory(4_000_000).run(|| survey.suggest(&pairs)).unwrap_err();
    assert_eq!((error.kind, error.handles_closed), (ErrorKind::TooLarge, true));
    assert_eq!(survey.answers().unwrap_err().kind, ErrorKind::HandleClosed);
}
