//! Calls the built library as a survey's program would.

use stet_sameplace::{stet, Answer, AnswerId, RecordId, Refusal, Reply, Survey};

fn said(id: u64, first: u64, reply: Reply, second: u64) -> Answer {
    Answer { id: AnswerId(id), first: RecordId(first), second: RecordId(second), reply }
}

fn survey_of(answers: &[Answer]) -> Survey {
    let mut survey = Survey::new().unwrap();
    for answer in answers {
        survey.answer(answer).unwrap();
    }
    survey
}

#[test]
fn any_u64_is_an_id() {
    let survey = survey_of(&[said(u64::MAX, u64::MAX, Reply::Same, 0)]);
    assert_eq!(survey.groups().unwrap(), [[RecordId(0), RecordId(u64::MAX)]]);
}

#[test]
fn a_refusal_arrives_as_its_own_type() {
    let mut survey = survey_of(&[said(1, 1, Reply::Same, 2)]);
    let error = survey.answer(&said(1, 2, Reply::Same, 3)).unwrap_err();
    assert_eq!(error.to_string(), "there's already an answer 1");
    assert!(matches!(error, stet::Error::Failed(Refusal::IdInUse(AnswerId(1)))));
}
