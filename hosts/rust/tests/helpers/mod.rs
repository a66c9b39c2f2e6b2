//! Short ways to write a test's answers and pairs, and to draw numbers.

// Each test file is a crate of its own, and uses only some of these.
#![allow(dead_code)]

use stet_sameplace::{Answer, AnswerId, Question, RecordId, Reply};

pub fn said(id: u64, first: u64, reply: Reply, second: u64) -> Answer {
    Answer { id: AnswerId(id), first: RecordId(first), second: RecordId(second), reply }
}

pub fn pair(first: u64, second: u64, score: i64) -> Question {
    Question { first: RecordId(first), second: RecordId(second), score }
}

/// Returns every pair of the records below `size`.
pub fn every_pair(size: u64, score: fn(u64, u64) -> i64) -> Vec<Question> {
    (0..size).flat_map(|b| (0..b).map(move |a| pair(a, b, score(a, b)))).collect()
}

/// A random generator that gives the same numbers for the same seed.
pub struct Random {
    state: u64,
}

impl Random {
    pub fn new(seed: u64) -> Random {
        Random { state: seed }
    }

    pub fn below(&mut self, limit: usize) -> usize {
        self.state = self.state.wrapping_mul(6364136223846793005).wrapping_add(1442695040888963407);
        (self.state >> 33) as usize % limit
    }
}
