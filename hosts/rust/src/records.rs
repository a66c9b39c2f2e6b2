//! The survey's own part: its records, and a guess at which of them are alike.

use stet_sameplace::{Question, RecordId};

/// Made-up records from one parish. A record's id is its position here, counting from 1.
const RECORDS: &[(&str, &str)] = &[
    ("An Baile Beag", "local speaker"),
    ("Ballybeg", "1838 map"),
    ("Ballibegg", "1659 census"),
    ("Ballybog", "1780 rental"),
    ("An Cnoc Mór", "local speaker"),
    ("Knockmore", "1838 map"),
    ("Knockmoore", "1659 census"),
    ("Cill Mhór", "local speaker"),
    ("Kilmore", "1838 map"),
];

/// Pairs that are less alike than this, in percent, aren't worth the researcher's time.
const LEAST_SCORE: i64 = 40;

/// Spellings that sound alike, in the order that they're replaced.
const SOUNDS: &[(&str, &str)] = &[
    ("á", "a"),
    ("é", "e"),
    ("í", "i"),
    ("ó", "o"),
    ("ú", "u"),
    ("ck", "c"),
    ("k", "c"),
    ("y", "i"),
    ("mh", "m"),
    (" ", ""),
];

pub fn ids() -> impl Iterator<Item = RecordId> {
    (1..=RECORDS.len() as u64).map(RecordId)
}

pub fn describe(id: RecordId) -> String {
    let (name, source) = RECORDS[id.0 as usize - 1];
    format!("#{} {name} ({source})", id.0)
}

pub fn likely_pairs() -> Vec<Question> {
    let mut pairs = Vec::new();
    for (first, (a, _)) in ids().zip(RECORDS) {
        for (second, (b, _)) in ids().zip(RECORDS).filter(|(second, _)| first.0 < second.0) {
            let score = likeness(a, b);
            if score >= LEAST_SCORE {
                pairs.push(Question { first, second, score });
            }
        }
    }
    pairs
}

/// Returns how much of the longer name is left alone in editing one into the other, in percent.
fn likeness(a: &str, b: &str) -> i64 {
    let (a, b) = (simplify(a), simplify(b));
    100 - (100 * edit_distance(&a, &b) / a.len().max(b.len())) as i64
}

fn simplify(name: &str) -> Vec<char> {
    let mut name = name.trim_start_matches("An ").to_lowercase();
    for (spelling, sound) in SOUNDS {
        name = name.replace(spelling, sound);
    }
    let mut letters: Vec<char> = name.chars().collect();
    letters.dedup();
    letters
}

fn edit_distance(a: &[char], b: &[char]) -> usize {
    let mut above: Vec<usize> = (0..=b.len()).collect();
    for (i, x) in a.iter().enumerate() {
        let mut row = vec![i + 1];
        for (j, y) in b.iter().enumerate() {
            row.push((above[j] + usize::from(x != y)).min(above[j + 1] + 1).min(row[j] + 1));
        }
        above = row;
    }
    above[b.len()]
}
