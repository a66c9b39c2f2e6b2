//! Asks a researcher at the terminal which of a few name records mean one place. It saves nothing.

mod records;

use records::describe;
use std::error::Error;
use std::io::{self, BufRead};
use stet_sameplace::{
    stet, Answer, AnswerId, ChangeRefusal, Link, Preview, RecordId, Refusal, Relation, Reply,
    Survey, Suspect,
};

type Result<T> = std::result::Result<T, Box<dyn Error>>;

const HELP: &str = "\
Answer with same, different or unsure (s, d or u). Add two record numbers to answer about any pair.
You can also type: why A B, check SCORE, preview N, change N REPLY, withdraw N, groups, quit.";
const CHECK_NEEDS: &str =
    "check needs a whole number: the lowest score that looks like one place, as in check 70.";
const PREVIEW_NEEDS: &str = "preview needs the number of an answer, as in preview 3.";
const WITHDRAW_NEEDS: &str = "withdraw needs the number of an answer, as in withdraw 3.";
const CHANGE_NEEDS_NUMBER: &str = "change needs the number of an answer, as in change 3 different.";
const CHANGE_NEEDS_REPLY: &str =
    "change needs a reply: same, different or unsure (s, d or u), as in change 3 different.";
const SUSPECTS_HINT: &str =
    "Suspects. Change or withdraw one that's wrong, and give one that's right again.";
const REFUSED_ANSWER_HINT: &str =
    "That contradicts these. Change or withdraw the one that's wrong, and try again.";
// The right reply might be refused in its turn, but "unsure" never is.
const REFUSED_CHANGE_HINT: &str = "\
That contradicts these. Change the one that's wrong to unsure, and try again. \
You can give it its right reply afterward.";

fn main() -> Result<()> {
    let mut session = Session { survey: Survey::new()?, answers_given: 0 };
    let pairs = records::likely_pairs();
    session.survey.suggest(&pairs)?;
    println!("{} pairs look alike.\n{HELP}", pairs.len());

    session.ask()?;
    for bytes in io::stdin().lock().split(b'\n') {
        // A line that isn't UTF-8 is one more typing mistake, and mustn't end the session.
        let line = String::from_utf8_lossy(&bytes?).into_owned();
        let words: Vec<&str> = line.split_whitespace().collect();
        if words == ["quit"] {
            break;
        }
        if let Err(error) = session.run(&words) {
            println!("{error}");
        }
        session.ask()?;
    }
    session.print_groups()
}

struct Session {
    survey: Survey,
    answers_given: u64,
}

impl Session {
    fn ask(&self) -> Result<()> {
        match self.survey.next_question()? {
            Some(next) => {
                print_put_off(&self.survey.doubts_between(next.first, next.second)?);
                println!("One place? {} and {}", describe(next.first), describe(next.second))
            }
            None => println!("Nothing is left to ask."),
        }
        Ok(())
    }

    fn run(&mut self, words: &[&str]) -> Result<()> {
        match *words {
            ["groups"] => self.print_groups(),
            ["why", a, b] => self.explain(parse_record(a)?, parse_record(b)?),
            ["check", score] => self.check(score.parse().or(Err(CHECK_NEEDS))?),
            ["preview", number] => self.preview(AnswerId(number.parse().or(Err(PREVIEW_NEEDS))?)),
            ["change", number, word] => {
                let id = AnswerId(number.parse().or(Err(CHANGE_NEEDS_NUMBER))?);
                self.change(id, parse_reply(word).or(Err(CHANGE_NEEDS_REPLY))?)
            }
            ["withdraw", number] => {
                let id = AnswerId(number.parse().or(Err(WITHDRAW_NEEDS))?);
                let answer = self.survey.withdraw(id)?;
                println!("Withdrew answer {}.", answer.id.0);
                Ok(())
            }
            [word, a, b] => self.answer(parse_record(a)?, parse_reply(word)?, parse_record(b)?),
            [word] => {
                let reply = parse_reply(word)?;
                let question = self.survey.next_question()?.ok_or("There's no question.")?;
                self.answer(question.first, reply, question.second)
            }
            _ => Err(HELP.into()),
        }
    }

    fn answer(&mut self, first: RecordId, reply: Reply, second: RecordId) -> Result<()> {
        let id = AnswerId(self.answers_given + 1);
        match self.survey.answer(&Answer { id, first, second, reply }) {
            Ok(()) => {
                self.answers_given += 1;
                println!("Noted as answer {}.", id.0);
            }
            Err(stet::Error::Failed(Refusal::Contradiction(chain))) if !chain.is_empty() => {
                println!("{REFUSED_ANSWER_HINT}");
                print_chain(&chain);
            }
            Err(other) => return Err(other.into()),
        }
        Ok(())
    }

    fn change(&mut self, id: AnswerId, reply: Reply) -> Result<()> {
        match self.survey.change(id, reply) {
            Ok(_) => println!("Answer {} is now {}.", id.0, name_reply(reply)),
            Err(stet::Error::Failed(ChangeRefusal::Contradiction(chain))) if !chain.is_empty() => {
                println!("{REFUSED_CHANGE_HINT}");
                print_chain(&chain);
            }
            Err(other) => return Err(other.into()),
        }
        Ok(())
    }

    fn explain(&self, a: RecordId, b: RecordId) -> Result<()> {
        match self.survey.relation(a, b)? {
            Relation::Same => println!("They're one place."),
            Relation::Different => println!("They're different places."),
            Relation::Unknown => println!("No answers settle that."),
        }
        if let Some(chain) = self.survey.explain(a, b)? {
            print_chain(&chain);
        }
        Ok(())
    }

    fn check(&self, likely: i64) -> Result<()> {
        let suspects = self.survey.suspects(likely)?;
        if suspects.is_empty() {
            println!("There are no suspects.");
            return Ok(());
        }
        println!("{SUSPECTS_HINT}");
        for Suspect { answer, pairs_against, pairs_for } in suspects {
            let reply = name_reply(answer.reply);
            let (first, second) = (describe(answer.first), describe(answer.second));
            let counts = format!("{pairs_against} against, {pairs_for} for");
            println!("  answer {}: {first} and {second}, {reply}: {counts}", answer.id.0);
        }
        Ok(())
    }

    fn preview(&self, id: AnswerId) -> Result<()> {
        let Preview { sides, reopened } = self.survey.if_withdrawn(id)?;
        if sides.is_none() && reopened.is_empty() {
            // Pairs that an "unsure" answer put off might still be asked sooner.
            println!(
                "Nothing would change in the groups, the differences or which pairs are open."
            );
            return Ok(());
        }
        if let Some(sides) = sides {
            println!("Without answer {}, nothing would settle these two sides:", id.0);
            print_group(&sides.first);
            print_group(&sides.second);
        }
        println!("Pairs that would reopen: {}", reopened.len());
        for pair in reopened {
            println!(
                "  {} and {}, score {}",
                describe(pair.first),
                describe(pair.second),
                pair.score
            );
        }
        Ok(())
    }

    fn print_groups(&self) -> Result<()> {
        println!("Groups:");
        for record in records::ids() {
            let group = self.survey.group(record)?;
            if group[0] == record {
                print_group(&group);
            }
        }
        for doubt in self.survey.doubts()? {
            let (first, second) = (describe(doubt.first), describe(doubt.second));
            println!("Still unsure, by answer {}: {first} and {second}", doubt.id.0);
        }
        println!("Pairs still open: {}", self.survey.open_questions()?.len());
        Ok(())
    }
}

/// A pair that has doubts is put off, and is only asked when all that are left are put off too.
fn print_put_off(doubts: &[Answer]) {
    if doubts.is_empty() {
        return;
    }
    let noun = if doubts.len() == 1 { "answer" } else { "answers" };
    let numbers: Vec<String> = doubts.iter().map(|doubt| doubt.id.0.to_string()).collect();
    println!(
        "This pair was put off: you were unsure of its groups in {noun} {}.",
        numbers.join(", ")
    );
    println!("Only put-off pairs are left, so you may want to quit.");
}

fn print_group(group: &[RecordId]) {
    println!("  {}", group.iter().copied().map(describe).collect::<Vec<_>>().join(", "));
}

fn print_chain(chain: &[Link]) {
    for link in chain {
        let verb = if link.reply == Reply::Same { "is" } else { "is not" };
        let (from, to) = (describe(link.from), describe(link.to));
        println!("  answer {}: {from} {verb} {to}", link.answer.0);
    }
}

fn name_reply(reply: Reply) -> &'static str {
    match reply {
        Reply::Same => "same",
        Reply::Different => "different",
        Reply::Unsure => "unsure",
    }
}

fn parse_reply(word: &str) -> Result<Reply> {
    match word {
        "s" | "same" => Ok(Reply::Same),
        "d" | "different" => Ok(Reply::Different),
        "u" | "unsure" => Ok(Reply::Unsure),
        _ => Err(HELP.into()),
    }
}

/// The library takes any id, so it's up to its caller to know which records exist.
fn parse_record(word: &str) -> Result<RecordId> {
    let number = word.trim_start_matches('#').parse().ok();
    let record = records::ids().find(|id| Some(id.0) == number);
    Ok(record.ok_or(format!("There's no record {word}."))?)
}
