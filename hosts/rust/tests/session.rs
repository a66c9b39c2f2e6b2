//! Runs the caller as a researcher would.

mod helpers;

use helpers::Random;
use std::collections::BTreeSet;
use std::io::Write;
use std::process::{Command, Stdio};

fn run(typed: impl AsRef<[u8]>) -> String {
    let mut child = Command::new(env!("CARGO_BIN_EXE_placenames"))
        .stdin(Stdio::piped())
        .stdout(Stdio::piped())
        .spawn()
        .unwrap();
    child.stdin.take().unwrap().write_all(typed.as_ref()).unwrap();
    let output = child.wait_with_output().unwrap();
    assert!(output.status.success());
    String::from_utf8(output.stdout).unwrap()
}

#[test]
fn a_mistake_is_traced_and_withdrawn() {
    let typed = "s\ns\ns\ns\ns\ns\nd\ndifferent 3 4\nwithdraw 4\ndifferent 3 4\nwhy 5 8\n";
    assert_eq!(run(typed), include_str!("session.txt"));
}

#[test]
fn an_unsure_pair_is_reported_at_the_end() {
    let printed = run("u\nquit\ns\n");
    assert!(printed.ends_with(
        "Still unsure, by answer 1: #2 Ballybeg (1838 map) and #3 Ballibegg (1659 census)\n\
         Pairs still open: 15\n"
    ));
}

#[test]
fn a_put_off_pair_is_asked_last_with_the_numbers_of_its_doubts() {
    let typed = "s\ns\ns\nu\ns\ns\nd\nu\nwithdraw 4\nd\n";
    assert_eq!(run(typed), include_str!("put_off.txt"));
}

#[test]
fn one_suspect_is_previewed_and_withdrawn_and_another_is_given_again() {
    let typed = "s\ns\ns\nd\ns\ns\ns\ncheck 60\npreview 7\nwithdraw 7\nd\ndifferent 2 4\n\
                 preview 4\ncheck 60\n";
    assert_eq!(run(typed), include_str!("checking.txt"));
}

#[test]
fn a_preview_may_have_only_pairs_or_only_sides() {
    let printed = run("u\npreview 1\nsame 9 1\npreview 2\n");
    assert!(printed.contains(
        "\nPairs that would reopen: 1\n  \
         #2 Ballybeg (1838 map) and #3 Ballibegg (1659 census), score 100\n"
    ));
    assert!(printed.contains(
        "two sides:\n  #9 Kilmore (1838 map)\n  #1 An Baile Beag (local speaker)\n\
         Pairs that would reopen: 0\n"
    ));
    assert_eq!(printed.matches("two sides:").count(), 1);
}

#[test]
fn check_and_preview_say_what_they_need() {
    for (typed, message) in [
        ("check high", "check needs a whole number"),
        ("check 0.5", "check needs a whole number"),
        ("check -5", "There are no suspects."),
        ("preview last", "preview needs the number of an answer"),
        ("preview -1", "preview needs the number of an answer"),
        ("preview 1", "there's no answer 1 to withdraw"),
    ] {
        assert!(run(typed).contains(message), "{typed}");
    }
}

#[test]
fn an_answer_is_changed_and_no_number_is_used_up() {
    let typed = "s\nchange 1 d\nwhy 2 3\nchange x d\nchange 1 maybe\nchange 9 s\ns\n";
    assert_eq!(run(typed), include_str!("changing.txt"));
}

#[test]
fn change_takes_each_reply_in_full_or_by_its_letter() {
    for reply in ["same", "different", "unsure"] {
        for word in [reply, &reply[..1]] {
            let printed = run(format!("s\nchange 1 {word}\n"));
            assert!(printed.contains(&format!("\nAnswer 1 is now {reply}.\n")), "{word}");
        }
    }
}

#[test]
fn a_change_that_contradicts_other_answers_is_traced() {
    let printed = run("s\nsame 3 4\nsame 2 4\nchange 3 d\nwhy 2 4\nsame 1 1\nchange 4 d\n");
    assert!(printed.contains(
        "\nThat contradicts these. Change the one that's wrong to unsure, and try again. \
         You can give it its right reply afterward.\n  \
         answer 1: #2 Ballybeg (1838 map) is #3 Ballibegg (1659 census)\n  \
         answer 2: #3 Ballibegg (1659 census) is #4 Ballybog (1780 rental)\n"
    ));
    assert!(printed.contains("\nThey're one place.\n  answer 3: "));
    assert!(printed.contains("\na record can't differ from itself\n"));
    assert!(!printed.contains("is now"));
}

/// Returns what the caller prints in reply to these lines, without its questions.
fn replies_to(typed: &str) -> Vec<String> {
    let printed = run(typed);
    let lines = printed.lines().skip(3).take_while(|&line| line != "Groups:");
    lines.filter(|line| !line.starts_with("One place?")).map(String::from).collect()
}

#[test]
fn the_hints_lead_to_reversing_a_confirmed_answer_under_its_number() {
    let typed = "s\ncheck 101\ns 2 3\nchange 1 d\nchange 2 u\nchange 1 d\nchange 2 d\nwhy 2 3\n";
    assert_eq!(
        replies_to(typed),
        [
            "Noted as answer 1.",
            "Suspects. Change or withdraw one that's wrong, and give one that's right again.",
            "  answer 1: #2 Ballybeg (1838 map) and #3 Ballibegg (1659 census), same: \
             1 against, 0 for",
            "Noted as answer 2.",
            "That contradicts these. Change the one that's wrong to unsure, and try again. \
             You can give it its right reply afterward.",
            "  answer 2: #2 Ballybeg (1838 map) is #3 Ballibegg (1659 census)",
            "Answer 2 is now unsure.",
            "Answer 1 is now different.",
            "Answer 2 is now different.",
            "They're different places.",
            "  answer 1: #2 Ballybeg (1838 map) is not #3 Ballibegg (1659 census)",
        ]
    );
}

#[test]
fn the_hint_for_a_refused_answer_offers_a_change() {
    assert_eq!(
        replies_to("s\nd 2 3\nchange 1 d\nd 2 3\nd 2 2\n"),
        [
            "Noted as answer 1.",
            "That contradicts these. Change or withdraw the one that's wrong, and try again.",
            "  answer 1: #2 Ballybeg (1838 map) is #3 Ballibegg (1659 census)",
            "Answer 1 is now different.",
            "Noted as answer 2.",
            "a record can't differ from itself",
        ]
    );
}

#[test]
fn withdraw_says_what_it_needs() {
    let typed = "s\nwithdraw x\nwithdraw -1\nwithdraw 99999999999999999999999\n\
                 withdraw 9\nwithdraw 1\n";
    let needs = "withdraw needs the number of an answer, as in withdraw 3.";
    let missing = "there's no answer 9 to withdraw";
    assert_eq!(
        replies_to(typed),
        ["Noted as answer 1.", needs, needs, needs, missing, "Withdrew answer 1."]
    );
}

#[test]
fn why_prints_no_chain_for_an_unknown_pair_or_a_record_and_itself() {
    assert_eq!(
        replies_to("same #8 #9\nwhy 1 2\nwhy 5 5\n"),
        ["Noted as answer 1.", "No answers settle that.", "They're one place."]
    );
}

#[test]
fn a_command_that_lacks_a_word_prints_the_help() {
    let help = [
        "Answer with same, different or unsure (s, d or u). \
         Add two record numbers to answer about any pair.",
        "You can also type: why A B, check SCORE, preview N, change N REPLY, withdraw N, \
         groups, quit.",
    ];
    for typed in ["withdraw", "change 1", "why 1"] {
        assert_eq!(replies_to(typed), help, "{typed}");
    }
}

#[test]
fn bad_input_changes_nothing() {
    let printed = run("\nyes\nsame 1 10\nwhy x 1\nwithdraw 1\nwithdraw x\ndifferent 1 1\n");
    for message in ["no record 10.", "no record x.", "no answer 1 to", "differ from itself"] {
        assert!(printed.contains(message), "{message}");
    }
    assert!(!printed.contains("Noted") && printed.ends_with("Pairs still open: 16\n"));
}

#[test]
fn half_of_an_accented_letter_loses_no_answers() {
    // This is what's left of "ó" after a backspace, on a terminal that erases one byte at a time.
    let printed = run(b"s\n\xc3s\ns\n");
    assert!(printed.contains("Noted as answer 2.") && !printed.contains("Noted as answer 3."));
    assert!(printed.contains("\n  #2 Ballybeg (1838 map), #3 Ballibegg (1659 census)\n"));
}

/// Draws a well-formed command, about so few records that they often contradict each other.
fn draw_command(random: &mut Random) -> String {
    let reply = ["s", "d", "u"][random.below(3)];
    let [a, b, number] = [4, 4, 12].map(|limit| 1 + random.below(limit));
    match random.below(8) {
        0 => format!("check {}\n", number * 10),
        1 => format!("preview {number}\n"),
        2 => format!("withdraw {number}\n"),
        3..=4 => format!("change {number} {reply}\n"),
        _ => format!("{reply} {a} {b}\n"),
    }
}

#[test]
fn every_hint_first_offers_a_way_that_keeps_an_answers_number() {
    let mut hints = BTreeSet::new();
    for seed in 0..50 {
        let mut random = Random::new(seed);
        let replies = replies_to(&(0..60).map(|_| draw_command(&mut random)).collect::<String>());

        // A hint is whatever heads a list of answers. Only `why` has another heading for one.
        for lines in replies.windows(2) {
            if !lines[0].starts_with(' ') && lines[1].starts_with("  answer ") {
                hints.insert(lines[0].to_lowercase());
            }
        }
    }

    for hint in &hints {
        let advice = hint.split([' ', ',', '.']).find(|word| ["change", "withdraw"].contains(word));
        assert_eq!(advice, Some("change"), "{hint}");
    }
    assert_eq!(hints.len(), 3, "the sessions should reach each hint");
}

/// Draws a line of commands' words, numbers and any bytes at all.
fn draw_line(random: &mut Random) -> Vec<u8> {
    let words = "s d u same why check preview change withdraw groups \
                 0 1 2 9 10 #3 -1 18446744073709551616 Mór";
    let words: Vec<&str> = words.split(' ').collect();

    let mut line = Vec::new();
    for _ in 0..random.below(5) {
        match random.below(4) {
            0 => line.push(random.below(256) as u8),
            _ => line.extend(format!("{} ", words[random.below(words.len())]).bytes()),
        }
    }
    line.push(b'\n');
    line
}

#[test]
fn only_quit_ends_a_session_early() {
    for seed in 0..100 {
        let mut random = Random::new(seed);
        let typed: Vec<u8> = (0..100).flat_map(|_| draw_line(&mut random)).collect();
        let printed = run(&typed);

        // There's a prompt at the start and one after each line, and then the groups.
        let is_prompt = |line: &&str| line.starts_with("One place?") || line.ends_with("to ask.");
        let lines_typed = typed.iter().filter(|&&byte| byte == b'\n').count();
        assert_eq!(printed.lines().filter(is_prompt).count(), 1 + lines_typed, "seed {seed}");
        assert!(printed.lines().last().unwrap().starts_with("Pairs still open"), "seed {seed}");
    }
}

#[test]
fn a_word_that_is_no_number_gets_a_reply_that_says_what_is_wrong() {
    let commands = [
        "check _",
        "preview _",
        "change _ s",
        "withdraw _",
        "why _ 1",
        "why 1 _",
        "s _ 1",
        "s 1 _",
    ];
    let pieces = ["x", "ó", ".", ",", "--", "99999999999999999999"];
    let mut random = Random::new(0);
    for command in commands.repeat(20) {
        let piece = pieces[random.below(pieces.len())];
        let [before, after] = [(); 2].map(|_| ["", "1", "-7"][random.below(3)]);
        let word = format!("{before}{piece}{after}");

        // It says what the command needs, with an example, or names the record that's missing.
        let name = command.split(' ').next().unwrap();
        let typed = command.replace('_', &word);
        let [reply] = &replies_to(&typed)[..] else { panic!("{typed} should get one line") };
        let has_example = reply.contains(&format!(", as in {name} "));
        assert!(
            (reply.starts_with(&format!("{name} needs ")) && has_example)
                || *reply == format!("There's no record {word}."),
            "{typed}: {reply}"
        );
    }
}
