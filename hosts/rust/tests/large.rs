//! Runs the built player on far more text than a film's songs have.

use std::io::Write;
use std::process::{Command, Stdio};

/// Returns the player's exit code and what it printed.
fn run_player(phrase: String) -> (Option<i32>, String) {
    let mut player = Command::new(env!("CARGO_BIN_EXE_player"))
        .stdin(Stdio::piped())
        .stdout(Stdio::piped())
        .stderr(Stdio::null())
        .spawn()
        .unwrap();
    let mut input = player.stdin.take().unwrap();
    let typist = std::thread::spawn(move || input.write_all(phrase.as_bytes()));
    let output = player.wait_with_output().unwrap();
    typist.join().unwrap().unwrap();
    (output.status.code(), String::from_utf8(output.stdout).unwrap())
}

#[test]
fn a_long_phrase_of_triplets_never_drifts() {
    let (code, printed) = run_player("S (R G) [M P D] | P , | ([N S' N] D ,) ||\n".repeat(20_000));
    assert_eq!(code, Some(0));
    assert!(printed.ends_with("at 159999 for 1: key 69\nlength 160000\n"));
}

#[test]
fn every_short_line_of_a_long_phrase_is_reported() {
    let (code, printed) = run_player("S (R G) [M P] | P , | N S' ||\n".repeat(20_000));
    assert_eq!(code, Some(1));
    assert_eq!(printed.matches("is short by 2/3").count(), 20_000);
    assert_eq!(printed.matches("may lack 1 note").count(), 20_000);
}

#[test]
fn a_long_sheet_keeps_time_through_its_nadais_and_talas() {
    let verse =
        "// la\n=adi @1 S R G M | @3 , D N S' N D | @2 P , (M G) R || @1 {=rupakam S | R G}\n";
    let (code, printed) = run_player("~ (P) ||\n".to_string() + &verse.repeat(10_000));
    assert_eq!(code, Some(0));
    assert_eq!(printed.matches("words").count(), 10_000);
    assert_eq!(printed.matches("tala").count(), 1 + 4 * 10_000);
    assert!(printed.ends_with("length 280001/2\n"));
}

#[test]
fn a_long_sheet_of_karvais_keeps_time() {
    let (code, printed) = run_player("@3 S (R G) * || {_ * ||}3 P;;;;;, | D *||\n".repeat(20_000));
    assert_eq!(code, Some(0));
    assert!(printed.ends_with("at 799996 for 4: key 69\nlength 800000\n"));
}

#[test]
fn a_repeated_karvai_reaches_the_default_limit_and_no_further() {
    // Each pass after the first adds a note, its hold and 2 brackets.
    let (code, printed) = run_player("{S *}250001".into());
    assert_eq!(code, Some(0));
    assert!(printed.ends_with("at 2000000 for 8: key 60\nlength 2000008\n"));
    assert_eq!(run_player("{S *}250002".into()).0, Some(2));
}

#[test]
fn a_nadai_sign_costs_no_more_inside_deep_brackets() {
    let (_, printed) =
        run_player("{".repeat(100_000) + &"@2 , @3 , ".repeat(48_000) + &"}1".repeat(100_000));
    assert_eq!(printed, "at 0 for 40000: rest\nlength 40000\n");
}

#[test]
fn repeats_reach_the_default_limit_and_no_further() {
    // Each pass after the first adds 8 notes and 2 brackets.
    let (code, printed) = run_player("{SRGMPDNS}100001".into());
    assert_eq!(code, Some(0));
    assert!(printed.ends_with("length 800008\n"));
    assert_eq!(run_player("{SRGMPDNS}100002".into()).0, Some(2));
}

#[test]
fn deep_brackets_need_no_stack() {
    let (code, printed) = run_player("{".repeat(100_000) + "S;;;," + &"}1".repeat(100_000));
    assert_eq!((code, printed.as_str()), (Some(0), "at 0 for 8: key 60\nlength 8\n"));
}

#[test]
fn a_long_line_of_words_can_be_typed_a_key_at_a_time() {
    let mut reader = stet_sargam::Reader::new(&player::setup(1).unwrap()).unwrap();
    let words = "la".repeat(250_000);
    for key in format!("// {words}").split_inclusive(|_| true) {
        assert_eq!(reader.push(key).unwrap().words, []);
    }

    assert!(reader.finish().unwrap().words[0].text == words);
}

#[test]
fn a_long_sheet_in_the_wrong_brackets_is_given_one_speed() {
    let lines = "S R G M P D N S | S N D P | M G R S ||\n".repeat(20_000);
    let (code, printed) = run_player(format!("[\n{lines}]"));
    assert_eq!(code, Some(1));
    assert_eq!(printed.matches("would fit at speed 2").count(), 60_000);
}

#[test]
fn a_right_mark_costs_no_more_inside_deep_brackets() {
    let lines = "S ; , | , , | , , || , * ||\n".repeat(20_000);
    let (code, printed) = run_player("(<{".repeat(30_000) + &lines + &"}1>)".repeat(30_000));
    assert_eq!(code, Some(0));
    assert!(printed.ends_with("length 320000\n"));
}
