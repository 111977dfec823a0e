//! Calls the library as an editor would.

use stet_sargam::{stet, BadSigns, Fraction, Meaning, Reader, ReaderNewFailure, Sign, Stopped};

fn ratio(numerator: i64, denominator: i64) -> Fraction {
    Fraction { numerator, denominator }
}

/// What the player prints for a phrase, and whether it found the phrase clean.
fn printed(text: &str, notes_per_beat: u32) -> (String, bool) {
    let setup = player::setup(notes_per_beat).unwrap();
    let mut output = Vec::new();
    let is_clean = player::play(&setup, text.as_bytes(), &mut output).unwrap();
    (String::from_utf8(output).unwrap(), is_clean)
}

#[test]
fn a_note_waits_for_its_holds() {
    let mut reader = Reader::new(&player::setup(4).unwrap()).unwrap();
    for key in ["S", ",", "\n", ","] {
        assert_eq!(reader.push(key).unwrap().notes, []);
    }

    assert_eq!(reader.push("P").unwrap().notes[0].length, ratio(3, 4));
    let last = reader.finish().unwrap();
    assert_eq!((last.notes[0].end, last.length), (ratio(1, 1), ratio(1, 1)));
}

#[test]
fn fractions_compare_by_value() {
    assert!(ratio(1, 3).is_less_than(&ratio(1, 2)).unwrap());
}

#[test]
fn the_player_prints_words_with_their_times() {
    let expected = "\
at 0: words \"Pallavi\"
at 0 for 8: key 60
at 8: words \"நின்னு கோரி ||\"
length 8
";
    assert_eq!(printed("// Pallavi\r\nS ;;; , || // நின்னு கோரி || ", 1), (expected.into(), true));
}

#[test]
fn the_player_prints_notices_with_their_times() {
    let expected = "at 8: tala 3, 2, 2\nat 0 for 15: key 60\nlength 15\n";
    assert_eq!(printed("S ;;; , =misra ; , | ; | ; ||\n", 1), (expected.into(), true));
}

#[test]
fn the_editor_spells_a_hold_to_the_end_of_the_cycle() {
    let mut setup = player::setup(4).unwrap();
    setup.signs.push(Sign { spelling: "…".into(), meaning: Meaning::CycleHold });
    let mut reader = Reader::new(&setup).unwrap();
    assert_eq!(reader.push("S P … ||").unwrap().notes.len(), 1);
    let last = reader.finish().unwrap();
    assert_eq!((last.notes[0].length, last.mismatches.len()), (ratio(31, 4), 0));
}

#[test]
fn the_player_points_to_a_slip() {
    let expected = "\
at 0 for 3: key 60
line 2: ச isn't one of the signs
  , ச N. ;;
    ^
at 3 for 5: key 59
length 8
";
    assert_eq!(printed("S ,\n, ச N. ;;\n", 1), (expected.into(), false));
}

#[test]
fn the_player_shows_where_a_line_falls_short() {
    let expected = "\
line 1: cycle 1 is short by 1, with 7 of 8 beats up to here
  S ; ; ; ||
          ^^
at 0 for 7: key 60
length 7
";
    assert_eq!(printed("S ; ; ; ||\n", 1), (expected.into(), false));
    assert_eq!(printed("S ; ; ; , ||\n", 1), ("at 0 for 8: key 60\nlength 8\n".into(), true));
}

#[test]
fn the_player_points_to_the_likeliest_group() {
    let expected = "\
line 1: cycle 1 is short by 1/2, with 7/2 of 4 beats up to here
  (S ,) (, ;) , | ; ; ||
                ^
line 1: this group may lack 1 note
  (S ,) (, ;) , | ; ; ||
        ^^^^^
at 0 for 15/2: key 60
length 15/2
";
    assert_eq!(printed("(S ,) (, ;) , | ; ; ||\n", 1), (expected.into(), false));
}

#[test]
fn the_player_points_to_a_mark_after_a_tab() {
    let (printed, _) = printed("S ; ,\t| ,\t| ; ||\n", 1);
    assert!(printed.contains("\n  S ; ,\t| ,\t| ; ||\n       \t   \t^\n"), "{printed}");
}

/// The line as a terminal shows it, with a tab stop at every eighth column.
fn on_screen(line: &str) -> Vec<char> {
    let mut cells = Vec::new();
    for char in line.chars() {
        match char {
            '\t' => cells.resize((cells.len() / 8 + 1) * 8, ' '),
            _ => cells.push(char),
        }
    }
    cells
}

#[test]
fn carets_are_under_just_the_group_however_the_line_is_spaced() {
    let gaps = ["", " ", "\t", " \t\t", "\u{a0}"];
    let endings =
        [("G) | ; ; ||\n", "(,RG)"), ("\nG) | ; ; ||", "(,R"), ("\r\nG) | ; ; ||", "(,R")];
    for (before, inside) in gaps.iter().flat_map(|a| gaps.map(|b| (a, b))) {
        for (ending, group) in endings {
            let (printed, _) = printed(&format!("{before}S ,{before}(,{inside}R{ending}"), 1);
            let mut lines = printed.lines().skip_while(|line| !line.contains("this group")).skip(1);
            let text = on_screen(lines.next().unwrap());
            let carets = on_screen(lines.next().unwrap());
            assert!(carets.len() <= text.len(), "{printed}");
            let marked = text.iter().zip(&carets).filter(|(_, under)| **under == '^');
            let marked: String = marked.map(|(char, _)| *char).collect();
            assert_eq!(marked.replace(char::is_whitespace, ""), group, "{printed}");
        }
    }
}

#[test]
fn a_bad_setup_is_refused() {
    let mut setup = player::setup(1).unwrap();
    setup.signs.push(Sign { spelling: ",".into(), meaning: Meaning::Rest(1) });
    let Err(stet::Error::Failed(failure)) = Reader::new(&setup) else {
        panic!("two meanings for a comma were accepted");
    };
    assert_eq!(failure, ReaderNewFailure::BadSigns(BadSigns::SpelledTwice(",".into())));

    let mut no_sections = player::setup(1).unwrap();
    no_sections.tala.sections.clear();
    assert!(matches!(Reader::new(&no_sections), Err(stet::Error::Call(_))));

    for meaning in [Meaning::Tala(vec![]), Meaning::Tala(vec![0]), Meaning::Nadai(0)] {
        let mut bad_sign = player::setup(1).unwrap();
        bad_sign.signs.push(Sign { spelling: "x".into(), meaning });
        assert!(matches!(Reader::new(&bad_sign), Err(stet::Error::Call(_))));
    }

    let no_notes_in_a_beat = player::setup(0).unwrap();
    assert!(matches!(Reader::new(&no_notes_in_a_beat), Err(stet::Error::Call(_))));
}

#[test]
fn a_stuck_key_in_a_repeat_count_is_refused() {
    let mut reader = Reader::new(&player::setup(1).unwrap()).unwrap();
    let reading = reader.push("{S R G}3333333333 ").unwrap();
    assert!(matches!(reading.stopped, Some(Stopped::TooManyRepeats(_))));
    assert!(matches!(reader.push("P"), Err(stet::Error::Failed(Stopped::TooManyRepeats(_)))));
    assert!(matches!(reader.finish(), Err(stet::Error::Failed(Stopped::TooManyRepeats(_)))));
}

#[test]
fn the_player_prints_what_came_before_a_stop() {
    let mut output = Vec::new();
    let text = "S ; , {R G}3333333333 P\n";
    let error = player::play(&player::setup(1).unwrap(), text.as_bytes(), &mut output).unwrap_err();
    assert_eq!(String::from_utf8(output).unwrap(), "at 0 for 4: key 60\nat 4 for 1: key 62\n");
    assert_eq!(error.to_string(), "line 1: the repeats add more than max_repeated_signs");
}
