//! A stand-in for the arranger's editor. It supplies the setup, passes text on as it arrives, and
//! prints what an editor would play or underline.

use std::error::Error;
use std::io::{BufRead, Write};

use stet_sargam::{standard_signs, Pitch, Reader, Reading, Setup, Sound, Span, Tala, Tone};

/// The MIDI keys of Sankarabharanam, with sa on middle C.
const MIDDLE_KEYS: [(&str, i64); 7] =
    [("S", 60), ("R", 62), ("G", 64), ("M", 65), ("P", 67), ("D", 69), ("N", 71)];

/// Three octaves of Sankarabharanam in Adi tala, with the standard signs.
pub fn setup(notes_per_beat: u32) -> Result<Setup, Box<dyn Error>> {
    let mut pitches = Vec::new();
    for octave in -1..=1 {
        for (swara, key) in MIDDLE_KEYS {
            let tone = Tone { swara: swara.into(), octave };
            pitches.push(Pitch { tone, value: key + 12 * octave });
        }
    }

    let tala = Tala { sections: vec![4, 2, 2], notes_per_beat };
    Ok(Setup::with_defaults(pitches, tala, standard_signs()?))
}

/// Reads a phrase a line at a time, and prints all that it's given as soon as it's certain.
/// Returns true if there was nothing to report.
pub fn play(
    setup: &Setup,
    mut input: impl BufRead,
    output: &mut impl Write,
) -> Result<bool, Box<dyn Error>> {
    let mut reader = Reader::new(setup)?;
    let mut text = String::new();
    let mut is_clean = true;
    loop {
        let line_start = text.len();
        if input.read_line(&mut text)? == 0 {
            break;
        }
        let reading = reader.push(&text[line_start..])?;
        is_clean &= show(&reading, &text, output)?;
        if let Some(stopped) = reading.stopped {
            return Err(stopped.to_string().into());
        }
    }

    let last = reader.finish()?;
    is_clean &= show(&last, &text, output)?;
    writeln!(output, "length {}", last.length)?;
    output.flush()?;
    Ok(is_clean)
}

/// Returns true if there was nothing to report.
fn show(reading: &Reading, text: &str, output: &mut impl Write) -> std::io::Result<bool> {
    for note in &reading.notes {
        let sound = match &note.sound {
            Sound::Rest => "rest".to_string(),
            Sound::Pitched(pitch) => format!("key {}", pitch.value),
            Sound::Unpitched(_) => "no pitch".to_string(),
        };
        writeln!(output, "at {} for {}: {sound}", note.start, note.length)?;
    }

    for notice in &reading.notices {
        let sections: Vec<String> = notice.sections.iter().map(u32::to_string).collect();
        writeln!(output, "at {}: tala {}", notice.time, sections.join(", "))?;
    }

    for words in &reading.words {
        writeln!(output, "at {}: words \"{}\"", words.time, words.text)?;
    }

    for problem in &reading.problems {
        writeln!(output, "line {}: {}", problem.span.line, problem.slip)?;
        underline(text, problem.span, output)?;
    }

    for mismatch in &reading.mismatches {
        writeln!(output, "line {}: {mismatch}", mismatch.mark.line)?;
        underline(text, mismatch.mark, output)?;
        if let Some(suspect) = &mismatch.suspect {
            writeln!(output, "line {}: {}", suspect.group.line, suspect.reason)?;
            underline(text, suspect.group, output)?;
        }
    }

    output.flush()?;
    Ok(reading.problems.is_empty() && reading.mismatches.is_empty())
}

/// Prints the line that a span starts on, with carets under the span.
fn underline(text: &str, span: Span, output: &mut impl Write) -> std::io::Result<()> {
    let (from, to) = (span.from as usize, span.to as usize);
    let start = text[..from].rfind('\n').map_or(0, |at| at + 1);
    let end = text[from..].find('\n').map_or(text.len(), |at| from + at);
    let indent = covered(&text[start..from], ' ');
    let carets =
        if from < to { covered(text[from..to.min(end)].trim_end(), '^') } else { "^".into() };
    writeln!(output, "  {}\n  {indent}{carets}", text[start..end].trim_end())
}

/// Puts `cover` in place of each character but a tab, whose width only the terminal knows.
fn covered(text: &str, cover: char) -> String {
    text.chars().map(|char| if char == '\t' { char } else { cover }).collect()
}

/// Runs the example in the library's README as a test.
#[cfg(doctest)]
#[doc = include_str!("../../../README.md")]
struct Readme;
