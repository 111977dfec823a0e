//! Prints the notes of the phrase on standard input. It exits with 1 if it reported anything about
//! the phrase, and with 2 if it couldn't read it.

use std::error::Error;
use std::io::{stdin, stdout, BufWriter};
use std::process::ExitCode;

const USAGE: &str = "usage: player [NOTES_PER_BEAT] < PHRASE";

fn run() -> Result<bool, Box<dyn Error>> {
    let arguments: Vec<String> = std::env::args().skip(1).collect();
    let notes_per_beat = match &arguments[..] {
        [] => 1,
        [count] => count.parse().map_err(|_| USAGE)?,
        _ => return Err(USAGE.into()),
    };

    let setup = player::setup(notes_per_beat)?;
    player::play(&setup, stdin().lock(), &mut BufWriter::new(stdout().lock()))
}

fn main() -> ExitCode {
    match run() {
        Ok(true) => ExitCode::SUCCESS,
        Ok(false) => ExitCode::from(1),
        Err(error) => {
            eprintln!("{error}");
            ExitCode::from(2)
        }
    }
}
