//! Rehearses the sample piece. Each argument names a dancer who is absent, except that the first
//! may be `--close-ranks`.

use rehearsal::{draw, sample_piece, Outcome};
use std::ffi::OsString;
use std::io::{stderr, stdout, Write};
use std::process::ExitCode;

/// Prints any changes, the formations, and then the cue sheets or else the steps that break.
fn rehearse(args: impl Iterator<Item = OsString>) -> Outcome<ExitCode> {
    let mut book = sample_piece()?;
    let mut args = args.peekable();
    if args.next_if(|arg| arg == "--close-ranks").is_some() {
        book.set_close_ranks(true)?;
    }
    for dancer in args {
        book.mark_absent(dancer.to_str().ok_or("a name isn't valid UTF-8")?)?;
    }

    let breaks = book.breaks()?;
    let last_count = match breaks.first() {
        Some(first) => first.step.timing.count - 1,
        None => book.length()?,
    };
    let mut out = stdout().lock();
    for change in book.changes()? {
        writeln!(out, "{change}")?;
    }

    let mut shown = String::new();
    for count in 1..=last_count {
        let picture = draw(&book.formation_at(count)?);
        if picture != shown {
            writeln!(out, "{count:>3}  {picture}")?;
            shown = picture;
        }
    }

    if !breaks.is_empty() {
        for broken in breaks {
            writeln!(out, "Breaks at {broken}")?;
        }
        return Ok(ExitCode::FAILURE);
    }

    for sheet in book.cue_sheets()? {
        writeln!(out, "\n{sheet}")?;
    }
    Ok(ExitCode::SUCCESS)
}

fn main() -> ExitCode {
    rehearse(std::env::args_os().skip(1)).unwrap_or_else(|error| {
        // If this can't be written either, the exit code still tells of the failure.
        let _ = writeln!(stderr(), "{error}");
        ExitCode::from(2)
    })
}
