use rehearsal::{draw, join, names, phrase, sample_piece, Outcome};
use std::process::Command;
use stet_dabke::{stet::Error::Failed, Book, CastError, CountError, Move, Obstacle};

/// The small caller, ready to run with these arguments.
fn caller(args: &[&str]) -> Command {
    let mut command = Command::new(env!("CARGO_BIN_EXE_rehearsal"));
    command.args(args);
    command
}

#[test]
fn lines_split_and_rejoin() -> Outcome {
    let book = sample_piece()?;
    assert_eq!(book.first_break()?, None);
    for (count, picture) in [
        (13, "Omar-Dima  Rami-Salma-Yusuf  *Layla*"),
        (21, "Layla-Rami-Salma-Yusuf-Omar-Dima"),
        (35, "(Layla-Rami-Salma-Yusuf-Omar-Dima)"),
    ] {
        assert_eq!(draw(&book.formation_at(count)?), picture);
    }
    assert_eq!(book.formation_at(36)?.offstage, book.dancers()?);
    Ok(())
}

#[test]
fn an_understudy_mends_an_absence() -> Outcome {
    let mut book = sample_piece()?;
    let first = book.mark_absent("Rami")?.expect("Rami leads the split");
    assert_eq!(first.step.timing.count, 9);
    assert_eq!(first.obstacle, Obstacle::Absent("Rami".into()));
    assert!(matches!(book.places_at(9), Err(Failed(CountError::Broken(at))) if at == first));
    assert_eq!(book.cue_sheet("Omar")?.stops_at, Some(first));
    assert_eq!(book.swap_parts("Rami", "Nour")?, None);
    Ok(())
}

#[test]
fn a_break_points_to_the_step_to_edit() -> Outcome {
    let mut book = sample_piece()?;
    let step = book.mark_absent("Yusuf")?.expect("Yusuf is a tail").step;
    let mut mended = book.phrases()?.remove(step.timing.phrase);
    mended.steps[step.index].action = join("Salma", "Omar");
    assert_eq!(book.replace_phrase(step.timing.phrase, &mended)?, None);
    Ok(())
}

#[test]
fn with_ranks_closed_a_removal_waits_until_the_piece_works() -> Outcome {
    let mut book = sample_piece()?;
    assert!(book.mark_absent("Yusuf")?.is_some());
    assert_eq!(book.set_close_ranks(true)?, None);
    assert!(book.ranks_closed()?);
    let change = book.changes()?.remove(1);
    assert_eq!(change.step.action, join("Yusuf", "Omar"));
    assert_eq!(change.danced, Some(join("Salma", "Omar")));

    let bow = phrase("Bow", 4, vec![(1, Move::Solo("Omar".into()))]);
    let first = book.add_phrase(&bow)?.expect("Omar has gone off");
    let refused = book.remove_dancer("Yusuf");
    assert!(matches!(refused, Err(Failed(CastError::Broken(at))) if at == first));

    assert_eq!(book.remove_phrase(4)?, None);
    assert_eq!(book.remove_dancer("Yusuf")?, None);
    assert_eq!(book.phrases()?[2].steps[0].action, join("Salma", "Omar"));
    Ok(())
}

#[test]
fn refusals_say_why_and_leave_the_book_as_it_was() -> Outcome {
    let mut book = sample_piece()?;
    let late = phrase("Late", 8, vec![(9, Move::Solo("Omar".into()))]);
    let messages = [
        book.replace_phrase(0, &late).unwrap_err().to_string(),
        book.remove_phrase(4).unwrap_err().to_string(),
        book.add_dancer("Omar").unwrap_err().to_string(),
        book.formation_at(37).unwrap_err().to_string(),
    ];
    let expected = [
        "count 9 isn't in a phrase of 8",
        "there's no phrase at index 4",
        "Omar is already in the cast",
        "count 37 isn't in a piece of 36",
    ];
    assert_eq!(messages, expected);
    assert!(book.remove_phrase(usize::MAX).is_err());
    assert_eq!(book.phrases()?, sample_piece()?.phrases()?);
    Ok(())
}

#[test]
fn a_phrase_has_its_own_cue_sheet() -> Outcome {
    let book = sample_piece()?;
    let sheet = book.phrase_cue_sheet("Salma", 1)?;
    assert_eq!(sheet.cues, book.cue_sheet("Salma")?.cues[1..2]);
    assert_eq!(sheet.start.as_ref(), Some(&book.places_at(8)?[4]));
    let expected = [
        "Cues for Salma in Parting",
        "  start: number 5 in Layla's line, right hand to Rami, left hand to Yusuf",
        "  count 9 (Parting, 1): Rami splits off and leads",
        "    number 2 in Rami's line, right hand to Rami, left hand to Yusuf",
    ];
    assert_eq!(sheet.to_string(), expected.join("\n"));
    assert!(book.phrase_cue_sheet("Nour", 1)?.sits_out);

    for (dancer, at, message) in [
        ("Omar", 4, "there's no phrase at index 4"),
        ("Huda", 0, "Huda isn't in the cast"),
        ("Huda", 4, "Huda isn't in the cast"),
    ] {
        let refusal = book.phrase_cue_sheet(dancer, at).unwrap_err();
        assert_eq!(refusal.to_string(), message);
    }
    Ok(())
}

#[test]
fn names_may_be_arabic() -> Outcome {
    let line = names(&["ليلى", "عمر", "رامي"]);
    let mut book = Book::new(&line)?;
    book.add_phrase(&phrase("دلعونا", 6, vec![(1, Move::Enter(line.clone()))]))?;
    book.mark_absent(&line[1])?;
    assert_eq!(book.places_at(6)?[0].left.as_ref(), Some(&line[2]));
    Ok(())
}

#[test]
fn a_drawing_sets_each_arabic_name_apart() -> Outcome {
    let layla = "ليلى";
    let omar = "عمر";
    let line = names(&[layla, omar, "Rami"]);
    let mut book = Book::new(&line)?;
    let steps = vec![
        (1, Move::Enter(line)),
        (2, Move::Circle(layla.into())),
        (2, Move::Solo(omar.into())),
    ];
    assert_eq!(book.add_phrase(&phrase("Ring", 2, steps))?, None);
    assert_eq!(
        draw(&book.formation_at(1)?),
        format!("\u{2068}{layla}\u{2069}-\u{2068}{omar}\u{2069}-Rami")
    );
    assert_eq!(
        draw(&book.formation_at(2)?),
        format!("(\u{2068}{layla}\u{2069}-Rami)  *\u{2068}{omar}\u{2069}*")
    );
    Ok(())
}

#[test]
fn a_refusal_sets_an_arabic_name_apart() -> Outcome {
    let omar = "عمر";
    let message = format!("\u{2068}{omar}\u{2069} isn't in the cast");
    let refusal = sample_piece()?.phrase_cue_sheet(omar, 0).unwrap_err();
    assert_eq!(refusal.to_string(), message);

    let refused = caller(&[omar]).output()?;
    assert_eq!(refused.status.code(), Some(2));
    assert_eq!(String::from_utf8(refused.stderr)?, message + "\n");
    Ok(())
}

#[test]
fn the_caller_prints_cue_sheets_or_breaks() -> Outcome {
    let works = caller(&["Salma"]).output()?;
    assert_eq!(works.status.code(), Some(0));
    let text = String::from_utf8(works.stdout)?;
    assert!(text.contains("count 13 (Parting, 5): Layla steps out for a solo\n    solo\n"));
    assert!(text.contains("count 36 (Finale, 12): Layla's group exits\n    offstage\n"));
    assert!(text.contains("Cues for Salma\n  offstage throughout\n"));

    let breaks = caller(&["Rami"]).output()?;
    assert_eq!(breaks.status.code(), Some(1));
    let text = String::from_utf8(breaks.stdout)?;
    assert!(text.contains("count 9 (Parting, 1): Rami splits off and leads, but Rami is absent"));
    Ok(())
}

#[test]
fn the_caller_closes_ranks_and_prints_the_changes_first() -> Outcome {
    let closed = caller(&["--close-ranks", "Rami"]).output()?;
    assert_eq!(closed.status.code(), Some(0));
    let text = String::from_utf8(closed.stdout)?;
    let expected = [
        "count 1 (Entrance, 1): Layla, Omar, Dima, Rami, Salma, Yusuf enter; \
         now Layla, Omar, Dima, Salma, Yusuf enter",
        "count 9 (Parting, 1): Rami splits off and leads; now Salma splits off and leads",
        "count 21 (Reunion, 5): Rami joins behind Layla; now Salma joins behind Layla",
        "  1  Layla-Omar-Dima-Salma-Yusuf",
        "  9  Layla-Omar-Dima  Salma-Yusuf",
    ];
    assert_eq!(text.lines().take(5).collect::<Vec<_>>(), expected);
    assert!(text.contains("Cues for Rami\n  offstage throughout\n"));

    assert_eq!(caller(&["--close-ranks"]).output()?, caller(&[]).output()?);

    let late = caller(&["Rami", "--close-ranks"]).output()?;
    assert_eq!(late.status.code(), Some(2));
    assert_eq!(late.stderr, b"--close-ranks isn't in the cast\n");
    Ok(())
}

#[cfg(unix)]
#[test]
fn the_caller_refuses_a_name_that_is_not_utf8() -> Outcome {
    use std::{ffi::OsStr, os::unix::ffi::OsStrExt};

    // This is Omar in Windows-1256, an older encoding of Arabic.
    let refused = caller(&[])
        .arg(OsStr::from_bytes(b"\xda\xe3\xd1"))
        .output()?;
    assert_eq!(refused.status.code(), Some(2));
    assert_eq!(refused.stdout, b"");
    assert_eq!(refused.stderr, b"a name isn't valid UTF-8\n");
    Ok(())
}

#[cfg(target_os = "linux")]
#[test]
fn the_caller_fails_cleanly_on_a_full_disk() -> Outcome {
    let full = || std::fs::File::options().write(true).open("/dev/full");
    let status = caller(&[]).stdout(full()?).stderr(full()?).status()?;
    assert_eq!(status.code(), Some(2));
    Ok(())
}
