//! A piece far larger than a troupe's. Run with `--nocapture` to see how long each call takes.

use rehearsal::{join, phrase, Outcome};
use std::time::Instant;
use stet_dabke::{Book, Move};

const DANCERS: usize = 200;
const PHRASES: usize = 500;

fn timed<T>(label: &str, work: impl FnOnce() -> T) -> T {
    let start = Instant::now();
    let result = work();
    println!("{label}: {:?}", start.elapsed());
    result
}

fn dancer(at: usize) -> String {
    format!("Dancer {}", at % DANCERS)
}

fn festival() -> Outcome<Book> {
    let line: Vec<String> = (0..DANCERS).map(dancer).collect();
    let mut book = Book::new(&line)?;
    book.add_phrase(&phrase("Entrance", 8, vec![(1, Move::Enter(line))]))?;

    // Each leader takes a solo while the others circle, and then goes to the end of the line.
    for turn in 0..PHRASES {
        let steps = vec![
            (1, Move::Solo(dancer(turn))),
            (2, Move::Circle(dancer(turn + 1))),
            (7, Move::Split(dancer(turn + 1))),
            (8, join(&dancer(turn + DANCERS - 1), &dancer(turn))),
        ];
        assert_eq!(book.add_phrase(&phrase("Turn", 8, steps))?, None);
    }
    Ok(book)
}

// The last phrase has the most steps before it.
fn check_last_phrase_sheet(book: &Book) -> Outcome {
    let name = dancer(DANCERS - 1);
    let mut cues = timed("one cue sheet", || book.cue_sheet(&name))?.cues;
    let sheet = timed("one phrase's", || book.phrase_cue_sheet(&name, PHRASES))?;
    cues.retain(|cue| cue.timing.phrase == PHRASES);
    assert_eq!(sheet.cues, cues);
    let places = book.places_at(book.length()? - 8)?;
    assert_eq!(sheet.start.as_ref(), places.last());
    assert!(!sheet.sits_out);
    Ok(())
}

#[test]
fn a_long_line_passes_the_lead_down_hundreds_of_times() -> Outcome {
    let book = festival()?;
    assert_eq!(timed("recheck", || book.first_break())?, None);
    let end = book.length()?;
    let places = timed("places", || book.places_at(end))?;
    assert_eq!(places[PHRASES % DANCERS].right, None);
    let rotated: Vec<String> = (PHRASES..PHRASES + DANCERS).map(dancer).collect();
    assert_eq!(book.formation_at(end)?.groups[0].dancers, rotated);

    let sheets = timed("all cue sheets", || book.cue_sheets())?;
    let last_cues = sheets.iter().map(|sheet| &sheet.cues.last().unwrap().place);
    assert!(last_cues.eq(&places));
    check_last_phrase_sheet(&book)
}

#[test]
fn it_closes_ranks_with_few_or_nearly_all_absent() -> Outcome {
    let mut book = festival()?;
    assert_eq!(book.set_close_ranks(true)?, None);
    let end = book.length()?;
    for missing in [3, DANCERS - 2] {
        println!("with ranks closed and {missing} absent");
        let absent: Vec<String> = (0..missing).map(dancer).collect();
        for name in &absent {
            assert_eq!(book.mark_absent(name)?, None);
        }

        assert_eq!(timed("recheck", || book.first_break())?, None);
        let places = timed("places", || book.places_at(end))?;
        let mut rotated: Vec<String> = (PHRASES..PHRASES + DANCERS).map(dancer).collect();
        rotated.retain(|name| !absent.contains(name));
        assert_eq!(book.formation_at(end)?.groups[0].dancers, rotated);

        let changes = timed("changes", || book.changes())?;
        assert_eq!(changes[1].step.action, Move::Solo(dancer(0)));
        assert_eq!(changes[1].danced, None);

        let sheets = timed("all cue sheets", || book.cue_sheets())?;
        assert!(sheets[..missing].iter().all(|sheet| sheet.cues.is_empty()));
        let last_cues = sheets[missing..]
            .iter()
            .map(|sheet| &sheet.cues.last().unwrap().place);
        assert!(last_cues.eq(&places[missing..]));
        check_last_phrase_sheet(&book)?;
    }

    let sheets = book.cue_sheets()?;
    assert_eq!(timed("removal", || book.remove_dancer(&dancer(0)))?, None);
    assert!(book.cue_sheets()? == sheets[1..]);
    Ok(())
}
