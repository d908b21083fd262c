//! A troupe's side of the work: it writes down a piece, and draws what the library works out.

use std::error::Error;
use stet_dabke::{Book, Formation, Move, Phrase, Shape, Step};

pub type Outcome<T = ()> = Result<T, Box<dyn Error>>;

pub fn names(dancers: &[&str]) -> Vec<String> {
    dancers.iter().map(|name| name.to_string()).collect()
}

pub fn join(tail: &str, leader: &str) -> Move {
    Move::Join {
        tail: tail.into(),
        leader: leader.into(),
    }
}

pub fn phrase(name: &str, length: i64, steps: Vec<(i64, Move)>) -> Phrase {
    let steps = steps
        .into_iter()
        .map(|(count, action)| Step { count, action });
    Phrase {
        name: name.into(),
        length,
        steps: steps.collect(),
    }
}

/// A piece for six dancers, with Nour as their understudy.
pub fn sample_piece() -> Outcome<Book> {
    let line = names(&["Layla", "Omar", "Dima", "Rami", "Salma", "Yusuf"]);
    let mut book = Book::new(&line)?;
    book.add_dancer("Nour")?;

    let entrance = vec![(1, Move::Enter(line))];
    let parting = vec![
        (1, Move::Split("Rami".into())),
        (5, Move::Solo("Layla".into())),
    ];
    let reunion = vec![(1, join("Yusuf", "Omar")), (5, join("Layla", "Rami"))];
    let finale = vec![
        (1, Move::Circle("Layla".into())),
        (12, Move::Exit("Layla".into())),
    ];
    book.add_phrase(&phrase("Entrance", 8, entrance))?;
    book.add_phrase(&phrase("Parting", 8, parting))?;
    book.add_phrase(&phrase("Reunion", 8, reunion))?;
    book.add_phrase(&phrase("Finale", 12, finale))?;
    Ok(book)
}

/// Sets a name apart as the library's own text does, so that one in Arabic moves no other.
fn printed(name: &str) -> String {
    if name.is_ascii() {
        name.into()
    } else {
        format!("\u{2068}{name}\u{2069}")
    }
}

/// Draws each group leader first, with circles in parentheses and solos between stars.
pub fn draw(formation: &Formation) -> String {
    if formation.groups.is_empty() {
        return "empty stage".into();
    }
    let groups = formation.groups.iter().map(|group| {
        let names: Vec<_> = group.dancers.iter().map(|name| printed(name)).collect();
        let dancers = names.join("-");
        match group.shape {
            Shape::Solo => format!("*{dancers}*"),
            Shape::Line => dancers,
            Shape::Circle => format!("({dancers})"),
        }
    });
    groups.collect::<Vec<_>>().join("  ")
}
