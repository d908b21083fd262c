# Dabke Line Formation Book

A library for Rust that tracks who holds whose hand through a dabke piece, and shows which steps
break when a dancer or a phrase changes.

Your program keeps the music and the drawing. The library gives everyone's neighbors on any count,
personal cue sheets, and the first step that no longer works.

## Using it
Build the crate, and add `stet_dabke = { path = "dist/rust" }` to your dependencies, with the path
from your own crate:

    stet release --lib rust dabke.stet -o dist/rust

```rust
use stet_dabke::{Book, Move, Phrase, Step};

fn main() -> Result<(), Box<dyn std::error::Error>> {
    let line = ["Layla", "Omar", "Rami", "Salma"].map(String::from);
    let mut book = Book::new(&line)?;
    let steps = vec![
        Step { count: 1, action: Move::Enter(line.to_vec()) },
        Step { count: 5, action: Move::Split("Rami".into()) },
    ];

    // Each edit returns the first step that doesn't work, if there is one.
    assert_eq!(book.add_phrase(&Phrase { name: "Opening".into(), length: 8, steps })?, None);
    assert_eq!(book.places_at(4)?[1].left.as_deref(), Some("Rami"));

    if let Some(first) = book.mark_absent("Rami")? {
        println!("{first}");
    }
    book.add_dancer("Nour")?;
    assert_eq!(book.swap_parts("Rami", "Nour")?, None);
    println!("{}", book.cue_sheet("Nour")?);
    Ok(())
}
```
```text
count 5 (Opening, 5): Rami splits off and leads, but Rami is absent
Cues for Nour
  count 1 (Opening, 1): Layla, Omar, Nour, Salma enter
    number 3 in Layla's line, right hand to Omar, left hand to Salma
  count 5 (Opening, 5): Nour splits off and leads
    leading the line, left hand to Salma
```

hosts/rust is a small caller that rehearses a longer piece. Its arguments name who is absent:

    cargo run --manifest-path hosts/rust/Cargo.toml -- Salma

## Moves
A line is listed leader first, and each dancer's left hand holds the right hand of the next.

| Move | What happens |
|-|-|
| `Enter(dancers)` | They come on as a line, or one as a solo. It closes up around any who are absent. |
| `Exit(dancer)` | That dancer's whole line, circle or solo goes offstage. |
| `Split(dancer)` | The dancer lets go of the one ahead, and leads those behind. A circle opens there. |
| `Join { tail, leader }` | One line's tail takes the hand of another's leader. A soloist can be either. |
| `Circle(leader)` | The leader takes the hand of their own line's tail. |
| `Solo(dancer)` | The dancer steps out, and the others close the gap. |

Steps on the same count are made in the order that they're listed, so a split and two joins put a
soloist back in the middle of a line. Counts start at 1, and indexes at 0.

## Calls on a Book
| To | Call |
|-|-|
| Edit the piece | `add_phrase`, `insert_phrase`, `replace_phrase`, `remove_phrase`, `move_phrase` |
| Edit the cast | `add_dancer`, `remove_dancer`, `mark_absent`, `mark_present`, `swap_parts` |
| See a count | `formation_at` for the groups, `places_at` for everyone's neighbors |
| See what breaks | `first_break`, or `breaks` for the later ones too |
| Get cues, as data or text | `cue_sheet`, `cue_sheets` |
| Read it back, as for saving | `dancers`, `absent`, `phrases`, `length` |

An edit that breaks a step is kept, so that you can mend the piece a step at a time. From that
step's count on there are no formations, and cue sheets stop.

Each edit or look at a count runs through the piece afresh. With 200 dancers and 2,000 steps that
takes about 4 ms, and all 200 cue sheets take about a second and 300 MB.

## What's proved
- In every answer of `places_at`, each dancer of the cast has one place, each hand holds at most one
  other, and every hold is mutual.
- In every answer of `formation_at`, each dancer of the cast is in exactly one line, circle or solo,
  or else offstage.
- A join is made exactly when it names free ends of two different groups. It adds that one hold, and
  nobody lets go.
- An absent dancer is never on stage, and the others in an entrance come on in the order written.
- An edit that's refused changes nothing.
- No index or count in the library's own code goes out of range.

## What's only tested
These are tested by examples, and on random pieces, mostly against a model that knows only hands:
- Which steps have been made by a count, which ones break, and that no formation is given past one.
- What splits, circles, solos and exits do, and when they and entrances are allowed.
- That `places_at` and `formation_at` agree, and that a dancer who follows their cues is in place.
- That the others still keep their order in the formations after an entrance, when one is absent.
- That each edit makes the change that was asked for.

The reasons that are given for a break, all wording, and the Rust caller are tested by examples.
