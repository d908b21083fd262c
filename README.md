# Dabke Line Formation Book

In dabke, dancers join hands in a line behind a leader, and a stage piece may split and rejoin those
lines many times. This library lets a Rust program write such a piece down, and see which later steps
break when a dancer is absent or a phrase changes.

Your program keeps the music and the drawing. The library works out who holds whose hand on any
count, gives each dancer a cue sheet, and finds the first step that no longer works.

## Getting started
Build the crate from this folder:

    stet release --lib rust dabke.stet -o dist/rust

Add `stet_dabke = { path = "dist/rust" }` to your dependencies, with the path from your own crate.
This program writes a short piece, finds what Rami's absence breaks, and gives his part to Nour:

```rust
use stet_dabke::{Book, Move, Phrase, Step};

fn main() -> Result<(), Box<dyn std::error::Error>> {
    let line = ["Layla", "Omar", "Rami", "Salma"].map(String::from);
    let mut book = Book::new(&line)?;
    let steps = vec![
        Step { count: 1, action: Move::Enter(line.to_vec()) },
        Step { count: 5, action: Move::Split("Rami".into()) },
    ];

    // Each edit returns the first step that doesn't work, if there is one.
    assert_eq!(book.add_phrase(&Phrase { name: "Opening".into(), length: 8, steps })?, None);
    assert_eq!(book.places_at(4)?[1].left.as_deref(), Some("Rami"));

    if let Some(first) = book.mark_absent("Rami")? {
        println!("{first}");
    }
    book.add_dancer("Nour")?;
    assert_eq!(book.swap_parts("Rami", "Nour")?, None);
    println!("{}", book.cue_sheet("Nour")?);
    Ok(())
}
```

It prints the broken step, and then Nour's cue sheet:

```text
count 5 (Opening, 5): Rami splits off and leads, but Rami is absent
Cues for Nour
  count 1 (Opening, 1): Layla, Omar, Nour, Salma enter
    number 3 in Layla's line, right hand to Omar, left hand to Salma
  count 5 (Opening, 5): Nour splits off and leads
    leading the line, left hand to Salma
```

Once the crate is built, you can also run the small caller in hosts/rust, which rehearses a longer
piece. Its arguments name who is absent. With `--close-ranks` first, the others take over their steps,
and it prints those changes before the formations:

    cargo run --manifest-path hosts/rust/Cargo.toml -- Salma
    cargo run --manifest-path hosts/rust/Cargo.toml -- --close-ranks Rami Yusuf

## The book and its calls
A `Book` holds a cast of dancers and one piece. The piece is a list of phrases, each of which lasts
some counts, and a step is a move on one of those counts. Counts start at 1, and indexes at 0.

Everyone starts offstage. The formation on a count is the lines, circles and solos that are on stage
after all of that count's steps.

| To | Call |
|-|-|
| Edit the piece | `add_phrase`, `insert_phrase`, `replace_phrase`, `remove_phrase`, `move_phrase` |
| Edit the cast | `add_dancer`, `remove_dancer`, `mark_absent`, `mark_present`, `swap_parts` |
| Dance it short-handed | `set_close_ranks`, and `changes` for what's different |
| See a count | `formation_at` for the groups, `places_at` for everyone's neighbors |
| See what breaks | `first_break`, or `breaks` for the later ones too |
| Get cues, as data or text | `cue_sheet`, `cue_sheets`, `phrase_cue_sheet` |
| Read it back, as for saving | `dancers`, `absent`, `phrases`, `length`, `ranks_closed` |

A step that can't be made is a break. Each edit returns the first break, if there is one. An edit that
breaks a step is kept, so that you can mend the piece a step at a time. From that step's count on
there are no formations, and cue sheets stop.

### Moves
A line is listed leader first, and each dancer's left hand holds the right hand of the next.

| Move | What happens |
|-|-|
| `Enter(dancers)` | They come on as a line, or one as a solo. It closes up around any who are absent. |
| `Exit(dancer)` | That dancer's whole line, circle or solo goes offstage. |
| `Split(dancer)` | The dancer lets go of the one ahead, and leads those behind. A circle opens there. |
| `Join { tail, leader }` | One line's tail takes the hand of another's leader. A soloist can be either. |
| `Circle(leader)` | The leader takes the hand of their own line's tail. |
| `Solo(dancer)` | The dancer steps out, and the others close the gap. |

Steps on the same count are made in the order that they're listed, so a split and two joins put a
soloist back in the middle of a line.

### Cue sheets
A dancer's cue sheet lists the counts on which their place changes, with the moves and whom they then
hold. If the piece has a break, the sheet ends with a STOP line that gives the first one.

`phrase_cue_sheet(dancer, index)` gives the part of a dancer's sheet that falls in one phrase, with
the same counts and words. It's a `PhraseCueSheet`, which prints like this:

```text
Cues for Salma in Parting
  start: number 4 in Layla's line, right hand to Rami
  count 9 (Parting, 1): Rami splits off and leads
    number 2 in Rami's line, right hand to Rami
  count 16 (Parting, 8): Nour joins behind Salma
    number 2 in Rami's line, right hand to Rami, left hand to Nour
```

Its `start` is the `Place` where the earlier phrases leave the dancer, even if they have a cue, or
the piece breaks, on the phrase's first count. There's none if they're offstage as it begins, or if
the first break is in an earlier phrase.

It has a STOP line if the piece's first break is in that phrase or an earlier one. Otherwise, if the
dancer sits the phrase out, `sits_out` is true and it says "offstage throughout".

A refusal is a `BookPhraseCueSheetFailure`. It holds a `CastError` for an unknown dancer, or else a
`PieceError` for an index that isn't there.

### Absences and closing ranks
`mark_absent` keeps a dancer offstage, and `mark_present` undoes that. Entrances go ahead without
them, but any other step that names them breaks. To mend that, you can give their part to an understudy
with `swap_parts`, rewrite the step, or close ranks.

After `set_close_ranks(true)`, the piece is checked as if everyone were present, and its formations
are the full cast's, less those who are absent. The phrases stay as written, and cue sheets give the
steps as they're danced:

| Move | Who takes over, going by the full cast's stage just before it |
|-|-|
| `Enter` | Those who are present come on. |
| `Exit` | The group's first present dancer, if it names an absent one. |
| `Split` | The first present dancer from the named one back, and on round a circle. |
| `Join` | The front line's last present dancer, and the back line's first. |
| `Circle` | The line's first present dancer. |
| `Solo` | Nobody. |

A step is left out if it would change no present dancer's place. `changes` lists each step that's
danced otherwise than written, as far as the piece works. A `Change` has the written `step` and the
move that's `danced`, if any, and prints like these:

```text
count 2 (Opening, 2): Rami splits off and leads; now Salma splits off and leads
count 6 (Opening, 6): Omar steps out for a solo; now left out
```

A step that you've rewritten by hand around an absence may not work for the full cast. If so, it
breaks while ranks are closed.

### Removing a dancer
`remove_dancer` takes a dancer out of the cast. If they're present, every step stays as written, so
those that name them break until `add_dancer` brings them back or you mend the steps.

If they're absent, it rewrites the phrases for good, so call `swap_parts` first if an understudy is to
have their part. With close ranks off, their name is taken out of the entrances. With ranks closed,
their steps are also passed on or deleted, as if they alone were absent.

An absent dancer's removal is refused with `CastError::Broken` while the piece has a break, even one
that has nothing to do with them, and with ranks closed or not. Close ranks, give the part to an
understudy or mend the steps, and then remove them.

### Names in any script
In all printed text, a dancer's or phrase's name that isn't all ASCII goes between Unicode's
invisible marks U+2068 and U+2069, so an Arabic name stands where a Latin one would. A name that
itself has a line break or such marks may still show oddly.

Names in the data stay exactly as they're spelled. So where your program puts one in text of its own,
add the marks too, as `draw` does in hosts/rust.

A dancer's name is refused as blank if it has only white space, zero-width characters (U+200B to
U+200D, U+2060 and U+FEFF) and direction marks (U+061C, U+200E, U+200F, U+202A to U+202E, and U+2066
to U+2069). Other names are compared exactly as they're spelled, marks and all.

### Speed and memory
Each edit or look at a count runs through the piece afresh. With 200 dancers and 2,000 steps that
takes about 4 ms, and all 200 cue sheets take about a second and 300 MB. Loading its 500 phrases one
by one also takes about a second, and twice as many take four times as long. With ranks closed, a
recheck and all the cue sheets take about the same, and a look at a count takes about 10 ms. One
dancer's sheet, whole or for a phrase, takes about 4 ms, or 10 ms with ranks closed.

Those times are for a piece with one entrance. If all 2,000 steps are entrances and exits, all the
cue sheets take about 2 s for lines of 20, and 15 s and 4 GB for one line of 200.

## What's proved
The proofs are about the data that each call returns. How it's printed is only tested, and that
includes which lines a printed cue sheet shows.

"The model" is model.stet, which restates the two tables of moves above for the proofs to check the
library against. In case the model is wrong, each move's effect on the holds is also proved without
it, and the tests use a second model that knows only hands.

**Formations**
- A count of the piece has a formation exactly when it comes before the first break. That formation
  is where the steps danced so far lead in the model, and `places_at` gives each dancer's place in it.
- A count gives `OutsidePiece` exactly when it's below 1 or past the piece's end.
- Each dancer of the cast is in exactly one line, circle or solo, or else in `offstage`, which is in
  the cast's order.
- Each hand holds at most one other, and every hold is mutual.

**Moves**
- Each move is made exactly when the model allows it, and nobody comes on or goes off except by an
  entrance or an exit.
- A join is made exactly when it names free ends of two different groups. It adds that one hold, and
  nobody lets go. Nor does anyone when a circle closes, which adds the hold from tail to leader.
- A split drops one hold, that of the dancer's right hand. A solo frees both of the dancer's hands,
  and links their neighbors if they had two. An exit takes off just the dancer's group. No other
  hold changes.

**Breaks**
- Every written step is checked once, in order of count and then as listed.
- `first_break`, and each edit, returns the first of them that can't be made, or none if all can.
  `breaks` gives all that can't be made, skipping each one and carrying on.
- The reason given for a break is true of the stage just before that step, and is about a dancer or a
  hand that the step needs. With ranks closed, that's the full cast's stage.

**Absences**
- An absent dancer is never on stage, and the others in an entrance come on in the order written.
- With close ranks off, those present keep their groups and their order, however many are absent.
  That holds on each count that has a formation both with and without the absent dancers.

**With ranks closed**
- No absence breaks a piece. `first_break` and `breaks` give just what they would with everyone there
  and the setting off, down to the reasons.
- On every count that has a formation, each present dancer has the group that they'd have with
  everyone there, less those who are absent. The order within each group is the same, though the
  groups may be listed in another order.
- Each step before the first break's count is danced or left out as the model says. Every step as
  danced is a legal move for those present, and names nobody who is absent. Cues list those steps,
  but a STOP gives its step as written.
- `changes` lists exactly the steps before the first break's count that are altered or left out, in
  dance order. It's empty with close ranks off.

**Removing a dancer**
- Removing a dancer who is present changes no phrase.
- An absent dancer's removal is either refused and changes nothing, or leaves the same groups on
  every count and a piece with no break.
- With close ranks off, the phrases lose only that name from their entrances.
- With ranks closed, the steps are rewritten as they'd be danced with that dancer alone absent, on
  the same counts and in their listed order. Everyone else's cue sheet stays as it was.

**Cue sheets**
- A dancer who follows their sheet is where `places_at` says, on every count that has a formation.
  On a phrase's counts, that's so even if they have only that phrase's sheet.
- A phrase's `start` is the dancer's place on the count before it. There's none exactly when they're
  offstage then, or it's the first phrase, or the piece breaks before it.
- Cues are in order, at most one to a count, and list exactly the moves that change that dancer's
  place. A sheet names the first broken step, and has no cue from that count on.
- A dancer's sheet for a phrase has exactly that phrase's cues from their whole sheet, unchanged and
  in order. It stops where the whole sheet does, unless that's in a later phrase.
- If a phrase's sheet has `sits_out` true, the dancer is offstage for the whole phrase. If that's
  false and the sheet has no cue and no stop, they're on stage for the whole phrase.
- A phrase's sheet is refused exactly when the dancer is unknown or the index isn't there. If both
  are wrong, the dancer is reported.

**Edits**
- A refused edit changes nothing. An edit is refused only for:
  - a blank, repeated or unknown name, or an index that isn't there;
  - a phrase with no counts, or with a step outside them;
  - a piece with more counts than an `i64` can number;
  - removing an absent dancer while a step breaks. The error gives the first break.
- Any other edit makes just the change that was asked for. One dancer's absence, return or removal
  doesn't change who else is absent, and `absent` stays in the order that they were marked.
- Close ranks starts off, and only `set_close_ranks` switches it. That changes nothing else.

No index or count in the library's own code goes out of range. The proofs take Stet's own library,
such as its sort, as given. They don't cover passing values to and from Rust, where an index above
2^56 is refused with `InvalidArgument` before any of these rules applies.

## What's only tested
- If a step breaks for several reasons, the proofs don't say which is given. Examples and random pieces
  test that every call gives the same one.
- Examples and random pieces test that closing ranks leaves out every step which would change no
  present dancer's place.
- Examples test which error a refused name or phrase edit gives, the numbers in `OutsidePiece`, all
  printed text, the small caller, and the program at the top of this page.
- Examples and random pieces test that every printed name which isn't all ASCII has its marks. No test
  lays the text out, which is up to whatever shows it.
- A piece of 200 dancers and 2,000 steps is run through the crate, with close ranks off and on. Its
  time and memory are only measured by hand.

To check the proofs, run `stet prove --thorough`. To run all the tests, including those in Rust, run
`stet test --thorough --scripts`.
