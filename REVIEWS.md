# Reviews

## 2027-01-07, at 1346702
No bug found.

### What was tried
All of it was through the release crate, from Rust callers that aren't committed.
- **Random pieces.** 20,000 that were built to work, with seven edits each, ranks closed and not, and
  many steps to a count. After each edit the formations, places, first break, changes and printed
  sheets, whole and for each phrase, matched a model written for this review. So did the sheets of a
  copy that was read back and rebuilt. Refused edits changed nothing, and 6,859 removals with ranks
  closed changed nobody else's sheet.
- **Odd text.** Names with Arabic, emoji, NUL, a newline, braces and a trailing space, and phrases
  with blank or shared names.
- **Edges.** A cue on the last count that can be numbered, the extreme counts and indexes, and eight
  threads reading one book.
- **Examples.** The ticket's five cases, README.md's program, and the small caller with repeated,
  unknown and non-UTF-8 names, and with everyone absent.
- **Speed.** On five pieces of 24 to 200 dancers, a phrase's sheet took no longer than the whole one.

### For the owner to decide
The first four are as NOTES.md describes them. The examples use the piece in the ticket "A cue sheet
for one phrase".
1. **Should removing an absent dancer be refused while it would strand their steps?** With close
   ranks off, mark Rami absent and remove him. His split on count 9 stays broken, and closing ranks
   no longer mends it, though it would have before the removal. Nor does adding him back ("Rami is
   offstage"), since his spot in the entrance is gone. The phrases have to be mended by hand.
2. **Should a phrase's sheet say where the dancer starts?** Layla leads a line all through Parting,
   and her sheet is just "Cues for Layla in Parting", which is NOTES.md's open question. It goes
   further than that. Put a phrase with no steps after Opening, mark Rami absent and close ranks.
   Salma now holds Omar's hand, but her sheet for that phrase is the same as with Rami there. A
   rehearsal that begins at that phrase needs the earlier sheets too.
3. **Should a cue name an absent dancer?** With close ranks off and Salma absent, Rami's sheet for
   Opening says "Layla, Omar, Rami, Salma enter". His hands are given rightly, but with no STOP line
   on that sheet, nothing says that she's absent.
4. **Should a name that's only a direction mark count as blank?** `add_dancer("\u{200f}")` adds a
   dancer whose name prints as nothing. That "Omar" with such a mark is a second dancer is settled.
5. **Does a huge index need the usual refusal?** One above 2^56, such as `0 - 1` in a Rust release
   build, gives the crate's `InvalidArgument` and not "there's no phrase at index …". That's so even
   for an unknown dancer, as in `phrase_cue_sheet("Dima", usize::MAX)`, where the ticket would report
   the dancer. It isn't counted as a bug, since the call is still refused and the book is unharmed.

README.md's times are for a piece with one entrance. With 200 dancers and 2,000 steps that are all
entrances and exits, all the cue sheets took 2 s for lines of 20, and 15 s and 4 GB for one line of
200. No troupe's piece is like that: with 24 dancers and 400 such steps, they took 5 ms.
