# Reviews

## 2027-01-07, at 1346702
No bug found.

### What was tried
All of it was through the release crate, from Rust callers that aren't committed.
- **Random pieces.** 20,000 that were built to work, with seven edits each, ranks closed and not, and
  many steps to a count. After each edit the formations, places, first break, changes and printed
  sheets, whole and for each phrase, matched a model written for this review. So did the sheets of a
  copy that was read back and rebuilt. Refused edits changed nothing, and 6,859 removals with ranks
  closed changed nobody else's sheet.
- **Odd text.** Names with Arabic, emoji, NUL, a newline, braces and a trailing space, and phrases
  with blank or shared names.
- **Edges.** A cue on the last count that can be numbered, the extreme counts and indexes, and eight
  threads reading one book.
- **Examples.** The ticket's five cases, README.md's program, and the small caller with repeated,
  unknown and non-UTF-8 names, and with everyone absent.
- **Speed.** On five pieces of 24 to 200 dancers, a phrase's sheet took no longer than the whole one.

### For the owner to decide
The first four are as NOTES.md describes them. The examples use the piece in the ticket "A cue sheet
for one phrase".
1. **Should removing an absent dancer be refused while it would strand their steps?** With close
   ranks off, mark Rami absent and remove him. His split on count 9 stays broken, and closing ranks
   no longer mends it, though it would have before the removal. Nor does adding him back ("Rami is
   offstage"), since his spot in the entrance is gone. The phrases have to be mended by hand.
2. **Should a phrase's sheet say where the dancer starts?** Layla leads a line all through Parting,
   and her sheet is just "Cues for Layla in Parting", which is NOTES.md's open question. It goes
   further than that. Put a phrase with no steps after Opening, mark Rami absent and close ranks.
   Salma now holds Omar's hand, but her sheet for that phrase is the same as with Rami there. A
   rehearsal that begins at that phrase needs the earlier sheets too.
3. **Should a cue name an absent dancer?** With close ranks off and Salma absent, Rami's sheet for
   Opening says "Layla, Omar, Rami, Salma enter". His hands are given rightly, but with no STOP line
   on that sheet, nothing says that she's absent.
4. **Should a name that's only a direction mark count as blank?** `add_dancer("\u{200f}")` adds a
   dancer whose name prints as nothing. That "Omar" with such a mark is a second dancer is settled.
5. **Does a huge index need the usual refusal?** One above 2^56, such as `0 - 1` in a Rust release
   build, gives the crate's `InvalidArgument` and not "there's no phrase at index …". That's so even
   for an unknown dancer, as in `phrase_cue_sheet("Dima", usize::MAX)`, where the ticket would report
   the dancer. It isn't counted as a bug, since the call is still refused and the book is unharmed.

README.md's times are for a piece with one entrance. With 200 dancers and 2,000 steps that are all
entrances and exits, all the cue sheets took 2 s for lines of 20, and 15 s and 4 GB for one line of
200. No troupe's piece is like that: with 24 dancers and 400 such steps, they took 5 ms.

## 2027-01-07, at 217d845
A second look at the same code, where the review above didn't look. One bug found, in how a printed
cue reads. None was found in the data.

### Bug: with Arabic names, two moves in one cue are shown with their dancers exchanged
**Input.** The cast has ليلى (Layla), عمر (Omar) and نور (Nour), spelled in Arabic. One phrase, Opening,
has 8 counts and these steps. Print Nour's sheet, whole or for the phrase.

| Count | Move |
|-|-|
| 1 | `Enter([Layla, Omar])` |
| 2 | `Enter([Nour])` |
| 5 | `Join { tail: Omar, leader: Nour }` |
| 5 | `Circle(Layla)` |

**The right answer.** Each name stands beside its own move, as it does with Latin names. The troupe
is in Ramallah, names may be in any script, and these sheets are handed to the dancers. Here a name
in capitals stands for the Arabic word, at the spot where it's shown:

    count 5 (Opening, 5): NOUR joins behind OMAR; LAYLA closes the circle

**What the program did.** Its text, laid out by Unicode's rules for mixed directions, shows as:

    count 5 (Opening, 5): NOUR joins behind LAYLA ;OMAR closes the circle

Read from left to right, that sends Nour to the wrong dancer, and has the wrong one close the circle.
It also happens with README.md's split and two joins that put a soloist in the middle of a line:
"NOUR joins behind OMAR; RAMI joins behind NOUR" shows as "NOUR joins behind RAMI ;OMAR joins behind
NOUR".

This was seen by passing the crate's text through FriBidi and through ICU, which agree. The string's
characters are in the right order, so comparing strings doesn't show it. The cue's data and the line
below it, which gives the hands, are right.

### What was tried
All of it was through the release crate, from a Rust caller that isn't committed.
- **Every small case.** All 2,512 stages of five dancers, with every move (entrances of one or two)
  and every set of absences, 5.6 million in all, matched a model written for this review. With ranks
  closed, a step was left out exactly when it changed no present dancer's place.
- **The sort, which the proofs take as given.** Phrases of 2 to 70,000 steps with many ties, shuffled
  or listed last count first, and up to `i64::MAX` counts long, were danced in their known order.
- **Several removals.** On 20,000 pieces with ranks closed, removing three absent dancers in three
  different orders gave the same phrases. Those gave the right formations with the setting off.
- **Recasting.** Replacing every dancer by `add_dancer`, `swap_parts` and `remove_dancer` changed only
  the names on the sheets, with names of up to 65,537 bytes that differ only in their last byte.
- **A long-lived book.** Memory stayed flat over 30,000 rounds of edits, refusals and sheets. Edits
  from eight threads under a mutex, threads with 128 KB stacks and an empty book all worked, and
  Valgrind found no error.
- **Speed.** With 200 dancers and 2,000 steps, as soloists or one line and with 0 to 200 absent, a look
  at a count took at most 16 ms, and all the sheets 1.1 s. Looking at every count of a 500-phrase piece
  for 200 took 7 s, and of a 100-phrase piece for 24 took 60 ms.

### For the owner to decide
These follow the five above. The last two are as the rules in NOTES.md and README.md allow.

6. **Which way should an entrance's Arabic names run?** They show from right to left within the
   English line, as "OMAR ,LAYLA enter" when Layla leads. That's natural in Arabic, but someone who
   reads the line from the left takes the tail for the leader.
7. **Should an edit warn when it changes later formations without breaking a step?** Layla, Omar, Rami
   and Salma enter, and Rami splits off. In a second phrase he joins behind Omar, and in a third Layla
   closes the circle and her group exits. Removing the second phrase returns no break. But the circle
   is now of two, and Rami and Salma are left on stage at the end.
8. **Should dancers make room for someone who is absent?** On one count Rami splits from Omar, and two
   joins put Nour between them. With Nour absent and ranks closed, Rami's cue is "Rami splits off and
   leads; Rami joins behind Omar", which leaves him where he was. Removing Nour writes that pair of
   steps into the phrase for good.

## The owner's answers
The ticket "Four faults" had the bug above fixed, and settled questions 1, 2, 4 and 6. NOTES.md and
README.md have the rules. Questions 3, 5, 7 and 8 stand as built.
