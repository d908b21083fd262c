# Notes

## Open questions about the spec
None.

## Rules that must always hold
1. Each hand holds at most one other hand, and if I hold your hand, you hold mine.
2. Lines join only at free ends: a join never makes anyone let go.
3. Every dancer is in exactly one line, circle or solo, or else offstage.
4. An absent dancer is never on stage, and the others keep their order. Removing that dancer from the cast is either refused and changes nothing, or moves nobody and leaves a piece with no break. With ranks closed, it changes nobody else's cue sheet either.
5. Steps are danced in order of count, and then as listed. After any edit or absence, the step that's reported is the first that no longer works, and no formation or cue is made up beyond it.
6. If I follow my cue sheet, I'm where the book says I am on every count that it covers, even if a phrase's slip is all that I have.
7. An edit that's refused changes nothing, and one that's kept changes only what was asked for.
8. With ranks closed, no absence breaks a piece. On every count that has a formation, those present have the groups and order that they'd have with everyone there.
9. With ranks closed, every step as danced is a legal move for those present.
10. Every cue on a dancer's whole sheet is on their sheet for its phrase, unchanged and in order. Phrases' sheets make no difference to the whole one.
11. Wherever a name is printed, its script never moves another name or a number. README.md gives the one limit.

## Other rules
- Everyone starts offstage, and the formation on a count is the one after all of that count's steps.
- A dancer is known by name, which can't be blank or shared, and is compared exactly as it's spelled. A trailing space, an invisible direction mark, or أ typed as two characters makes a different name.
- Everyone in a line faces the same way, with the leader at its right end, so a left hand never holds a left hand.
- A step that names someone outside the cast is kept, and breaks. That holds for an entrance too.
- Removing a dancer who is present leaves every step as written, so their entrances break too, and `add_dancer` mends them all.
- Removing an absent dancer is refused while the piece has a break, even one that has nothing to do with them, with ranks closed or not. The error gives the first break.
- An absence lasts for the whole piece, and never rewrites a step.
- With close ranks off, nobody takes over a step. An entrance closes up around those who are absent, and breaks if that's all of them. Any other step that names one breaks. A cue quotes an entrance as it was written, and then gives the real neighbors.
- A line or circle that's down to one dancer is a solo. A circle may be as small as two, who hold both hands.
- The neighbors of a dancer who steps out for a solo close the gap. To leave it open, split the line instead.
- A circle keeps its leader. If they step out, the dancer behind them leads.
- A step that would change nothing breaks, such as a split at a line's leader, or a solo by a soloist.
- A join of one line's two ends breaks, so that an edit never turns a join into a circle unnoticed.
- `breaks` leaves out each broken step and carries on, so a later break may only follow from an earlier one.
- A dancer gets a cue when a step changes their hands, their leader, their number in the group or its shape.
- A phrase's sheet has a STOP line if the piece's first break is in that phrase or an earlier one.
- A dancer sits a phrase out if they're offstage as it begins, and have no cue in it. One who exits on its first count gets that cue instead.
- A phrase's sheet is refused for an unknown dancer before its index is looked at.
- A phrase is refused if it has no counts, or a step outside them. Phrases may share a name.
- Close ranks starts off. Switching it changes no phrase, and returns the first break.
- With ranks closed, the piece is checked as if everyone were present, so a break's reason may name an absent dancer. A STOP line quotes the step as written, and cues give the steps as danced.
- With ranks closed, who takes over a step is read from the full cast's stage just before it:
  - An entrance brings on those who are present.
  - An exit that names an absent dancer passes to the group's first present dancer.
  - A split passes to the first present dancer from the named one back, and on round a circle.
  - A join is made by the front line's last present dancer and the back line's first.
  - A circle is closed by the line's first present dancer.
  - A solo never passes to anyone.
  - A step is left out if it would change no present dancer's place, even if it names only those who are present.
- With ranks closed, a formation lists its groups in the order that the steps as danced leave them, which may not be the full cast's. That order says nothing about where they stand, and removing an absent dancer doesn't change it.
- The list of changes has each step that's danced otherwise than written, in dance order, and stops short of the first break's count. It's empty with close ranks off.
- With ranks closed, removing an absent dancer passes on or deletes steps for good, as if that dancer alone were absent. All else in the phrases stays, in its listed order.
