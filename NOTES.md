# Notes

## Open questions about the spec
None.

## Rules that must always hold
1. Each hand holds at most one other hand, and if I hold your hand, you hold mine.
2. Lines join only at free ends: a join never makes anyone let go.
3. Every dancer is in exactly one line, circle or solo, or else offstage.
4. An absent dancer is never on stage, and the others keep their order. Removing that dancer from the cast is either refused and changes nothing, or moves nobody and leaves a piece with no break. With ranks closed, it changes nobody else's cue sheet either.
5. Steps are danced in order of count, and then as listed. After any edit or absence, the step that's reported is the first that no longer works, and no formation or cue is made up beyond it.
6. If I follow my cue sheet, I'm where the book says I am on every count that it covers, even if one phrase's sheet is all that I have.
7. An edit that's refused changes nothing, and one that's kept changes only what was asked for.
8. With ranks closed, no absence breaks a piece. On every count that has a formation, those present have the groups and order that they'd have with everyone there.
9. With ranks closed, every step as danced is a legal move for those present.
10. Every cue on a dancer's whole sheet is on their sheet for its phrase, unchanged and in order. Phrases' sheets make no difference to the whole one.
11. Wherever a name is printed, its script never moves another name or a number. README.md gives the one limit.

## Other rules
README.md gives the rest.

### Dancers and phrases
- A trailing space, or أ typed as two characters, makes a different name.
- Phrases may share a name.
- Everyone in a line faces the same way, with the leader at its right end, so a left hand never holds a left hand.
- A line or circle that's down to one dancer is a solo. A circle may be as small as two, who hold both hands.
- A circle keeps its leader. If they step out, the dancer behind them leads.

### Breaks
- A step that names someone outside the cast is kept, and breaks, even if it's an entrance.
- A step that would change nothing breaks, such as a split at a line's leader, or a solo by a soloist.
- A join of one line's two ends breaks, so that an edit never turns a join into a circle unnoticed.
- An edit that changes later formations, but breaks no step, gives no warning.

### Absences
- An absence lasts for the whole piece, and never rewrites a step.
- With close ranks off, an entrance breaks if all its dancers are absent. Otherwise a cue quotes it as written, absent dancers and all, and then gives the real neighbors.
- With ranks closed, a break's reason may name an absent dancer, and a step may be left out though it names only those who are present.
- With ranks closed, steps that make room for an absent dancer are still danced, even if they undo each other, and they stay when that dancer is removed.
- A formation lists its groups in the order that the steps as danced leave them, which with ranks closed may not be the full cast's. That order says nothing about where they stand, and removing an absent dancer doesn't change it.

### Cue sheets
- A dancer gets a cue when a step changes their hands, their leader, their number in the group or its shape.
- A dancer sits a phrase out if they're offstage as it begins, and have no cue in it. One who exits on its first count, or enters and exits on one count, gets that cue instead.
