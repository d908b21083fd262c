# Notes

## Open questions about the spec
- **Who takes over a step whose dancer is absent?** Nobody, for now. An entrance closes up around an absent dancer, but any other step that names one breaks, so that the choreographer chooses who does it. That includes a whole line's exit, if it's written under the absent dancer's name. The alternative is to hand the step to their nearest neighbor.
- **Should removing a dancer who isn't absent close up their entrances too?** Not for now, since the spec speaks only of an absent one. Their entrances stay as written and break, so that the choreographer sees each spot to fill, and `add_dancer` mends them all.
- **May a left hand hold a left hand?** Not for now. Everyone in a line faces the same way, with the leader at its right end, so a left hand always holds the right hand of the dancer behind.
- **What do the neighbors do when someone steps out for a solo?** They close the gap. To leave it open, split the line instead.
- **How small may a circle be?** Two dancers, holding both hands, since the spec sets no limit.
- **Are two names that look alike the same dancer?** Not for now. A trailing space, an invisible direction mark, or أ typed as two characters makes a different name. The alternative is to refuse a name that looks like one in the cast.

## Rules that must always hold
1. Each hand holds at most one other hand, and if I hold your hand, you hold mine.
2. Lines join only at free ends: a join never makes anyone let go.
3. Every dancer is in exactly one line, circle or solo, or else offstage.
4. An absent dancer is never on stage, and the others keep their order. Removing that dancer from the cast moves nobody, and breaks no step that worked.
5. Steps are danced in order of count, and then as listed. After any edit or absence, the step that's reported is the first that no longer works, and no formation or cue is made up beyond it.
6. If I follow my cue sheet, I'm where the book says I am on every count.
7. An edit that's refused changes nothing, and one that's kept changes only what was asked for.

## Other rules
- Everyone starts offstage, and the formation on a count is the one after all of that count's steps.
- A dancer is known by name, which can't be blank or shared, and is compared exactly as it's spelled.
- A step that names someone outside the cast is kept, and breaks. That holds for an entrance too.
- An absence lasts for the whole piece. It never rewrites a step, so a cue quotes an entrance as it was written, and then gives the real neighbors.
- An entrance breaks if everyone in it is absent.
- A line or circle that's down to one dancer is a solo.
- A circle keeps its leader. If they step out, the dancer behind them leads.
- A step that would change nothing breaks, such as a split at a line's leader, or a solo by a soloist.
- A join of one line's two ends breaks, so that an edit never turns a join into a circle unnoticed.
- `breaks` leaves out each broken step and carries on, so a later break may only follow from an earlier one.
- A dancer gets a cue when a step changes their hands, their leader, their number in the group or its shape.
- A phrase is refused if it has no counts, or a step outside them. Phrases may share a name.
