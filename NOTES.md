# Notes

## Open questions about the spec
- **Who takes over a step whose dancer is absent?** Nobody, for now. An entrance closes up around an absent dancer, but any other step that names one breaks, so that the choreographer chooses who does it.
- **May a left hand hold a left hand?** Not for now. Everyone in a line faces the same way, with the leader at its right end, so a left hand always holds the right hand of the dancer behind.
- **What do the neighbors do when someone steps out for a solo?** They close the gap. To leave it open, split the line instead.
- **How small may a circle be?** Two dancers, holding both hands, since the spec sets no limit.

## Rules that must always hold
1. Each hand holds at most one other hand, and if I hold your hand, you hold mine.
2. Lines join only at free ends: a join never makes anyone let go.
3. Every dancer is in exactly one line, circle or solo, or else offstage.
4. An absent dancer is never on stage, and the others keep their order.
5. After any edit or absence, the step that's reported is the first that no longer works, and no formation or cue is made up beyond it.
6. If I follow my cue sheet, I'm where the book says I am on every count.
7. An edit that's refused changes nothing.
