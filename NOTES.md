# Notes

## Open questions about the spec
- **What does the board do for a child?** The spec says that a child follows only what's close to
  something they understand, and learns only from ideas held or still on the board. The game asks
  for both: every step starts from an idea that the child holds, and a long step also needs that
  idea on the board. Work that a child never followed doesn't help them by staying up.
- **Is there a limit on saved notebooks?** The spec gives none, but with none a player could save
  them all and the order that they come up in wouldn't matter. The teacher can carry three.

## Rules that must always hold
1. A child follows a method only if it's close to one that they already understand, and only with
   the help of work that's still on the board. A child who can follow does, and never forgets.
2. The board never holds more than it has room for, and nothing leaves it unless I erase it.
3. The lesson never runs past its minutes, and only a presentation uses any.
4. Every gain in the final notes names the presentation that caused it, and no gain is left out.
5. A move that's refused costs me nothing.
6. A mistake helps when the class can compare it with a method on the board, and not otherwise.

## Other rules
- A child starts out understanding only the method that they wrote. The author of a mistake starts
  with the sound method that it grew from, and can learn from their own presentation.
- If several ideas would do, the notes say that a child stepped from, or needed, the one learned last.
- A child who's left behind gets one reason, the first that applies: nothing that they understand
  is close, their own mistake keeps them from the aim, or an idea wasn't on the board.
- Every idea is in at least one notebook, and the aim is in exactly one.
- Some children take a minute more or less than their method usually does, or one more panel.
- The same idea can be presented again by another child, for those who missed it.
- Work is erased only to make room for an invitation. The game marks the work whose loss lets the
  most children follow that presentation, and the oldest if that's a tie.
- A lesson ends by itself when no notebook that's left fits in the minutes that are left. Reaching
  the aim doesn't end it.
- The adviser judges a lesson by how many reached the aim, compared with the best order found for
  the same notebooks.
- Nothing is saved, and `q` quits at once, even during a lesson.
- In a terminal that's too small, the lesson waits, and only `q` works.
