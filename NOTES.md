# Notes

## Open questions about the spec
None.

## Rules that must always hold
1. A child follows a method only if it's one step from an idea that they already understand. For a
   long step, or any step to a mistake, that idea also has to be still on the board, unless a
   partner stands in for it (rule 13). A child who can follow does, unless their own mistake keeps
   them from the aim, and never forgets.
2. The board never holds more than it has room for, and nothing leaves it unless I erase it.
3. The lesson never runs past its minutes, and only presentations and talks use any. A talk takes one.
4. Every gain in the final notes names the step that caused it, and an idea that the child could
   step from. A gain from a talk also names the presentation that was talked over, and the partner
   if one was needed. No gain is left out or listed twice.
5. A move that's refused costs me nothing.
6. A mistake helps when the class can compare it with a method on the board, and not otherwise.
7. The reason that I'm given for a child being left behind is true. If I'm told that they needed
   some work on the board, they'd have followed with it there.
8. The forecast that I see as I invite a child or call a talk is what then happens.
9. Every mistake is one long step from the method that it grew from. So a child who made a mistake
   sees through it when it's presented beside that method.
10. A child is called lost or left behind at a presentation or a talk exactly when they didn't
    follow it, didn't know it, and weren't at the aim.
11. Nobody is said to have known or learned an idea that they didn't.
12. A talk is about one child's work that's on the board, and teaches only that idea. It changes
    neither the board nor my notebooks. Each child's work can be talked over once, even if nobody
    would gain.
13. In a talk, a child follows if they'd follow that work presented now, beside all the other work
    that's up. Failing that, a partner who understood the idea before the talk began stands in for
    the work that a long step lacks, and only then is credited. A partner is no help in a talk about
    X or Y. A child's partner is the one that they're paired with as the talk is held, and the notes
    name that child however the class sits later.
14. Changing partners takes no time, teaches nobody, and leaves the board and my notebooks alone.
15. No text is drawn in the color of its own background, with 16 colors or with 256.
16. If I do all that the advice says, as many children reach the aim as it promised.
17. Every screen fits 80 by 24 with nothing cut short, whatever the class's number.

## Other rules
- Settled by the owner: every step starts from an idea that the child holds. Work that a child never
  followed doesn't help them by staying up.
- Settled by the owner: the teacher carries three saved notebooks.
- Settled by the owner: the adviser needn't know the very best order, so long as the advice says
  that it's the best found, and brings what it promises.
- Settled by the owner: a partner can help with a long step from an erased X or Y to a sound method.
- A child starts out understanding only the method that they wrote. The author of a mistake starts
  with the sound method that it grew from, and can learn from their own presentation.
- Side by side, partners are Aoi and Daiki, Emi and Goro, and so on through the seating chart. Front
  and back, the first row pairs with the second, and the third with the fourth.
- Every lesson starts side by side, also when it's taught again. Partners change only when I press
  `c` while calling a talk, which keeps the same work selected. They stay as I left them, and the
  seating chart always shows who is paired now.
- If several ideas would do, the notes say that a child stepped from, or needed, the one learned
  last.
- A child who's left behind gets one reason, the first that applies: nothing that they understand
  is close, their own mistake keeps them from the aim, or an idea wasn't on the board.
- After a presentation or a talk, the classroom shows the three commonest reasons. The notes have
  them all.
- A child's reason for missing the aim comes from the last time that G was presented or talked over.
- When nobody follows, the class says "We know that one!" only if every child knew it. Otherwise the
  room goes quiet, even if those who didn't know it are all at the aim.
- Every idea is in at least one notebook, and the aim is in exactly one.
- The plan counts a notebook as in play if it's up, saved or still to come.
- Some children take a minute more or less than their method usually does, or one more panel.
- The same idea can be presented again by another child, for those who missed it.
- Work is erased only to make room for an invitation. The game marks the work whose loss lets the
  most children follow that presentation.
- Settled by the owner: among the choices of what to erase that let the most children follow, the
  game keeps the newest work if it can, then the next newest, and so on.
- Marked work is faint, struck through and labeled "to erase". It can still be read, with 16 colors,
  with 256 and with none.
- The list of work for a talk opens on the newest, even if that's been talked over. Such work gets
  no forecast.
- A lesson ends by itself when no notebook that's left fits in the minutes that are left, and no
  talk that I could still hold, with either kind of partner, would bring anyone a new idea. Reaching
  the aim doesn't end it.
- Whenever only a talk fits, the classroom says that a talk would still help, and to try changing
  partners if nobody would follow. The hint stays while I choose, call a talk, read a refusal or am
  asked about ending. There's none while any notebook that's left fits, even one still to come.
- The adviser judges a lesson by how many reached the aim, compared with the best order found for
  the same notebooks. It's beautiful if it did as well, fine if it's 1 or 2 short, a good start if
  it's 3 to 6 short, and otherwise too steep. If nobody presented the aim, the adviser says that
  instead.
- The adviser's order may have talks, each of which teaches somebody. It never brings fewer to the
  aim than the best order found without talks, and is always called the best that was found.
- The adviser keeps the class side by side. The advice says so next to its count exactly when its
  order has a talk, however my own class sat. A lesson that does better by changing partners is
  called beautiful, and gets no other order.
- Escape and a key right behind it count as two keys, so Alt and a letter is Escape and that letter.
- Nothing is saved, and `q` quits at once, even during a lesson.
- In a terminal that's too small, the lesson waits, and only `q` works.
