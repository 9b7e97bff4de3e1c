# Notes

## Open questions about the spec
None.

## Rules that must always hold
1. A child follows an idea only if it's one step from one that they already understand. For a long
   step, that one also has to be still on the board, unless a partner stands in for it (rule 4).
   Work that a child doesn't understand is no help to them. A child who can follow does, unless
   their own mistake keeps them from the aim, and never forgets.
2. A mistake helps only beside a method that the class can compare it with, since every step to a
   mistake is long. There's always such a step from the method that it grew from, so a child who
   made it sees through it when it's presented beside that method.
3. A talk is about one child's work that's on the board, and teaches only that idea. Each child's
   work can be talked over once, even if nobody would gain. Neither a talk nor a change of partners
   touches the board or my notebooks, and changing partners teaches nobody.
4. In a talk, a child follows if they'd follow that work presented now, beside all the other work
   that's up. Failing that, a partner who understood the idea before the talk began stands in for
   the work that a long step lacks, and only then is credited. A partner is no help in a talk about
   X or Y, but can help with a step from an erased X or Y to a sound method. A child's partner is the
   one that they're paired with as the talk is held, however the class sits later.
5. The board never holds more than it has room for, and nothing leaves it unless I erase it to
   invite a child.
6. The lesson never runs past its minutes, and only presentations and talks use any. A talk takes one.
7. The forecast that I see as I invite a child or call a talk is what then happens, and a move that's
   refused costs me nothing.
8. Every gain in the final notes names the step that caused it, and an idea that the child could
   step from. A gain from a talk also names the presentation that was talked over, and the partner
   if one was needed. No gain is left out or listed twice, and nobody is said to have known or
   learned an idea that they didn't.
9. A child is called lost or left behind at a presentation or a talk exactly when they didn't follow
   it, didn't know it, and weren't at the aim. The reason that I'm given is true: if they needed some
   work on the board, they'd have followed with it there.
10. If I do all that the advice says, as many children reach the aim as it promised.
11. Every screen fits 80 by 24 with nothing cut short, whatever the class's number. No text is drawn
    in the color of its own background, with 16 colors or with 256.

## Other rules
**The class**
- Every idea is in at least one notebook. Some children take a minute more or less than their method
  usually does, or one more panel.
- A child starts out understanding only the method that they wrote. The author of a mistake starts
  with the sound method that it grew from, and can learn from their own presentation.
- Side by side, partners are Aoi and Daiki, Emi and Goro, and so on through the seating chart. Front
  and back, the first row pairs with the second, and the third with the fourth.

**The classroom**
- The plan counts a notebook as in play if it's up, saved or still to come.
- Marked work is faint, struck through and labeled "to erase", and can still be read on any terminal.
- The list of work for a talk opens on the newest, even if that's been talked over. Such work gets
  no forecast. Changing partners keeps the same work selected.
- Whenever only a talk fits, the classroom says that a talk would still help, and to try changing
  partners if nobody would follow. The hint stays while I choose, call a talk, read a refusal or am
  asked about ending. There's none while any notebook that's left fits, even one still to come.
- When nobody follows, the class says "We know that one!" only if every child knew it. Otherwise the
  room goes quiet, even if those who didn't know it are all at the aim.

**Reasons and advice**
- A child who's left behind gets one reason, the first that applies: nothing that they understand
  is close, their own mistake keeps them from the aim, or an idea wasn't on the board. The classroom
  shows the three commonest reasons, and the notes have them all. A child's reason for missing the
  aim comes from the last time that G was presented or talked over.
- If several ideas would do, the notes say that a child stepped from, or needed, the one learned
  last.
- The adviser judges a lesson by how many reached the aim, compared with the best order found for
  the same notebooks. It's beautiful if it did as well or better, and then gets no other order. It's
  fine if it's 1 or 2 short, a good start if it's 3 to 6 short, and otherwise too steep. If nobody
  presented the aim, the adviser says that instead.
- The adviser's order needn't be the very best, and is always called the best that was found. It may
  have talks, each of which teaches somebody, but never brings fewer to the aim than the best found
  without them. It keeps the class side by side, and says so next to its count exactly when it has
  a talk, however my own class sat.

**The terminal**
- Escape and a key right behind it count as two keys, so Alt and a letter is Escape and that letter.
- In a terminal that's too small, the lesson waits, and only `q` works.
