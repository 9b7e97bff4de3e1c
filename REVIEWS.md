# Reviews

## January 2027, after "Change partners: front and back"
In the keys below, ⏎ is Enter, ↓ is the down arrow, and the spaces aren't pressed.

### What was tried
All of it was played in the built program, on a terminal.

- 771 lessons in 257 classes, over all four problems, against a separate model of the rules in
  NOTES.md. A third followed the adviser's words. The rest saved, erased, talked and changed partners
  at random, after `r`. Forecasts, faces, pairs, minutes, panels, the end of the lesson and every
  child's notes agreed with the model, and the advice brought what it promised side by side.
- The adviser in classes 1 to 1,500 of each problem. It always found an order that brings at least
  14 to the aim, in under 0.2 seconds.
- Keys typed ahead, Escape and a key together, pasted and invalid text, the mouse, Ctrl-C, resizing
  from 1 by 1 to 300 by 100 while calling a talk, no terminal, and the edges of `--class`.

### Bugs
One, which is minor. No rule of the lesson was seen to break.

1. **The adviser offers the very lesson that I taught as "another order", with a higher count.**
   - Input: `tmp/main --class 22`, and then
     `↓↓⏎⏎ mi⏎ mmmmsmmssi⏎ i⏎ ↓ii⏎ t1ct⏎ ↓↓ii⏎ ↓i123i⏎ tt⏎`. That teaches 72 ÷ 3 with just the
     children, erasures and talks that the adviser names, and changes partners at the first talk.
   - What it did: the closing comments say "14 of 16 children reached the aim" after
     "B → F → E → Y → talk about F → X → G → talk about G". Under "Another order", the same screen
     says that this same order "would have brought 16 to the aim", and lists only things that I did.
     Nothing on it mentions partners.
   - The right answer: the comments let me tell what to do differently. The 16 holds only side by
     side, as the same keys without `c` show. NOTES.md has the owner's ruling that the advice "brings
     what it promises", and here I did all that it says and got 14.
   - The ticket says that the adviser "keeps the class side by side, and suggests just what it does
     today". So the order and its count are right. What's wrong is that the game never tells the
     player about that condition.

### For the owner to decide
- A lesson can go on with no hint of why. With `--class 21` and `⏎⏎ i⏎ i⏎ i⏎ i12i⏎ ii⏎ ii⏎`, the
  classroom says "Only a talk fits now", and both talks forecast "0 would follow". One helps after
  `c`, so the lesson is right to go on. But the hint to try changing partners is shown only when no
  notebook is left, and not when those that are left don't fit. Should it be shown here too?
