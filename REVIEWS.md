# Reviews

## January 2027, after "Change partners: front and back"
In the keys below, ⏎ is Enter, ↓ is the down arrow, and the spaces aren't pressed.

### What was tried
All of it was played in the built program, on a terminal.

- 771 lessons in 257 classes, over all four problems, against a separate model of the rules in
  NOTES.md. A third followed the adviser's words. The rest saved, erased, talked and changed partners
  at random, after `r`. Forecasts, faces, pairs, minutes, panels, the end of the lesson and every
  child's notes agreed with the model, and the advice brought what it promised side by side.
- The adviser in classes 1 to 1,500 of each problem. It always found an order that brings at least
  14 to the aim, in under 0.2 seconds.
- Keys typed ahead, Escape and a key together, pasted and invalid text, the mouse, Ctrl-C, resizing
  from 1 by 1 to 300 by 100 while calling a talk, no terminal, and the edges of `--class`.

### Bugs
One, which is minor. No rule of the lesson was seen to break.

1. **The adviser offers the very lesson that I taught as "another order", with a higher count.**
   - Input: `tmp/main --class 22`, and then
     `↓↓⏎⏎ mi⏎ mmmmsmmssi⏎ i⏎ ↓ii⏎ t1ct⏎ ↓↓ii⏎ ↓i123i⏎ tt⏎`. That teaches 72 ÷ 3 with just the
     children, erasures and talks that the adviser names, and changes partners at the first talk.
   - What it did: the closing comments say "14 of 16 children reached the aim" after
     "B → F → E → Y → talk about F → X → G → talk about G". Under "Another order", the same screen
     says that this same order "would have brought 16 to the aim", and lists only things that I did.
     Nothing on it mentions partners.
   - The right answer: the comments let me tell what to do differently. The 16 holds only side by
     side, as the same keys without `c` show. NOTES.md has the owner's ruling that the advice "brings
     what it promises", and here I did all that it says and got 14.
   - The ticket says that the adviser "keeps the class side by side, and suggests just what it does
     today". So the order and its count are right. What's wrong is that the game never tells the
     player about that condition.

### For the owner to decide
- A lesson can go on with no hint of why. With `--class 21` and `⏎⏎ i⏎ i⏎ i⏎ i12i⏎ ii⏎ ii⏎`, the
  classroom says "Only a talk fits now", and both talks forecast "0 would follow". One helps after
  `c`, so the lesson is right to go on. But the hint to try changing partners is shown only when no
  notebook is left, and not when those that are left don't fit. Should it be shown here too?

## January 2027, a second review of the same program
It looked where the review above didn't. The keys are written in the same way.

### What was tried
All of it was played in the built program, on a terminal.

- 528 random lessons over all four problems, at 80 by 24, against a separate model of the rules. The
  closing comments and verdict and the step-by-step notes, both scrolled to their ends, agreed with
  it. So did the plan in mid-lesson, the classroom's reasons and "The last G". In all 1,243 erasures,
  the marked work let the most children follow. Nothing was cut short on any screen.
- The adviser in classes 1,501 to 9,999 of each problem, which are the rest of those chosen at
  random. It always brought at least 14 to the aim. In classes 1 to 250 of each, its advice is word
  for word what it was before partners could change.
- Ctrl-Z and `fg` while calling a talk, four signals, closing the terminal, redirected input and
  output, piping the game into itself, resizing scrolled notes, `NO_COLOR`, and a dozen values of
  `TERM`.
- The drawings, stories and speeches of all four problems, by reading them against the arithmetic.

### Bugs
One, in the colors. No rule of the lesson was seen to break.

1. **On a 16-color terminal, part of the board is green on the same green, and can't be seen.**
   - Input: `TERM=xterm tmp/main --class 42`, with `COLORTERM` and `NO_COLOR` unset, and then
     `⏎⏎ smi⏎ ↓i⏎ i`. That puts up Taro's A and Aoi's X, and marks X to make room for Wataru.
   - The right answer: the board shows "(Taro)" under A, and X struck through with "(Aoi) to erase"
     under it, as it does with `TERM=xterm-256color` or `NO_COLOR=1`. README.md asks only for a
     terminal of 80 by 24.
   - What it did: both names, all of X, the lines between works and the dots for free panels are
     sent as green text on a green background (`32;42`), as `tmux capture-pane -e` confirms. So X
     looks erased before I've agreed to it. Presenters' names are invisible on the board all through
     a lesson, though the advice tells me what to erase by name ("erase Sora's A"), and the list on
     the erasing screen has no names.
   - It's the same when `TERM` is `linux`, `screen`, `screen-256color`, `tmux` or `rxvt`.

### For the owner to decide
- NOTES.md says that the game marks "the oldest if that's a tie". With `--class 8226` and
  `⏎⏎ i⏎ i⏎ i⏎ i`, it keeps the oldest work and marks the second, although erasing the first and
  the third lets the same 6 follow. Erasing less looks sensible. Should NOTES.md say that a tie keeps
  the newest work?
- `q` quits in mid-lesson without asking, as NOTES.md says, while `e` asks first. Only the menu shows
  the class's number, so a class chosen at random is lost with the lesson unless I noted it. Should
  the number be shown in the classroom, or on quitting?
