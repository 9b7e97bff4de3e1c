# Who Goes to the Board

A classroom game for the terminal. Sixteen children have solved one arithmetic problem in nine
different ways, two of them wrong. Choose who goes to the board, and in what order, so that each
idea is a step toward the next. Then read what your colleagues wrote about it.

    stet build
    tmp/main               # a class chosen at random
    tmp/main --class 42    # the same notebooks, in the same order, every time

It needs a terminal of at least 80 by 24, with 16 colors, 256 or none. There are four lessons, from
13 - 9 to 1/2 + 1/3. The class's number is on the menu, and at the top of every classroom screen and
every page of notes, so you can teach a good class again or pass it on.

## How to play
Bring as many children as you can to the lesson's aim, method G, before the minutes run out.

- A child follows a method that's one step from an idea that they understand. The lesson plan
  lists the steps, and the faces in the seating chart show who would follow.
- For a long step, that idea also has to be still on the board. The board has seven panels, so
  take care what you erase.
- X and Y are mistakes. Every step to one is long, and there's always one from the method that it
  grew from. Beside the right work, a mistake can move most of the class. A child who made one can't
  reach G until they've seen through it.
- A child who already understands G is never lost or left behind. They still follow what they can.
  At a new idea that they can't follow, they gain nothing, and their face is `n_n`.
- You can carry three saved notebooks. One that you move on from is gone for good. Only one has G.
  Any other idea can be presented again by another child, for those who missed it.
- A talk takes a minute, and gives everyone a second look at one child's work on the board, beside
  whatever is up now. Each child's work can be talked over once.
- In a talk, a partner who already understood the idea stands in for the work that a long step
  lacks, but is no help in a talk about X or Y.
- Partners start side by side. While you call a talk, you can turn the whole class front and back,
  or back again, and it stays as you left it. The seating chart joins each pair, with `[` and `]`
  along a row, or with `┌` and `└` from one row to the next.
- The lesson ends when no notebook that's left fits, and no talk with either kind of partner would
  bring anyone a new idea. When only a talk fits, the classroom says so. Reaching the aim doesn't
  end it.

| Key | What it does |
|-|-|
| `i` | Invites the child to the board. If there's no room, choose what to erase by number, and press `i` again |
| `s` | Saves the notebook for later |
| `m` | Moves on, or hands a saved notebook back |
| `t` | Calls a talk. Choose the work by number, and press `t` again to hold it, or Escape to go back |
| `c` | While you're calling a talk, changes partners between side by side and front and back |
| `↑` `↓` | Selects a saved notebook, or scrolls the notes |
| `p` | Shows the lesson plan and the rules |
| `e` | Ends the lesson early |
| `←` `→` | Turns to another colleague's notes |
| `r`, `n` | After the lesson, teaches it again or starts a new one |
| `q` | Quits at once, even during a lesson. Nothing is saved |

## What's proved
These rules hold for any problem, class and sequence of moves. `stet prove --list-claims` lists the
claims.

The proofs cover the lesson and its record of what happened. It's only tested that each key makes
the right move, and that the screens and the colleagues' sentences say what was recorded.

**The board, the minutes and the notebooks**
- The board's panels and the lesson's minutes are never exceeded, counting a minute for each talk.
- Work leaves the board only when an invitation erases it, and only if it was marked.
- There's always a way to make room for a notebook, and the work that the game marks does make room.
- Saving and moving on take no time, and no move loses or reorders the other notebooks.
- The lesson accepts every move that the rules allow, and one that's refused changes nothing.
- An invitation or a talk that goes ahead does just what was forecast.
- The lesson is over exactly when no notebook that's left fits in the minutes, and no talk that's
  allowed would bring anyone a new idea, with either kind of partner.

**Who follows**
- A child learns only from an idea that they already hold and that's one step away. For a long step,
  or a step to a mistake, that idea is still on the board, unless a partner stands in for it. Which
  idea a child starts with is only tested.
- Every child who can follow does, unless their own mistake keeps them from the aim. Nobody forgets.
- In each of the four lessons, a child who still believes their mistake sees through it when it's
  presented beside the method that it grew from.
- A mistake that's alone on the board teaches nobody. That the other mistake is no help beside it
  is only tested.

**Talks and partners**
- A talk is about work that's on the board and hasn't been talked over, and teaches only its idea.
  It changes neither the board nor the notebooks.
- A partner helps only in a talk, only with an idea that they understood before it began, and only
  if the child couldn't follow alone. They never help in a talk about a mistake.
- A child's partner is the one beside them, or the one in front or behind, as the class was paired
  when the talk was held.
- Changing partners takes no time, teaches nobody, and leaves the board, the notebooks and the
  selected work alone. No other move changes partners.
- A new lesson starts side by side. That it does so when it's taught again is only tested.

**The record that the notes are written from**
- Every gain is listed, and only once. Each names the step that caused it, the presentation of that
  work, and an idea that the child could step from at the time. It names a partner exactly when one
  was needed.
- A child is recorded as having known an idea exactly when they did.
- A child is recorded as left behind exactly when they didn't follow, didn't know the idea and
  weren't at the aim. The reason is true: a child who "needed D on the board" would have followed
  with D there.

**Crashes**
- Making a move, working out who follows and choosing what to mark never crash. That isn't proved of
  dealing a class, the keys, the screens, the notes or the adviser's search.

## What's only tested
- Random lessons agree with a plain model of the rules, on every child's response and on what the
  colleagues write about each child. That includes which idea is named when several would do.
- The keys, the screens and their fit in 80 by 24. Random keys play whole lessons, in which the
  faces, counts and marks on the screen are compared with what then happens, and the costs, steps,
  desks, pairs and board with the lesson as it stands. A script plays the built program on a
  terminal.
- The class's number is on every screen but the plan, and deals the same notebooks again.
- No text has its background's color, with 16 colors or with 256, on any screen of a random lesson.
- The class says "We know that one!" only when every child does.
- The hint to hold a talk and try other partners comes just when only a talk fits, and some talk
  then does help.
- The work that the game marks for erasing lets the most children follow. In a tie, it keeps the
  newest work if it can, then the next newest, and so on.
- The balance. In a sample of classes, a good order brings at least 14 children to the aim, and
  inviting them as they come brings fewer than 5 on average.
- The adviser's verdicts, at each edge. Doing all that the advice says brings as many to the aim as
  promised, and no fewer than a search without talks finds. If it has a talk, it says that partners
  stay side by side. It's the best order that a search found, and may not be the best.
- The arithmetic in the notebooks. Each equation is evaluated, each other line is worked out again
  from the problem's numbers, and no mistake ends with the right answer.

The stories, what the children say aloud and the spacing in their drawings were checked only by
reading them.
