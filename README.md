# Who Goes to the Board

This is a terminal game about the order in which children share their ideas. You are a teacher, and
your sixteen children have solved one arithmetic problem in nine different ways, two of them wrong.
You choose who goes to the board, and when, so that each idea is a step toward the next. Afterward,
your colleagues' notes say who followed and who was left behind.

    stet build
    tmp/main               # a class chosen at random
    tmp/main --class 42    # the same notebooks, in the same order, every time

It needs a terminal of at least 80 by 24, with or without colors. There are four lessons, from
13 - 9 to 1/2 + 1/3. Every screen but the lesson plan shows the class's number, so you can teach a
good class again or pass it on.

## The letters and the faces
Each way of solving the problem is an idea, and has a letter. A to G are methods that work, and X
and Y are mistakes. G is the lesson's aim, and your goal is to bring as many children to it as you
can before the minutes run out.

In the seating chart, the letters after a name are the ideas that the child understands. To
understand a mistake is to see through it, while `!X` means that the child made mistake X and still
believes it. The face before a name shows how the child would take the work that you've selected, or
how they took the work that was just shown.

| Face | What it means |
|-|-|
| `^o^` | The child follows, and gains the idea. |
| `?_?` | The child is lost. |
| `-_-` | The child knew the idea already. |
| `n_n` | The child can't follow, but isn't left behind, since they understand G already. |

## Your first moves
Run `tmp/main --class 42`. Press Enter to choose 13 - 9 and see the lesson plan, and Enter again to
go to the class. The notebooks come up one by one.

The first is Aoi's mistake, X, and the screen says "0 would follow." Press `s` to save it for later,
and `m` to move on from the next one. Now Taro's notebook is up:

```text
Class 42  Grade 1: 13 - 9            21 of 21 minutes left ●●●●●●●●●●●●●●●●●●○○○
╔═ We picked 13 persimmons and ate 9. How many are left? ══════════════════════╗
║                                                                              ║
║                                                                              ║
║     ·          ·          ·          ·          ·          ·          ·      ║
║                                                                              ║
║                                                                              ║
╚═ 1 of 16 at the aim, G ═════════════════════════════════ 7 of 7 panels free ═╝
^o^ would follow  ?_? lost  -_- knew it  n_n at the aim already  !X believes X
[-_- Aoi  A!X      ^o^ Daiki  B        ][^o^ Emi    B!Y      ?_? Goro F        ]
[^o^ Hana B        ?_? Itsuki C        ][?_? Jun    E        -_- Ken  A!X      ]
[n_n Mei  G        ?_? Nao    E        ][-_- Riku   A        -_- Sora A        ]
[-_- Taro A        ?_? Umi    C        ][^o^ Wataru B!Y      ^o^ Yui  D        ]
╭ Notebooks ↑↓ ───────────╮╭ Taro's notebook ──────────────────────────────────╮
│ ▸ Now   Taro   A 3 min  ││ A Draw and cross out              3 min, 4 panels │
│   Saved Aoi    X 3 min  ││   x x x x x x x x x o o o o                       │
│   Saved -               ││                     1 2 3 4                       │
│   Saved -               ││   4 are left                                      │
│                         ││ A short step from B D                             │
│ 13 still to come        ││ A long step from C X Y if it's on the board       │
│ AABBCCDEFGXYY           ││ 5 would follow.                                   │
╰─────────────────────────╯╰───────────────────────────────────────────────────╯

i invite  s save  m move on  t talk  p plan and rules  e end lesson  q quit
```

From the top, you see the clock, the empty board, the seating chart and your notebooks. Taro's A
would take 3 minutes, which the clock shows as `○`, and 4 of the board's 7 panels. It's a short step
from B or D, so the five children who understand one of those would follow.

Press `i` to invite him. His drawing goes on the board, the screen says "5 followed.", and those
five now have an A after their names.

Press Enter to carry on, `t` to call a talk about his work, and `t` again to hold it. Itsuki and Umi
were lost, but now their partners bring them along, and the screen says "2 followed."

Press Enter, `↓` to select Aoi's saved notebook, and `i` to invite her. Beside Taro's drawing, the
same mistake now teaches most of the class:

```text
╭ Aoi at the board ────────────────────────────────────────────────────────────╮
│ Aoi: "You can't take 9 from 3, so I did it the other way round. I got 16."   │
│ Aoi, slowly: "We ate some and got more? We have to open the ten!"            │
│                                                                              │
│                                                                              │
│ 12 followed.                                                                 │
│ 2 needed E on the board beside it.                                           │
│ 1 understood nothing close to it.                                            │
╰──────────────────────────────────────────────────────────────────────────────╯
```

## How to play
- A child follows an idea that's one step from one that they understand. The lesson plan lists the
  steps. For a long step, the child's idea also has to be still on the board.
- Every step to a mistake is long. A child who made a mistake can't reach G until they've seen
  through it.
- You can carry three saved notebooks, and one that you move on from is gone for good. Only one
  notebook has G. Any other idea can be presented again by another child who wrote it.
- When there's no room on the board, the game marks the work whose erasing lets the most children
  follow this presentation. In a tie, it keeps the newest work if it can, then the next newest, and
  so on. It doesn't look ahead, so you may want to change the marks.
- A talk between partners takes a minute, and gives everyone a second look at one child's work,
  beside whatever is on the board now. Each child's work can be talked over once. A partner who
  already understood the idea stands in for the work that a long step lacks, but is no help in a
  talk about X or Y.
- Partners start every lesson side by side, even one that you teach again. While you call a talk,
  you can turn the whole class front and back, and it stays as you left it. The seating chart joins
  each pair with `[` and `]`, or with `┌` and `└`.
- Reaching the aim doesn't end the lesson. It ends when no notebook that's left fits in the minutes,
  and no talk with either kind of partner would bring anyone a new idea.

| Key | What it does |
|-|-|
| Enter | Chooses a lesson, leaves the plan, or erases what's marked and invites. After a presentation or a talk, it carries on, as Space does |
| `↑` `↓` | Selects a lesson or a notebook, or scrolls the notes |
| `i` | Invites the child to the board. If there's no room, mark what to erase by number, and press `i` again |
| `s` | Saves the notebook for later |
| `m` | Moves on, or hands a saved notebook back |
| `t` | Calls a talk. Choose the work by number, and press `t` again to hold it |
| `c` | Changes partners, while you're calling a talk |
| `p` | Shows the lesson plan and the rules |
| `e` | Ends the lesson early, if you then press `y` |
| Escape | Goes back to your notebooks from the plan, or from an erasure, a talk or an ending that you haven't confirmed |
| `←` `→` | Turns to another colleague's notes |
| `r` | Teaches the same lesson again, from the notes |
| `n` | Goes on to the next class, from the notes or the menu |
| `q` | Quits at once, even during a lesson. Nothing is saved |

## What's proved
The compiler proves these rules of a lesson, for any class and any sequence of moves.
`stet prove --list-claims` gives their exact wording.

- The board's panels and the lesson's minutes are never exceeded. Work leaves the board only if it
  was marked for an invitation, and the work that the game marks always makes room.
- Every move that the rules allow is accepted, and one that's refused changes nothing. An invitation
  or a talk does just what was forecast. No other move takes time or teaches anyone, and no move
  loses or reorders the other notebooks.
- A child learns only by one step from an idea that they hold. For a long step, that idea is on the
  board, unless a partner stands in for it. Every child who can follow does, unless their own
  mistake keeps them from the aim, and nobody forgets.
- A mistake that's alone on the board teaches nobody. In each of the four lessons, a child who made
  a mistake sees through it when it's presented beside the method that it grew from.
- A talk is about work that's on the board and hasn't been talked over. A partner helps only as the
  rules above say, and only a child who couldn't follow alone. The class stays paired as you left
  it.
- A lesson counts as over exactly when no notebook fits and no talk would help.
- The record behind the notes lists every gain once, with the step and the presentation that caused
  it, and the partner if one was needed. It's right about who knew an idea, who was left behind and
  why.
- Making a move, working out who follows and choosing what to mark never crash. That isn't proved of
  dealing a class, the keys, the screens, the notes or the search for a better order.

## What's only tested
The proofs stop at the lesson and its record, so all that you press and read is only tested.

- Random lessons are compared with a separate model of the rules. That checks which idea each child
  starts with, which one is named when several would do, and what the colleagues write.
- Chosen and random keys play whole lessons. They check that each key makes the right move, and that
  the screens say what's true, fit in 80 by 24 and have no text in its background's color. The moves
  above are one of these tests.
- Tests check that the marked work lets the most children follow, and that one mistake is no help
  beside the other.
- The closing comments may suggest another order. Tests follow that advice, and check that it brings
  as many to the aim as it promises. It's the best order that a search found, and there may be a
  better one.
- In a sample of classes, a good order brings at least 14 children to the aim, while inviting them
  as they come brings fewer than 5 on average.
- Tests work out the arithmetic in the notebooks again, and check that no mistake gets the right
  answer.

The stories, what the children say aloud and the spacing in their drawings were checked only by
reading them.
