// The lessons that the tests share, and a way to teach one by naming the children.
import ./catalog
import ./desks { Seat, class_size, seats }
import ./erasing
import ./lesson { Lesson }
import ./problem { Idea }
import ./problems/subtraction { persimmons }
import ./record { Notebook }
import ./roster

// By seat. The first three fill the board, and so do the next three.
const ideas: [Idea; class_size] = [:a, :b, :g, :d, :x, :e, :y, :f, :c, :a, :a, :b, :b, :c, :x, :x]

// Returns a lesson on 13 - 9 whose notebooks come up in the order of the seats.
pub fn sample_lesson() -> Lesson {
  notebooks = ideas.map(idea => {
    method = persimmons.method(idea)
    Notebook { idea, minutes: method.minutes, panels: method.panels }
  })

  Lesson.new(Frozen.of(persimmons), notebooks, seats)
}

pub fn class_42() -> Lesson { roster.deal(persimmons, 42) }

// Deals one of the problems to this class. It's for tests whose class number is generated.
pub fn any_lesson(class_number: u32) -> Lesson {
  roster.deal(catalog.problems[class_number % catalog.problems.size], class_number)
}

// Returns the sample lesson after Aoi has shown A, Goro D, and Emi G in place of A.
pub fn short_lesson() -> Lesson {
  taught_with(sample_lesson(), [:invite("Aoi"), :invite("Goro"), :invite_erasing("Emi", ["Aoi"])])
}

pub fn seat_of(name: Str) -> Seat {
  seats.first_where(seat => roster.name(seat) == name) else panic("nobody is called {name}")
}

pub type Move =
  // If there's no room, this erases the work that the game would mark.
  | invite(Text)
  | invite_erasing(Text, List<Text>)
  | talk(Text)
  | change_partners

// Returns the lesson after these moves. On the way to each notebook, the teacher saves those of the
// children who are invited later, and moves on from the others.
pub fn taught_with(dealt: Lesson, moves: [Move]) -> Lesson {
  var taught = dealt
  for move in moves {
    expect not taught.is_over()  // A player couldn't make this move otherwise.

    if invited_by(move) is some(seat) { go_through_pile(edit taught, seat, moves) }
    match move {
      :invite(name) => taught.invite(seat_of(name), erasing.suggestion(taught, seat_of(name)))
      :invite_erasing(name, erased) => taught.invite(seat_of(name), erased.map(seat_of))
      :talk(name) => taught.talk_over(seat_of(name))
      :change_partners => taught.change_partners()
    }
  }

  taught
}

pub fn taught_in_order(dealt: Lesson, presenters: [Str]) -> Lesson {
  taught_with(dealt, presenters.map(name => Move.invite(name)))
}

fn invited_by(move: Move) -> Seat? {
  if move is :invite(name) | :invite_erasing(name, _) { seat_of(name) } else { none }
}

fn go_through_pile(edit taught: Lesson, wanted: Seat, moves: [Move]) {
  while not taught.hand().has(wanted) {
    up = taught.pile[0]
    if moves.any(move => invited_by(move) == up) { taught.save() } else { taught.hand_back(up) }
  }
}
