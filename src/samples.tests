// Classes that the tests share.
import ./catalog
import ./desks { Seat, class_size, seats }
import ./lesson { Lesson }
import ./problem { Idea }
import ./problems/subtraction { persimmons }
import ./record { Notebook }
import ./roster

// By seat. The first three fill the board, and so do the next three.
const ideas: [Idea; class_size] = [:a, :b, :g, :d, :x, :e, :y, :f, :c, :a, :a, :b, :b, :c, :x, :x]

// Returns a lesson on 13 - 9 whose notebooks come up in the order of the seats.
pub fn sample_lesson() -> Lesson {
  notebooks = ideas.map(idea => {
    method = persimmons.method(idea)
    Notebook { idea, minutes: method.minutes, panels: method.panels }
  })

  Lesson.new(Frozen.of(persimmons), notebooks, seats)
}

// Deals one of the problems to this class. It's for tests whose class number is generated.
pub fn any_lesson(class_number: u32) -> Lesson {
  roster.deal(catalog.problems[class_number % catalog.problems.size], class_number)
}

// Returns the sample lesson after Aoi has shown A, Goro D, and Emi G in place of A.
pub fn short_lesson() -> Lesson {
  var taught = sample_lesson()
  taught.invite(0, [])
  taught.hand_back(1)
  taught.save()
  taught.invite(3, [])
  taught.invite(2, [0])
  taught
}

pub fn seat_of(name: Str) -> Seat {
  seats.first_where(seat => roster.name(seat) == name) else panic("nobody is called {name}")
}

// Returns class 42 of 13 - 9 after these moves, each a verb and a name, such as "invite Taro", or
// else "change partners". The teacher moves on from any notebook that isn't named, and erases
// nothing.
pub fn class_42_after(moves: [Str]) -> Lesson {
  var taught = roster.deal(persimmons, 42)
  for move in moves {
    if move == "change partners" {
      taught.change_partners()
      continue
    }

    (verb, some(name)) = move.cut(' ') else panic("{move} names nobody")
    seat = seat_of(name)
    while verb != "talk" and not taught.hand().has(seat) { taught.hand_back(taught.pile[0]) }

    match verb {
      "invite" => taught.invite(seat, [])
      "save" => taught.save()
      "talk" => taught.talk_over(seat)
      else => panic("{verb} isn't a move")
    }
  }

  taught
}
