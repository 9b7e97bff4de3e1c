// A class that the tests share.
import ./lesson { Lesson, Notebook, Seat, class_size, seats }
import ./problem { Idea }
import ./problems/subtraction { persimmons }

// By seat. The first three fill the board, and so do the next three.
const ideas: [Idea; class_size] = [:a, :b, :g, :d, :x, :e, :y, :f, :c, :a, :a, :b, :b, :c, :x, :x]

// Returns a lesson on 13 - 9 whose notebooks come up in the order of the seats.
pub fn sample_lesson() -> Lesson {
  notebooks = ideas.map(idea => {
    method = persimmons.method(idea)
    Notebook { idea, minutes: method.minutes, panels: method.panels }
  })

  Lesson.new(Frozen.of(persimmons), notebooks, seats)
}

// Returns the sample lesson after Aoi has shown A, Goro D, and Emi G in place of A.
pub fn short_lesson() -> Lesson {
  var taught = sample_lesson()
  taught.invite(0, [])
  taught.hand_back(1)
  taught.save()
  taught.invite(3, [])
  taught.invite(2, [0])
  taught
}
