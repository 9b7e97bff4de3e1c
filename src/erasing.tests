import ./catalog
import ./roster
import ./samples { sample_lesson }

// The board has A, which takes three panels, and then B and G, which take two each.
fn with_full_board() -> Lesson {
  var full = sample_lesson()
  for seat in 0..3 { full.invite(seat, []) }
  full
}

test "nothing is erased while there's room" {
  expect choices(sample_lesson(), 0) == [[]] and suggestion(sample_lesson(), 0).is_empty()
}

test "each choice erases just enough" {
  expect choices(with_full_board(), 3) == [[0], [1, 2]]
  expect choices(with_full_board(), 4) == [[0], [1], [2]]
}

test "the suggestion keeps the work that the class needs, and otherwise the newest" {
  expect suggestion(with_full_board(), 4) == [1]
  expect suggestion(with_full_board(), 7) == [0]
}

test "no way of making room lets more children follow than the suggestion" (class_number: u32) {
  chosen = catalog.problems[class_number % catalog.problems.size]
  var current = roster.deal(Frozen.of(chosen), class_number)
  for presenter in copy current.pile {
    suggested = suggestion(current, presenter)
    most = current.preview(presenter, suggested).followers().size
    for bits in 0..(1 << current.board.size) {
      var marked = List<Seat>()
      for position, work in current.board {
        if ((bits >> position) & 1) == 1 { marked.push(work) }
      }

      if current.has_room_for(presenter, marked) {
        expect current.preview(presenter, marked).followers().size <= most
      }
    }

    if not current.has_time_for(presenter) { break }
    current.invite(presenter, suggested)
  }
}
