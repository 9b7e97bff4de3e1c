import ./catalog
import ./roster
import ./samples { any_lesson, sample_lesson, seat_of }

// The board has A, which takes three panels, and then B and G, which take two each.
fn with_full_board() -> Lesson {
  var full = sample_lesson()
  for seat in 0..3 { full.invite(seat, []) }
  full
}

test "nothing is erased while there's room" {
  expect choices(sample_lesson(), 0) == [[]] and suggestion(sample_lesson(), 0).is_empty()
}

test "each choice erases just enough" {
  expect choices(with_full_board(), 3) == [[0], [1, 2]]
  expect choices(with_full_board(), 4) == [[0], [1], [2]]
}

test "the suggestion keeps the work that the class needs, and otherwise the newest" {
  expect suggestion(with_full_board(), 4) == [1]
  expect suggestion(with_full_board(), 7) == [0]
}

test "in a tie, the newest work is kept, and the oldest may be too" {
  var current = roster.deal(catalog.problems[0], 8226)
  for _ in 0..3 { current.invite(current.pile[0], []) }

  (nao, umi, wataru) = (seat_of("Nao"), seat_of("Umi"), seat_of("Wataru"))
  expect current.board == [nao, umi, wataru] and suggestion(current, current.pile[0]) == [umi]
  expect current.forecast(current.pile[0], [umi]).followers().size == 6
  expect current.has_room_for(current.pile[0], [nao, wataru])
  expect current.forecast(current.pile[0], [nao, wataru]).followers().size == 6
}

test "no way of making room lets more follow than the suggestion, or as many with newer work kept" (
  class_number: u32,
) {
  var current = any_lesson(class_number)
  for presenter in copy current.pile {
    suggested = suggestion(current, presenter)
    most = current.forecast(presenter, suggested).followers().size
    for bits in 0..(1 << current.board.size) {
      var marked = List<Seat>()
      for position, work in current.board {
        if ((bits >> position) & 1) == 1 { marked.push(work) }
      }

      if not current.has_room_for(presenter, marked) { continue }

      followers = current.forecast(presenter, marked).followers().size
      expect followers <= most

      newest_disputed = current.board.last_where(work => marked.has(work) != suggested.has(work))
      if followers == most and newest_disputed is some(work) { expect not suggested.has(work) }
    }

    if not current.has_time_for(presenter) { break }
    current.invite(presenter, suggested)
  }
}
