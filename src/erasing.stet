// The ways to make room on the board for a notebook.
import ./lesson { Lesson, Seat }

// Returns each choice of work to erase that makes room and erases nothing needlessly. Those that
// keep newer work come first. If there's room already, the only choice is to erase nothing.
pub fn choices(current: Lesson, presenter: Seat) -> List<List<Seat>> {
  claim every choice in result { current.has_room_for(presenter, choice) }
  claim if current.has_room_for(presenter, []) {
    every choice in result { choice.is_empty() }
  }

  var subsets: List<List<Seat>> = [[]]
  for seat in current.board {
    invariant subsets.size > 0 and subsets[0].is_empty()

    subsets += subsets.map(subset => subset + [seat])
  }

  enough = subsets.filter(subset => current.has_room_for(presenter, subset))
  prove current.has_room_for(presenter, subsets[0]) == current.has_room_for(presenter, [])
  prove if current.has_room_for(presenter, []) { enough.has(subsets[0]) }
  enough.filter(subset => {
    not enough.any(other => other.size < subset.size and other.all(seat => subset.has(seat)))
  })
}

// Returns the choice that lets the most children follow this presentation. It doesn't look further
// ahead, which is the player's job.
pub fn suggestion(current: Lesson, presenter: Seat) -> List<Seat> {
  claim current.has_room_for(presenter, result)
  claim if current.has_room_for(presenter, []) { result.is_empty() }

  choices(current, presenter).min_by(choice => -current.preview(presenter, choice).followers().size)
    else panic("every notebook fits on an empty board")
}
