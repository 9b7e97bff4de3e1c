// The ways to make room on the board for a notebook.
must not panic

import ./desks { Seat }
import ./lesson { Lesson }

// Returns each choice of work to erase that makes room and erases nothing needlessly. Those that
// keep newer work come first. If there's room already, the only choice is to erase nothing.
pub fn choices(current: Lesson, presenter: Seat) -> List<List<Seat>> {
  claim not result.is_empty()
  claim every choice in result { current.has_room_for(presenter, choice) }
  claim if current.has_room_for(presenter, []) {
    every choice in result { choice.is_empty() }
  }

  var subsets: List<List<Seat>> = [[]]
  for position, seat in current.board {
    invariant subsets.size > 0 and subsets[0].is_empty()
    invariant subsets[subsets.size - 1] == current.board[..position]

    subsets += subsets.map(subset => subset + [seat])
  }

  enough = subsets.filter(subset => current.has_room_for(presenter, subset))
  prove current.has_room_for(presenter, subsets[0]) == current.has_room_for(presenter, [])
  prove if current.has_room_for(presenter, []) { enough.has(subsets[0]) }
  needed = enough.filter(subset => {
    not enough.any(other => other.size < subset.size and other.all(seat => subset.has(seat)))
  })

  // Erasing everything makes room, and the smallest choice that does erases nothing needlessly.
  spec everything = subsets[subsets.size - 1]
  prove current.board.filter(seat => not everything.has(seat)).is_empty()
  prove current.has_room_for(presenter, everything)
  prove enough.min_by(subset => subset.size) is some(smallest) and needed.has(smallest)
  needed
}

// Returns the choice that lets the most children follow this presentation. In a tie, it keeps the
// newest work if it can, then the next newest, and so on. It doesn't look further ahead, which is
// the player's job.
pub fn suggestion(current: Lesson, presenter: Seat) -> List<Seat> {
  claim current.has_room_for(presenter, result)
  claim if current.has_room_for(presenter, []) { result.is_empty() }

  choices(current, presenter)
      .min_by(choice => -current.forecast(presenter, choice).followers().size)
    else panic("every notebook fits on an empty board")
}
