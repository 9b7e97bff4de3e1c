// Where the children sit, and who is whose partner.
must not panic

pub const class_size = 16
pub const desks_in_row = 4

// A seat stands for a child, and for that child's notebook and work.
pub type Seat = Int where 0 <= it < class_size

pub const seats: List<Seat> = List.filled_by(class_size, seat => Seat(seat))

// How the whole class is paired for talks.
pub type Pairing = side_by_side | front_and_back

pub fn partner_of(seat: Seat, pairing: Pairing) -> Seat {
  // Partners share the left or the right half of a row, or else the front or the back half of a
  // column.
  claim result != seat and match pairing {
    :side_by_side => row_of(result) == row_of(seat) and is_on_left(result) == is_on_left(seat)
    :front_and_back =>
      column_of(result) == column_of(seat) and is_in_front(result) == is_in_front(seat)
  }

  distance = if pairing is :side_by_side { 1 } else { desks_in_row }
  if seat / distance % 2 == 0 { seat + distance } else { seat - distance }
}

// The room as the claim above sees it: four rows of four desks, numbered along each row in turn.
// These don't use `desks_in_row`, so that a wrong value there breaks the proof.
spec fn row_of(seat: Seat) -> Int { seat / 4 }
spec fn column_of(seat: Seat) -> Int { seat % 4 }
spec fn is_in_front(seat: Seat) -> Bool { row_of(seat) < 2 }
spec fn is_on_left(seat: Seat) -> Bool { column_of(seat) < 2 }
