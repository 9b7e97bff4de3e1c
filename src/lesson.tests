import ./samples { sample_lesson }

test "a presentation takes its minutes and its panels, and teaches those who can follow" {
  var lesson = sample_lesson()
  lesson.invite(0, [])
  expect lesson.minutes_left() == 18 and lesson.board == [0] and lesson.hand() == [1]
  expect lesson.child(1).understood == [:b, :a]
  expect lesson.child(8).understood == [:c]
}

test "the order decides who gets there" {
  var upward = sample_lesson()
  upward.invite(0, [])
  upward.hand_back(1)
  upward.save()
  var downward = copy upward

  upward.invite(3, [])
  upward.invite(2, [0])
  expect upward.count_understanding(aim) == 8

  downward.invite(2, [])
  downward.invite(3, [0])
  expect downward.count_understanding(aim) == 1
}

test "a mistake helps many beside the drawing, and nobody once the drawing is erased" {
  var lesson = sample_lesson()
  lesson.invite(0, [])
  for seat in 1..=3 { lesson.hand_back(seat) }
  expect lesson.preview(4, []).responses.count(response => response is :followed(_)) == 11

  responses = lesson.preview(4, [0]).responses
  expect seats.filter(seat => responses[seat] is not :left_behind(_)) == [2]
  expect responses[2] == :at_aim  // Emi wrote G.
}

test "three notebooks can be saved, and handing one back makes room for another" {
  var lesson = sample_lesson()
  for _ in 0..3 { lesson.save() }
  expect lesson.save() fails :hands_full
  lesson.hand_back(1)
  lesson.save()
  expect lesson.hand() == [4, 0, 2, 3] and lesson.minutes_left() == 21
}

test "a notebook that has gone by or hasn't come up can't be used" {
  var lesson = sample_lesson()
  lesson.hand_back(0)
  expect lesson.invite(0, []) fails :not_in_hand
  expect lesson.invite(2, []) fails :not_in_hand
  expect lesson.hand_back(2) fails :not_in_hand
}

test "the board can be filled exactly, and an invitation that doesn't fit erases nothing" {
  var lesson = sample_lesson()
  for seat in 0..3 { lesson.invite(seat, []) }
  expect lesson.panels_used(lesson.board) == 7
  expect lesson.invite(3, [1]) fails :no_room
  expect lesson.board == [0, 1, 2]
  lesson.invite(3, [0])
  expect lesson.board == [1, 2, 3]
}

test "the last minute can be used, and then the lesson is over" {
  var lesson = sample_lesson()
  for seat in 0..7 {
    if seat == 2 { lesson.save() } else { lesson.invite(seat, copy lesson.board) }
  }

  expect lesson.invite(2, copy lesson.board) fails :no_time
  expect not lesson.is_over()
  lesson.invite(7, copy lesson.board)
  expect lesson.minutes_left() == 0 and lesson.is_over()
}

test "the lesson is over when the notebooks run out, but not while one is saved" {
  var lesson = sample_lesson()
  lesson.save()
  for seat in 1..class_size { lesson.hand_back(seat) }
  expect lesson.save() fails :not_in_hand
  expect not lesson.is_over()
  lesson.hand_back(0)
  expect lesson.is_over()
}
