import ./child { Response }
import ./problem { aim }
import ./roster
import ./samples { class_42, sample_lesson, seat_of, taught_with }

test "a presentation takes its minutes and its panels, and teaches those who can follow" {
  var lesson = sample_lesson()
  lesson.invite(0, [])
  expect lesson.minutes_left() == 18 and lesson.board == [0] and lesson.hand() == [1]
  expect lesson.child(1).understood == [:b, :a]
  expect lesson.child(8).understood == [:c]
}

test "the order decides who gets there" {
  var upward = sample_lesson()
  upward.invite(0, [])
  upward.hand_back(1)
  upward.save()
  var downward = copy upward

  upward.invite(3, [])
  upward.invite(2, [0])
  expect upward.count_understanding(aim) == 8

  downward.invite(2, [])
  downward.invite(3, [0])
  expect downward.count_understanding(aim) == 1
}

test "a mistake helps many beside the drawing, and nobody once the drawing is erased" {
  var lesson = sample_lesson()
  lesson.invite(0, [])
  for seat in 1..=3 { lesson.hand_back(seat) }
  expect lesson.forecast(4, []).responses.count(response => response is :followed(_)) == 11

  responses = lesson.forecast(4, [0]).responses
  expect seats.filter(seat => responses[seat] is not :left_behind(_)) == [2]
  expect responses[2] == :at_aim  // Emi wrote G.
}

test "three notebooks can be saved, and handing one back makes room for another" {
  var lesson = sample_lesson()
  for _ in 0..3 { lesson.save() }
  expect lesson.save() fails :hands_full
  lesson.hand_back(1)
  lesson.save()
  expect lesson.hand() == [4, 0, 2, 3] and lesson.minutes_left() == 21
}

test "a notebook that has gone by or hasn't come up can't be used" {
  var lesson = sample_lesson()
  lesson.hand_back(0)
  expect lesson.invite(0, []) fails :not_in_hand
  expect lesson.invite(2, []) fails :not_in_hand
  expect lesson.hand_back(2) fails :not_in_hand
}

test "the board can be filled exactly, and an invitation that doesn't fit erases nothing" {
  var lesson = sample_lesson()
  for seat in 0..3 { lesson.invite(seat, []) }
  expect lesson.panels_used(lesson.board) == 7
  expect lesson.invite(3, [1]) fails :no_room
  expect lesson.board == [0, 1, 2]
  lesson.invite(3, [0])
  expect lesson.board == [1, 2, 3]
}

test "the last minute can be used, and then the lesson is over" {
  var lesson = sample_lesson()
  for seat in 0..7 {
    if seat == 2 { lesson.save() } else { lesson.invite(seat, copy lesson.board) }
  }

  expect lesson.invite(2, copy lesson.board) fails :no_time
  expect not lesson.is_over()
  lesson.invite(7, copy lesson.board)
  expect lesson.minutes_left() == 0 and lesson.is_over()
}

test "the lesson is over when the notebooks run out, but not while one is saved" {
  var lesson = sample_lesson()
  lesson.save()
  for seat in 1..class_size { lesson.hand_back(seat) }
  expect lesson.save() fails :not_in_hand
  expect not lesson.is_over()
  lesson.hand_back(0)
  expect lesson.is_over()
}

// Returns the names of the children who took the latest step in this way.
fn who(taught: Lesson, response: Response) -> Text {
  activity = taught.activities[taught.activities.size - 1]
  seats
    .filter(seat => activity.responses[seat] == response)
    .map(seat => roster.name(seat))
    .join(" ")
}

test "a talk takes a minute, and partners stand in for work that isn't on the board" {
  taught = taught_with(class_42(), [:invite("Taro"), :talk("Taro")])
  expect who(taught, :helped(:c)) == "Itsuki Umi" and taught.activities[1].followers().size == 2
  expect who(taught, :left_behind(:nothing_close)) == "Goro Jun Nao"
  expect who(taught, :at_aim) == "Mei"
  expect taught.minutes_left() == 17
  expect taught.hand() == [seat_of("Wataru")] and taught.board == [seat_of("Taro")]
}

test "a talk is a second look, beside work that went up later" {
  taught = taught_with(class_42(), [:invite("Mei"), :invite("Yui"), :talk("Mei")])
  expect taught.activities[0].followers().is_empty()
  expect who(taught, :followed(:d)) == "Riku Sora Taro Yui" and who(taught, :helped(:e)) == "Nao"
  expect who(taught, :left_behind(:own_mistake)) == "Aoi Ken"
  expect who(taught, :left_behind(:not_on_board(:f))) == "Goro"
  expect who(taught, :left_behind(:not_on_board(:e))) == "Jun"
  expect taught.count_understanding(aim) == 6 and taught.minutes_left() == 12
}

test "a talk rescues a mistake that went up too early" {
  taught = taught_with(class_42(), [:invite("Aoi"), :invite("Taro"), :talk("Aoi")])
  expect taught.activities[0].followers().is_empty()
  expect who(taught, :followed(:a)) == "Aoi Daiki Emi Hana Ken Riku Sora Taro Wataru Yui"
  expect who(taught, :left_behind(:not_on_board(:e))) == "Jun Nao"
}

test "a partner who has seen through a mistake is no help with it" {
  taught = taught_with(class_42(), [:invite("Nao"), :invite("Aoi"), :talk("Aoi")])
  expect taught.activities[2].followers().is_empty() and taught.minutes_left() == 14
  expect who(taught, :left_behind(:not_on_board(:a))) == "Aoi Ken Riku Sora Taro"
  expect who(taught, :left_behind(:not_on_board(:d))) == "Yui"
  expect taught.child(seat_of(each("Daiki", "Jun", "Wataru"))).understands(:x)
}

test "a partner who's at the aim can't get a child past their own mistake" {
  taught = taught_with(class_42(), [:invite("Nao"), :invite("Mei"), :talk("Mei")])
  expect taught.activities[2].followers().is_empty()
  expect taught.activities[2].responses[seat_of("Emi")] == :left_behind(:own_mistake)
  expect taught.child(seat_of("Goro")).understands(aim)
}

test "a partner doesn't pass on what they only learn in the same talk" {
  taught = taught_with(class_42(), [:invite("Itsuki"), :invite("Goro"), :talk("Itsuki")])
  expect who(taught, :followed(:f)) == "Jun Nao" and who(taught, :helped(:a)) == "Aoi Taro"
  expect who(taught, :left_behind(:not_on_board(:a))) == "Ken Riku Sora"
  expect who(taught, :left_behind(:nothing_close)) == "Yui"
}

test "each child's work can be talked over once, while it's on the board" {
  var lesson = sample_lesson()
  expect lesson.talk_over(0) fails :not_on_board
  lesson.invite(0, [])
  lesson.talk_over(0)
  expect lesson.talk_over(0) fails :talked_over
  expect lesson.minutes_left() == 17

  lesson.invite(1, [])
  for seat in 2..9 { lesson.hand_back(seat) }
  lesson.invite(9, [1])
  expect lesson.talk_over(1) fails :not_on_board
  expect lesson.talk_over(9) succeeds  // Nao wrote A too.
}

test "a talk can take the last minute, and no more" {
  var lesson = sample_lesson()
  for seat in 0..7 {
    if seat == 2 { lesson.save() } else { lesson.invite(seat, copy lesson.board) }
    if seat is 0 | 1 { lesson.talk_over(seat) }
  }

  lesson.talk_over(6)
  expect lesson.minutes_left() == 0

  var full = sample_lesson()
  for seat in 0..8 {
    if seat == 2 { full.save() } else { full.invite(seat, copy full.board) }
  }

  expect full.talk_over(7) fails :no_time
}

test "after a change of partners, a talk brings other children along" {
  taught = taught_with(class_42(), [:invite("Itsuki"), :change_partners, :talk("Itsuki")])
  expect who(taught, :helped(:a)) == "Aoi Ken Riku" and taught.activities[1].followers().size == 3
  expect who(taught, :left_behind(:not_on_board(:a))) == "Sora Taro"
  expect taught.minutes_left() == 17 and taught.pairing is :front_and_back
}

test "changing partners doesn't allow a second talk about the same work" {
  var taught = taught_with(class_42(), [:invite("Taro"), :talk("Taro"), :change_partners])
  expect taught.talk_over(seat_of("Taro")) fails :talked_over
}

test "a partner who sits behind is no help with a mistake either" {
  taught = taught_with(class_42(), [:invite("Nao"), :invite("Aoi"), :change_partners, :talk("Aoi")])
  expect taught.activities[2].followers().is_empty()
  expect taught.activities[2].responses[seat_of("Aoi")] == :left_behind(:not_on_board(:a))
  expect taught.child(seat_of("Hana")).understands(:x)
}

test "a partner can help with a long step from a mistake that has been erased" {
  taught = taught_with(class_42(), [
    :invite("Taro"),
    :invite("Aoi"),
    :invite_erasing("Jun", ["Aoi"]),
    :talk("Jun"),
  ])

  expect taught.board == [seat_of("Taro"), seat_of("Jun")]
  expect who(taught, :helped(:x)) == "Aoi Ken Yui" and who(taught, :helped(:g)) == "Mei"
  expect who(taught, :left_behind(:not_on_board(:x))) == "Riku Sora Taro"
  expect ["Aoi", "Ken", "Yui", "Mei"].map(name => partner_of(seat_of(name), taught.pairing))
    == ["Daiki", "Jun", "Wataru", "Nao"].map(name => seat_of(name))
}
