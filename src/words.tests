import ./catalog
import ./child { Response }
import ./desks { class_size }
import ./rehearsal
import ./samples { sample_lesson }

expect series([]) == "" and series(["A"]) == "A" and series(["A", "B"]) == "A and B"
expect names([0, 1, 2]) == "Aoi, Daiki and Emi"

test "the children who were left behind are grouped by the reason" {
  groups = left_behind(sample_lesson().forecast(2, []))
  expect groups[0].0 == :nothing_close and groups[0].1.size == 12
  expect groups[1..]
    == [(:not_on_board(:d), [3]), (:not_on_board(:e), [5]), (:not_on_board(:f), [7])]
}

test "a child who made the mistake is the one to speak up, if anyone follows" {
  var current = sample_lesson()
  current.invite(0, [])
  expect reaction(current, current.forecast(4, []))
    .starts_with("Hana, slowly: \"We ate some and got more?")
  expect reaction(current, current.forecast(4, [0])).starts_with("The room goes quiet.")
}

test "the class says so when everyone knew it already" {
  activity = Activity {
    kind: :presentation,
    author: 0,
    beside: [],
    pairing: :side_by_side,
    responses: seats.map(_ => :already_knew),
  }

  expect reaction(sample_lesson(), activity) == "\"We know that one!\""
}

// After a good lesson hardly anyone can be left behind, though many ideas are still new to them.
test "the class never says that it knows an idea that some of them don't" {
  dealt = roster.deal(catalog.problems[each(0..catalog.problems.size)], each(1..4))
  taught = rehearsal.best_lesson(dealt)
  for presenter in seats {
    heard = reaction(taught, taught.forecast(presenter, taught.board))
    expect heard.contains("We know that one!")
      == (taught.count_understanding(taught.idea_of(presenter)) == class_size)
  }
}

test "the room goes quiet at an idea that's new only to a child who's at the aim" {
  responses = seats.map(seat => if seat == 2 { Response.at_aim } else { :already_knew })
  activity = Activity {
    kind: :presentation,
    author: 0,
    beside: [],
    pairing: :side_by_side,
    responses,
  }

  expect reaction(sample_lesson(), activity).starts_with("The room goes quiet.")
}
