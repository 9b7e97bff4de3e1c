// The lesson plan.
import random
import ../app { App }
import ../catalog
import ../player { Game, at_menu, down, in_class, in_sample_class }

test "p shows the plan as things stand, and goes back to the same notebook" {
  rows = in_sample_class().after("i\rp").rows()
  expect rows.has("│ A Draw and cross out 11 2 B D C X Y │")
  expect rows.has("│ X Flip the ones 0 3 A D E G │")
  expect in_sample_class().after("s{down}pp").screen == in_sample_class().after("s{down}").screen
}

test "the plan explains talks and partners, and has room for its last rule and its keys" {
  expect in_class(1, each(0..4)).after("p").rows()[20..24] == [
    "A talk (t, 1 minute) is a second look at work on the board, once for each.",
    "A partner who already knew it stands in for missing work, but not with X or Y.",
    "As you call a talk, c changes partners: side by side, or front and back.",
    "enter go to the class q quit",
  ]
}

test "the plan counts the first notebook, before the player has seen it" {
  game = at_menu(11).after("\r")
  expect game.lesson().idea_of(game.lesson().pile[0]) == :g
  expect game.rows().has("│ G Take from the ten 1 1 X D E F │")
}

test "the plan counts every notebook that can still be presented" (seed: u32) {
  var rng = random.new(seed)
  var game = in_class(seed, rng.below(catalog.problems.size))
  for _ in 0..rng.below(12) { game = game.after(["s", "m", "i\r\r"][rng.below(3)]) }

  rows = Game.new(App { ..game.state, stage: :reading_plan }).rows()
  current = game.lesson()
  for method in current.problem.methods {
    understand = current.count_understanding(method.idea)
    unused = (current.pile + current.saved).count(seat => current.idea_of(seat) == method.idea)
    start = "│ {method.idea.letter()} {method.title} {understand} {unused} "
    expect rows.any(row => row.starts_with(start))
  }
}
