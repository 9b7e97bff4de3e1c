// Terminals of other sizes. The tests of each screen and its keys are in play/.
import ./player { Game, at_menu, in_sample_class, wataru_waits_for_room }
import ./samples { sample_lesson }

test "a screen of any size can be drawn" (columns: u8, rows: u8) {
  var game = Game.new(in_sample_class().state, (Int(columns), Int(rows)))
  for keys in ["p", "pi", "\rey"] { game = game.after(keys) }
}

test "a small terminal gets a message, the lesson waits, and q still quits" {
  game = Game.new(in_sample_class().state, (79, 24)).after("i")
  expect game.shows("needs a terminal of 80 by 24") and game.lesson() == sample_lesson()
  expect game.after("q").has_quit()
}

test "the marks are kept while the terminal is too small" {
  game = at_menu(42).after("\r\r{wataru_waits_for_room}")
  small = game.resized((80, 23))
  expect small.one_line().trim() == "The classroom needs a terminal of 80 by 24. Press q to quit."
  expect small.after("i").screen == small.screen
  expect small.after("i").resized((80, 24)).screen == game.screen
}

test "on a larger terminal, the classroom is the same, at the top and in the middle" {
  usual = at_menu(42).after("\r\r")
  large = at_menu(42).resized((120, 40)).after("\r\r")
  rows = large.screen.lines()
  for position, row in usual.screen.lines() {
    expect rows[position] == (" ".repeat(20) + row).trim_end()
  }

  expect rows[24..].all(row => row.is_blank())
}
