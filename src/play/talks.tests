// Calling a talk, and holding it.
import ../player { at_menu, down, escape, fill_board, in_class, in_sample_class, taro_presents }

test "t forecasts a talk, with who would need their partner, and a second t holds it" {
  forecast = in_class(42).after("{taro_presents}t")
  expect forecast.shows("▸ 1  A Draw and cross out (Taro)") and forecast.shows("18 of 21")
  expect forecast.shows("│ 2 would follow.") and forecast.shows("^o^ Itsuki C ")
  expect forecast.shows("│ Itsuki and Umi would need a partner.")

  outcome = in_class(42).after("{taro_presents}tt")
  expect outcome.shows("Partners talk over Taro's A") and outcome.shows("^o^ Itsuki AC")
  expect outcome.shows("│ 2 followed.") and outcome.shows("Itsuki and Umi needed a partner.")
  expect outcome.shows("│ 3 understood nothing close to it.") and outcome.shows("n_n Mei")

  afterward = in_class(42).after("{taro_presents}tt\r")
  expect afterward.shows("17 of 21 minutes left") and afterward.shows("Wataru's notebook")
}

test "the newest work is selected for a talk, a number selects another, and Escape costs nothing" {
  full = in_sample_class().after(fill_board)
  expect full.after("tt").lesson().activities[3].author == 2
  expect full.after("t14t").lesson().activities[3].author == 0
  expect full.after("s{down}t1{escape}").screen == full.after("s{down}").screen
}

test "a talk is refused with a reason if the board is empty, or the work was talked over" {
  empty = in_class(42).after("t")
  expect empty.shows("There's no work on the board") and empty.shows("21 of 21 minutes left")

  again = in_class(42).after("{taro_presents}tt\rtt")
  expect again.shows("That work has been talked over already.")
  expect again.shows("17 of 21 minutes left") and not again.shows("^o^ Itsuki")
}

test "work that's been talked over gets no forecast, on the desks or on the clock" {
  game = at_menu(42).after("\r\r{taro_presents}tt\rt")
  expect game.shows("▸ 1  A Draw and cross out (Taro), talked over already")
  expect not game.seating_chart().join("").contains(each("^o^", "?_?", "-_-", "n_n"))
  expect game.rows()[0].ends_with("left {"●".repeat(17)}····")
}
