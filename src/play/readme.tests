// The example in README.md runs just as it's shown.
import ../player { at_menu, down }

const readme: [u8] = embed "../../README.md"

test "the first moves in README.md bring up the screens that it shows" {
  first = at_menu(42).after("\r\r")
  expect first.shows("Aoi's notebook") and first.shows("│ 0 would follow.")

  taro_is_up = first.after("sm")
  expect readme.contains(taro_is_up.screen)

  taro_presented = taro_is_up.after("i")
  expect taro_presented.shows("│ 5 followed.")

  talked = taro_presented.after("\rtt")
  expect talked.shows("│ 2 followed.") and talked.shows("Itsuki and Umi needed a partner.")

  lower_panel = talked.after("\r{down}i").screen.lines()[13..22]
  expect readme.contains(lower_panel.join("\n"))
}
