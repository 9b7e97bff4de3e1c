// Choosing what to erase from a full board.
import ../player { at_menu, escape, fill_board, in_sample_class, wataru_waits_for_room }

test "a full board asks what to erase, and erases nothing until the player agrees" {
  full = in_sample_class().after(fill_board)
  expect full.shows("11 would follow, if you erase A.")
  expect full.after("i").shows("(Aoi) to erase")
  expect full.after("i2{escape}").lesson() == full.lesson()
  expect full.after("ii").lesson().board == [1, 2, 3]
}

test "the numbers choose other work to erase, which has to make enough room" {
  full = in_sample_class().after(fill_board)
  expect full.after("i123i").lesson().board == [0, 3]
  expect full.after("i12i").shows("There still isn't room.")
  expect full.after("i12i").lesson() == full.lesson()
}

test "the forecast on the erasing screen follows the marks" {
  // Hana's mistake needs the drawing, which is the first work on the board.
  game = in_sample_class().after("{fill_board}mi")
  expect game.shows("│ 12 would follow.")
  expect game.after("2").shows("│ No room yet.")

  without_drawing = game.after("12")
  expect without_drawing.shows("│ 1 would follow.") and without_drawing.shows("?_? Hana")
  expect without_drawing.after("i").shows("│ 1 followed.")
}

test "Enter erases and invites as i does, even if nobody would follow" {
  marked = at_menu(42).after("\r\r{wataru_waits_for_room}")
  expect marked.shows("(Taro) to erase") and marked.shows("2  keep   X")
  expect marked.shows("│ 0 would follow.")

  game = marked.after("\r")
  expect game.screen == marked.after("i").screen
  expect game.rows()[2].starts_with("║ X Flip the ones │ Y Count the 13 too │")
  expect game.rows()[6].starts_with("║ (Aoi) │ (Wataru) │")
  expect game.shows(" 3 of 7 panels free") and game.shows("14 of 21 minutes left")
  expect game.shows("The room goes quiet.")
  expect game.rows()[17..21] == [
    "│ 0 followed. │",
    "│ 10 needed A on the board beside it. │",
    "│ 2 needed C on the board beside it. │",
    "│ 2 needed E on the board beside it. │",
  ]
}
