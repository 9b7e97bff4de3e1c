// What a presentation does to the board, the clock and the class.
import ../desks { seats }
import ../player { Game, at_menu, escape, in_class, in_sample_class, right }
import ../roster

test "i puts the work on the board, and uses its minutes" {
  game = in_sample_class().after("i")
  expect game.shows("║ A Draw and cross out") and game.shows("(Aoi)")
  expect game.shows("18 of 21 minutes left") and game.shows("4 of 7 panels free")
}

fn clock(game: Game) -> Text {
  game.rows()[0].cut_text("minutes left ").1 else panic("the top row has no clock")
}

test "the clock has a mark for each minute that's left, about to be used or gone" {
  game = at_menu(42).after("\r\rmm")
  expect clock(game) == "●".repeat(18) + "○○○"
  expect clock(game.after("i")) == "●".repeat(18) + "···"
  expect clock(game.after("i\rt")) == "●".repeat(17) + "○···"
}

test "the class reacts to a presentation, and the next notebook waits for Enter" {
  game = in_sample_class().after("i")
  expect game.shows("Aoi: \"I drew all 13") and game.shows("Daiki: \"I can see the four")
  expect game.shows("5 followed.") and game.shows("2 needed C on the board beside it.")
  expect in_sample_class().after("iism").lesson() == in_sample_class().after("i").lesson()
  expect in_sample_class().after("i\r").shows("Daiki's notebook")
}

test "the nearest child who followed speaks up, and Space carries on as Enter does" {
  game = at_menu(42).after("\r{escape}smi")
  expect game.shows("Taro at the board")
  expect game.shows("Wataru: \"I can see the four that nobody ate!\"")
  expect game.after(" ").shows("Wataru's notebook")
  expect game.after(" ").screen == game.after("\r").screen
}

test "Mei, who wrote the aim, isn't lost or left behind when Taro shows his drawing" {
  game = in_class(42).after(each("mm", "mmi"))
  expect game.shows("n_n Mei  G ") and not game.shows("?_? Mei")

  rows = in_class(42).after("mmi\rey{right}").rows()
  expect rows.filter(row => row.starts_with("- ")) == [
    "- Goro, Jun and Nao understood nothing close to it.",
    "- Itsuki and Umi needed C on the board beside it.",
  ]
}

test "the classroom's counts leave out a child who's at the aim already" {
  game = in_class(42).after("mmi")
  expect game.shows("│ 5 followed.") and game.shows("│ 3 understood nothing close to it.")
  expect game.shows("│ 2 needed C on the board beside it.")
  expect seats.count(seat => game.shows("-_- {roster.name(seat)}")) == 5
}
