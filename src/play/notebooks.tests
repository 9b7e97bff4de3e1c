// Choosing among the notebooks in hand.
import ../player { at_menu, down, escape, in_sample_class, up }

test "the first notebook is up, with who would follow it" {
  game = in_sample_class()
  expect game.shows("Aoi's notebook") and game.shows("5 would follow.")
  expect game.shows("^o^ Daiki  B") and game.shows("-_- Hana A!X")
  expect game.shows("?_? Mei  C") and game.shows("AABBBCCDEFGXXXY")
}

test "the arrows select a saved notebook, to invite or to hand back" {
  expect in_sample_class().after("ss{down}i").lesson().board == [0]
  expect in_sample_class().after("ss{up}m").lesson().hand() == [2, 0]
}

test "the selection goes round from the last saved notebook to the one that's up" {
  game = at_menu(42).after("\r{escape}smi ")
  expect game.after(down).shows("▸ Saved Aoi") and game.after(down).shows("Aoi's notebook")
  expect game.shows("▸ Now   Wataru") and game.after(down + down).screen == game.screen
}

test "the last notebook with an idea says so" {
  expect not in_sample_class().shows("The last")
  expect in_sample_class().after("mm").shows("The last G")
  expect in_sample_class().after("m".repeat(10)).shows("The last A")
  expect not in_sample_class().after("s" + "m".repeat(9)).shows("The last")
}

test "a key that does nothing says why" {
  expect in_sample_class().after("ssss").shows("Your hands are full.")
  expect in_sample_class().after("s{down}s").shows("saved already")
  expect not in_sample_class().after("ssssm").shows("Your hands are full.")
}

test "a notebook that there's no time for says so, and inviting it costs nothing" {
  // Emi's G is saved. It takes four minutes, and six presentations leave three.
  game = in_sample_class().after("i\r\ri\r\rs" + "i\r\r".repeat(4) + down)
  expect game.shows("There isn't time for this one.")
  expect game.after("i").shows("There aren't enough minutes left for that one.")
  expect game.after("i").lesson() == game.lesson()
}
