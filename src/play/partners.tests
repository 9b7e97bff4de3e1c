// Changing partners, and how the seating chart shows the pairs.
import ../player { Game, escape, fill_board, in_class, in_sample_class, right, taro_presents }

test "the seating chart shows the pairs" {
  expect in_sample_class().seating_chart() == [
    "[-_- Aoi  A        ^o^ Daiki  B        ][n_n Emi    G        ^o^ Goro D        ]",
    "[-_- Hana A!X      ?_? Itsuki E        ][^o^ Jun    B!Y      ?_? Ken  F        ]",
    "[?_? Mei  C        -_- Nao    A        ][-_- Riku   A        ^o^ Sora B        ]",
    "[^o^ Taro B        ?_? Umi    C        ][-_- Wataru A!X      -_- Yui  A!X      ]",
  ]
}

test "the seating chart joins each desk to the one behind when the class is front and back" {
  var state = in_sample_class().state
  state.lesson.change_partners()
  expect Game.new(state).seating_chart() == [
    "┌-_- Aoi  A        ┌^o^ Daiki  B        ┌n_n Emi    G        ┌^o^ Goro D",
    "└-_- Hana A!X      └?_? Itsuki E        └^o^ Jun    B!Y      └?_? Ken  F",
    "┌?_? Mei  C        ┌-_- Nao    A        ┌-_- Riku   A        ┌^o^ Sora B",
    "└^o^ Taro B        └?_? Umi    C        └-_- Wataru A!X      └-_- Yui  A!X",
  ]
}

fn after_itsuki_presents() -> Game { in_class(42).moved_on_to("Itsuki").after("i\r") }

test "c changes partners and the forecast at once, and another c changes them back" {
  before = after_itsuki_presents().after("t")
  expect before.shows("│ Aoi and Taro would need a partner.")
  expect before.shown_pairing() == :side_by_side
  expect before.rows().last() == "t hold the talk c change partners escape go back q quit"

  changed = before.after("c")
  expect changed.shows("│ Aoi, Ken and Riku would need a partner.")
  expect changed.shown_pairing() == :front_and_back
  expect before.shows("18 of 21 minutes left") and changed.shows("18 of 21 minutes left")
  expect changed.after("c").screen == before.screen
}

test "the class stays front and back after a talk, and is side by side in the next lesson" {
  held = after_itsuki_presents().after("tct")
  expect held.shows("Aoi, Ken and Riku needed a partner.") and held.shows("17 of 21")
  expect held.shown_pairing() == :front_and_back
  expect held.after("\r").shown_pairing() == :front_and_back
  expect held.after("\rey{right}").shows("Ken followed from A with Goro's help.")
  expect held.after("\reyr").screen == in_class(42).screen
  expect held.after("\reyn\r\r").shown_pairing() == :side_by_side
}

test "the class stays front and back after Escape, for the next talk" {
  game = in_class(42).after("{taro_presents}tc{escape}")
  expect game.shown_pairing() == :front_and_back and game.shows("18 of 21 minutes left")
  expect game.after("c").screen == game.screen

  calling = game.after("t")
  expect calling.shows("│ 1 would follow.") and calling.shows("^o^ Itsuki")
  expect game.after("tt").latest_notes() == [
    "Itsuki followed from C with Daiki's help.",
    "Goro, Jun and Nao understood nothing close to it.",
    "Umi needed C on the board beside it.",
  ]

  again = game.after("tt\r" + each("tt", "tct"))
  expect again.shows("That work has been talked over already.") and again.shows("17 of 21")
}

test "c keeps the same work selected, and clears the reason for a refusal" {
  expect in_sample_class().after("{fill_board}t1ct").lesson().activities[3].author == 0
  expect not in_class(42).after("{taro_presents}tt\rttc").shows("has been talked over")
}

test "c does nothing on any other screen" {
  game =
    in_sample_class().after(each("", "t", "p", "i", "i\rtt", "e", "ey", "eyn", "{fill_board}i"))
  expect game.after("c").lesson() == game.lesson() and game.after("c").screen == game.screen
  expect not game.shows("c change partners")
}

test "in a talk about the aim, other partners bring other children there" {
  calling = in_class(42)
    .after_moves([:invite("Taro"), :invite("Aoi"), :invite_erasing("Mei", ["Taro"])])
    .after("\rt")
  expect calling.shows(" 9 of 16 at the aim") and calling.shows("│ 2 would follow.")
  expect calling.shows("│ Jun and Nao would need a partner.")

  held = calling.after("ct")
  expect held.shows("10 of 16 at the aim") and held.shows("10 of 21 minutes left")
  expect held.latest_notes() == [
    "Goro followed from F with Ken's help.",
    "Emi and Wataru still believed their own mistake.",
    "Itsuki and Umi understood nothing close to it.",
    "Jun and Nao needed E on the board beside it.",
  ]
}
