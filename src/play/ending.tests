// When a lesson ends, and the hint for one that only goes on because a talk would help.
import ../desks { seats }
import ../lesson { Lesson }
import ../player {
  at_menu, down, escape, in_class, in_sample_class, play_at_random, right, taro_presents, up,
}
import ../samples { Move }

test "the notes come when the notebooks run out, or when the player agrees to end the lesson" {
  expect in_sample_class().after("m".repeat(16)).shows("1 of 16 children reached the aim")
  expect in_sample_class().after("m".repeat(16) + right).shows("Nobody went to the board.")
  expect in_sample_class().after("i\re").shows("You have 18 minutes left.")
  expect in_sample_class().after("i\ren").screen == in_sample_class().after("i\r").screen
  expect in_sample_class().after("i\rey{right}").shows("Step 1: Aoi showed A")
}

test "Escape takes back the question about ending, and leaves the classroom as it was" {
  game = at_menu(42).after("\r\r{taro_presents}tt\rt{escape}")
  expect game.shows("Wataru's notebook")
  expect game.after("e").shows("You have 17 minutes left.")
  expect game.after("e{escape}").screen == game.screen
}

test "with no notebook left, the lesson ends at once if no talk would help" {
  first_try = in_class(42).after(taro_presents).moved_on_to_end().after("tt\r")
  second_try = first_try.after("r").moved_on_to("Aoi").after("i\r").moved_on_to_end()
  expect second_try.shows("X took 3 of your 21 minutes.")
}

test "with no notebook left, the lesson goes on until the talk that would help has been held" {
  game = in_class(42).after(taro_presents).moved_on_to_end()
  expect game.shows("No notebooks left") and game.shows("Press t to call a talk, or e")
  expect game.after(each("i", "s", "m", up, down, "\r", "pp", "en", "t{escape}")).screen
    == game.screen
  expect game.after("ey").shows("A took 3 of your 21 minutes.")
  expect game.after("tt").shows("Itsuki and Umi needed a partner.")
  expect game.after("tt\r").shows("A → talk about A took 4 of your 21 minutes.")
}

test "the lesson goes on while a talk would help only after a change of partners" {
  game = in_class(3).moved_on_to("Itsuki").after("i\r").moved_on_to_end()
  expect game.shows("No notebooks left") and game.shows("try changing partners")
  expect game.after("t").shows("│ 0 would follow.")

  ended = game.after("tct\r")
  expect ended.latest_notes()[..2]
    == ["Aoi followed from C with Hana's help.", "Jun followed from C with Emi's help."]
  expect ended.lesson().activities[1].followers().size == 2
  expect ended.shows("A → talk about A took 3 of your 21 minutes.")
  expect ended.shows("E → B → A → X → Y → C → F → G would have brought 16 to the aim.")
}

test "when no notebook fits, the lesson goes on for as long as a talk would help anyone" {
  moves: List<Move> = [
    :invite("Daiki"),
    :invite("Yui"),
    :invite("Riku"),
    :invite_erasing("Ken", ["Daiki", "Yui"]),
    :invite_erasing("Taro", ["Ken"]),
  ]

  game = in_class(3, 2).after_moves(moves).after("\r")
  expect game.shows("15 of 16 at the aim") and game.shows("2 of 20 minutes left")
  expect game.shows("Only a talk fits now.")

  after_g = game.after("tt\r")
  expect after_g.state.stage is :choosing and after_g.lesson().count_understanding(:g) == 16
  expect after_g.latest_notes() == ["Umi followed from F with Taro's help."]

  after_d = after_g.after("t1t\r")
  expect after_d.latest_notes()[0] == "Taro and Umi followed from G."
  expect after_d.shows("took 20 of your 20 minutes.")
}

const talk_hint = "A talk would still help. If nobody would follow, try changing partners."

test "when notebooks are left but none fits, the classroom says why the lesson goes on" {
  before = at_menu(21).after("\r\ri\ri\ri\ri12i\rii\r")
  expect before.shows("Taro's notebook") and not before.shows(talk_hint)

  game = before.after("ii\r")
  expect game.shows(" 1 of 21 minutes left") and game.shows(talk_hint)
  expect game.shows("Aoi's notebook") and game.shows("9 still to come")
  expect game.rows()[21] == "╰─ {talk_hint} ────╯"

  refused = game.after("i")
  expect refused.shows("There aren't enough minutes left for that one.")
  expect refused.shows(talk_hint)

  next = game.after(each("s", "m"))
  expect next.shows("8 still to come") and next.shows(talk_hint)

  calling = game.after("t")
  expect calling.shows("│ 0 would follow.") and calling.shows(talk_hint)
  expect game.after("tc").shows("^o^ Wataru")
  expect game.after("tct\r").one_line().contains("took 21 of your 21 minutes.")
}

test "the classroom suggests a talk and other partners just when only a talk fits" (
  class_number: u32,
) {
  play_at_random(class_number, (_, _, game) => {
    current = game.lesson()
    is_due = game.state.stage is :choosing | :calling_talk(_) | :confirming_end
      and (current.pile + current.saved).all(
        seat => current.notebooks[seat].minutes > current.minutes_left()
      )
    expect game.shows("would still") == is_due
    expect game.shows("If nobody would follow, try changing partners") == is_due
    if is_due { expect can_teach_by_talking(current) }
  })
}

// Tries holding each talk, with each kind of partner.
fn can_teach_by_talking(current: Lesson) -> Bool {
  for work in current.board {
    for changes_partners in [false, true] {
      var tried = copy current
      if changes_partners { tried.change_partners() }
      tried.talk_over(work) catch _ { continue }
      if seats.any(seat => tried.child(seat) != current.child(seat)) { return true }
    }
  }

  false
}
