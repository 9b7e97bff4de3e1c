// A Session runs the view with no terminal.
import colors { ColorSupport }
import random
import extra/tui
import ./catalog
import ./desks { Seat, class_size, seats }
import ./lesson { Lesson }
import ./notes
import ./problem { Idea }
import ./record { Activity }
import ./rehearsal
import ./roster
import ./samples { class_42, sample_lesson, seat_of, taught_with }
import ./words

const up = "\x1b[A"
const down = "\x1b[B"
const right = "\x1b[C"
const end = "\x1b[F"
const escape = "\x1b"

// Puts A, B and G on the board, which fills it. Goro's D is up next, and takes three panels.
const fill_board = "i\ri\ri\r"

fn sample_app() -> App {
  App { ..App.new(1), dealt: sample_lesson(), lesson: sample_lesson(), stage: :choosing }
}

fn draw(edit session: ui.Session, edit state: App) -> tui.Frame {
  session.render((edit provider) => with ui.View = edit provider { show(edit state) })
}

fn render(edit session: ui.Session, edit state: App) -> Text {
  draw(edit session, edit state).text()
}

fn class_app(class_number: u32, problem_number: Size) -> App {
  App { ..App.new(class_number, problem_number), stage: :choosing }
}

// Types these keys, and returns the state and the screen.
fn play(take state: App, keys: Str) -> (App, Text) {
  var session = ui.Session.new((80, 24))
  _ = render(edit session, edit state)
  session.send_keys(keys, uses_alt: false)
  screen = render(edit session, edit state)
  (state, screen)
}

fn lesson_after(keys: Str) -> Lesson { play(sample_app(), keys).0.lesson }
fn screen_after(keys: Str) -> Text { play(sample_app(), keys).1 }

// Returns the screen's rows, with single spaces between the words.
fn rows_of(screen: Str) -> List<Text> { screen.lines().map(line => line.words().list().join(" ")) }

test "the first notebook is up, with who would follow it" {
  screen = screen_after("")
  expect screen.contains("Aoi's notebook") and screen.contains("5 would follow.")
  expect screen.contains("^o^ Daiki  B") and screen.contains("-_- Hana A!X")
  expect screen.contains("?_? Mei  C") and screen.contains("AABBBCCDEFGXXXY")
}

test "the seating chart shows the pairs" {
  expect screen_after("").lines()[9..13] == [
    "[-_- Aoi  A        ^o^ Daiki  B        ][n_n Emi    G        ^o^ Goro D        ]",
    "[-_- Hana A!X      ?_? Itsuki E        ][^o^ Jun    B!Y      ?_? Ken  F        ]",
    "[?_? Mei  C        -_- Nao    A        ][-_- Riku   A        ^o^ Sora B        ]",
    "[^o^ Taro B        ?_? Umi    C        ][-_- Wataru A!X      -_- Yui  A!X      ]",
  ]
}

test "the seating chart joins each desk to the one behind when the class is front and back" {
  var state = sample_app()
  state.lesson.change_partners()
  expect play(state, "").1.lines()[9..13] == [
    "┌-_- Aoi  A        ┌^o^ Daiki  B        ┌n_n Emi    G        ┌^o^ Goro D",
    "└-_- Hana A!X      └?_? Itsuki E        └^o^ Jun    B!Y      └?_? Ken  F",
    "┌?_? Mei  C        ┌-_- Nao    A        ┌-_- Riku   A        ┌^o^ Sora B",
    "└^o^ Taro B        └?_? Umi    C        └-_- Wataru A!X      └-_- Yui  A!X",
  ]
}

test "i puts the work on the board, and uses its minutes" {
  screen = screen_after("i")
  expect screen.contains("║ A Draw and cross out") and screen.contains("(Aoi)")
  expect screen.contains("18 of 21 minutes left") and screen.contains("4 of 7 panels free")
}

test "the class reacts to a presentation, and the next notebook waits for Enter" {
  screen = screen_after("i")
  expect screen.contains("Aoi: \"I drew all 13") and screen.contains("Daiki: \"I can see the four")
  expect screen.contains("5 followed.") and screen.contains("2 needed C on the board beside it.")
  expect lesson_after("iism") == lesson_after("i")
  expect screen_after("i\r").contains("Daiki's notebook")
}

test "Mei, who wrote the aim, isn't lost or left behind when Taro shows his drawing" {
  screen = play(class_app(42, 0), each("mm", "mmi")).1
  expect screen.contains("n_n Mei  G ") and not screen.contains("?_? Mei")

  rows = rows_of(play(class_app(42, 0), "mmi\rey{right}").1)
  expect rows.filter(row => row.starts_with("- ")) == [
    "- Goro, Jun and Nao understood nothing close to it.",
    "- Itsuki and Umi needed C on the board beside it.",
  ]
}

test "the classroom's counts leave out a child who's at the aim already" {
  screen = play(class_app(42, 0), "mmi").1
  expect screen.contains("│ 5 followed.") and screen.contains("│ 3 understood nothing close to it.")
  expect screen.contains("│ 2 needed C on the board beside it.")
  expect seats.count(seat => screen.contains("-_- {roster.name(seat)}")) == 5
}

test "the arrows select a saved notebook, to invite or to hand back" {
  expect lesson_after("ss{down}i").board == [0]
  expect lesson_after("ss{up}m").hand() == [2, 0]
}

test "the last notebook with an idea says so" {
  expect not screen_after("").contains("The last")
  expect screen_after("mm").contains("The last G")
  expect screen_after("m".repeat(10)).contains("The last A")
  expect not screen_after("s" + "m".repeat(9)).contains("The last")
}

test "a key that does nothing says why" {
  expect screen_after("ssss").contains("Your hands are full.")
  expect screen_after("s{down}s").contains("saved already")
  expect not screen_after("ssssm").contains("Your hands are full.")
}

test "a full board asks what to erase, and erases nothing until the player agrees" {
  expect screen_after(fill_board).contains("11 would follow, if you erase A.")
  expect screen_after("{fill_board}i").contains("(Aoi) to erase")
  expect lesson_after("{fill_board}i2{escape}") == lesson_after(fill_board)
  expect lesson_after("{fill_board}ii").board == [1, 2, 3]
}

test "the numbers choose other work to erase, which has to make enough room" {
  expect lesson_after("{fill_board}i123i").board == [0, 3]
  expect screen_after("{fill_board}i12i").contains("There still isn't room.")
  expect lesson_after("{fill_board}i12i") == lesson_after(fill_board)
}

test "the forecast on the erasing screen follows the marks" {
  // Hana's mistake needs the drawing, which is the first work on the board.
  expect screen_after("{fill_board}mi").contains("│ 12 would follow.")
  expect screen_after("{fill_board}mi2").contains("│ No room yet.")

  without_drawing = screen_after("{fill_board}mi12")
  expect without_drawing.contains("│ 1 would follow.") and without_drawing.contains("?_? Hana")
  expect screen_after("{fill_board}mi12i").contains("│ 1 followed.")
}

test "a notebook that there's no time for says so, and inviting it costs nothing" {
  // Emi's G is saved. It takes four minutes, and six presentations leave three.
  keys = "i\r\ri\r\rs" + "i\r\r".repeat(4) + down
  expect screen_after(keys).contains("There isn't time for this one.")
  expect screen_after("{keys}i").contains("There aren't enough minutes left for that one.")
  expect lesson_after("{keys}i") == lesson_after(keys)
}

fn class_42_screen(keys: Str) -> Text { play(class_app(42, 0), keys).1 }

// In class 42, Taro's notebook is the third.
const taro_presents = "mmi\r"

test "t forecasts a talk, with who would need their partner, and a second t holds it" {
  forecast = class_42_screen("{taro_presents}t")
  expect forecast.contains("▸ 1  A Draw and cross out (Taro)") and forecast.contains("18 of 21")
  expect forecast.contains("│ 2 would follow.") and forecast.contains("^o^ Itsuki C ")
  expect forecast.contains("│ Itsuki and Umi would need a partner.")

  outcome = class_42_screen("{taro_presents}tt")
  expect outcome.contains("Partners talk over Taro's A") and outcome.contains("^o^ Itsuki AC")
  expect outcome.contains("│ 2 followed.") and outcome.contains("Itsuki and Umi needed a partner.")
  expect outcome.contains("│ 3 understood nothing close to it.") and outcome.contains("n_n Mei")

  afterward = class_42_screen("{taro_presents}tt\r")
  expect afterward.contains("17 of 21 minutes left") and afterward.contains("Wataru's notebook")
}

test "the newest work is selected for a talk, a number selects another, and Escape costs nothing" {
  expect lesson_after("{fill_board}tt").activities[3].author == 2
  expect lesson_after("{fill_board}t14t").activities[3].author == 0
  expect screen_after("{fill_board}s{down}t1{escape}") == screen_after("{fill_board}s{down}")
}

test "a talk is refused with a reason if the board is empty, or the work was talked over" {
  empty = class_42_screen("t")
  expect empty.contains("There's no work on the board") and empty.contains("21 of 21 minutes left")

  again = class_42_screen("{taro_presents}tt\rtt")
  expect again.contains("That work has been talked over already.")
  expect again.contains("17 of 21 minutes left") and not again.contains("^o^ Itsuki")
}

test "with no notebook left, the lesson goes on until the talk that would help has been held" {
  keys = taro_presents + "m".repeat(13)
  screen = class_42_screen(keys)
  expect screen.contains("No notebooks left") and screen.contains("Press t to call a talk, or e")
  expect class_42_screen(keys + each("i", "s", "m", up, down, "\r", "pp", "en", "t{escape}"))
    == screen
  expect class_42_screen("{keys}ey").contains("A took 3 of your 21 minutes.")
  expect class_42_screen("{keys}tt").contains("Itsuki and Umi needed a partner.")
  expect class_42_screen("{keys}tt\r").contains("A → talk about A took 4 of your 21 minutes.")
}

// Returns the keys that move on from every notebook before this child's.
fn keys_to_reach(state: App, name: Str) -> Text {
  "m".repeat(state.lesson.pile.find(seat_of(name)) else panic("{name}'s notebook has gone by"))
}

fn is_side_by_side(screen: Str) -> Bool { screen.lines()[9..13].all(row => row.starts_with("[")) }

fn is_front_and_back(screen: Str) -> Bool {
  screen.lines()[9..13].map(row => row.char_list()[0]) == ['┌', '└', '┌', '└']
}

fn itsuki_presents() -> Text { keys_to_reach(class_app(42, 0), "Itsuki") + "i\r" }

test "c changes partners and the forecast at once, and another c changes them back" {
  before = class_42_screen("{itsuki_presents()}t")
  expect before.contains("│ Aoi and Taro would need a partner.") and is_side_by_side(before)
  expect rows_of(before).last() == "t hold the talk c change partners escape go back q quit"

  after = class_42_screen("{itsuki_presents()}tc")
  expect after.contains("│ Aoi, Ken and Riku would need a partner.") and is_front_and_back(after)
  expect before.contains("18 of 21 minutes left") and after.contains("18 of 21 minutes left")
  expect class_42_screen("{itsuki_presents()}tcc") == before
}

test "the class stays front and back after a talk, and is side by side in the next lesson" {
  keys = "{itsuki_presents()}tct"
  outcome = class_42_screen(keys)
  expect outcome.contains("Aoi, Ken and Riku needed a partner.") and outcome.contains("17 of 21")
  expect is_front_and_back(outcome) and is_front_and_back(class_42_screen("{keys}\r"))
  expect class_42_screen("{keys}\rey{right}").contains("Ken followed from A with Goro's help.")
  expect class_42_screen("{keys}\reyr") == class_42_screen("")
  expect is_side_by_side(class_42_screen("{keys}\reyn\r\r"))
}

test "the class stays front and back after Escape, for the next talk" {
  keys = "{taro_presents}tc{escape}"
  state = play(class_app(42, 0), keys).0
  screen = play(state, "").1
  expect is_front_and_back(screen) and screen.contains("18 of 21 minutes left")
  expect play(state, "c").1 == screen

  forecast = play(state, "t").1
  expect forecast.contains("│ 1 would follow.") and forecast.contains("^o^ Itsuki")
  expect notes.step_by_step(play(state, "tt").0.lesson)[1].lines.map(line => line.text) == [
    "Itsuki followed from C with Daiki's help.",
    "Goro, Jun and Nao understood nothing close to it.",
    "Umi needed C on the board beside it.",
  ]

  again = play(state, "tt\r" + each("tt", "tct")).1
  expect again.contains("That work has been talked over already.") and again.contains("17 of 21")
}

test "c keeps the same work selected, and clears the reason for a refusal" {
  expect lesson_after("{fill_board}t1ct").activities[3].author == 0
  expect not class_42_screen("{taro_presents}tt\rttc").contains("has been talked over")
}

test "c does nothing on any other screen" {
  keys = each("", "t", "p", "i", "i\rtt", "e", "ey", "eyn", "{fill_board}i")
  (state, screen) = play(sample_app(), keys)
  (after, screen_after_c) = play(state, "c")
  expect after.lesson == state.lesson and screen_after_c == screen
  expect not screen.contains("c change partners")
}

test "in a talk about the aim, other partners bring other children there" {
  var state = class_app(42, 0)
  state.lesson = taught_with(class_42(), [:invite("Taro"), :invite("Aoi")])
  state = play(state, keys_to_reach(state, "Mei")).0
  state.go_to(:making_room([seat_of("Taro")]))
  (calling, forecast) = play(state, "i\rt")
  expect forecast.contains(" 9 of 16 at the aim") and forecast.contains("│ 2 would follow.")
  expect forecast.contains("│ Jun and Nao would need a partner.")

  (held, outcome) = play(calling, "ct")
  expect outcome.contains("10 of 16 at the aim") and outcome.contains("10 of 21 minutes left")
  expect notes.step_by_step(held.lesson)[3].lines.map(line => line.text) == [
    "Goro followed from F with Ken's help.",
    "Emi and Wataru still believed their own mistake.",
    "Itsuki and Umi understood nothing close to it.",
    "Jun and Nao needed E on the board beside it.",
  ]
}

test "the lesson goes on while a talk would help only after a change of partners" {
  skipped = keys_to_reach(class_app(3, 0), "Itsuki")
  (state, screen) = play(class_app(3, 0), "{skipped}i\r" + "m".repeat(15 - skipped.size))
  expect screen.contains("No notebooks left") and screen.contains("try changing partners")
  expect play(state, "t").1.contains("│ 0 would follow.")

  (ended, comments) = play(state, "tct\r")
  expect notes.step_by_step(ended.lesson)[1].lines.map(line => line.text)[..2]
    == ["Aoi followed from C with Hana's help.", "Jun followed from C with Emi's help."]
  expect ended.lesson.activities[1].followers().size == 2
  expect comments.contains("A → talk about A took 3 of your 21 minutes.")
  expect comments.contains("E → B → A → X → Y → C → F → G would have brought 16 to the aim.")
}

test "with no notebook left, the lesson ends at once if no talk would help" {
  skipped = keys_to_reach(class_app(42, 0), "Aoi")
  first_try = taro_presents + "m".repeat(13) + "tt\r"
  screen = class_42_screen("{first_try}r{skipped}i\r" + "m".repeat(15 - skipped.size))
  expect screen.contains("X took 3 of your 21 minutes.")
}

test "when no notebook fits, the lesson goes on for as long as a talk would help anyone" {
  var state = class_app(3, 2)
  state.lesson = taught_with(state.dealt, [
    :invite("Daiki"),
    :invite("Yui"),
    :invite("Riku"),
    :invite_erasing("Ken", ["Daiki", "Yui"]),
    :invite_erasing("Taro", ["Ken"]),
  ])
  state.carry_on()

  screen = play(state, "").1
  expect screen.contains("15 of 16 at the aim") and screen.contains("2 of 20 minutes left")
  expect screen.contains("Only a talk fits now.")

  after_g = play(state, "tt\r").0
  expect after_g.stage is :choosing and after_g.lesson.count_understanding(:g) == 16
  expect notes.step_by_step(after_g.lesson)[5].lines.map(line => line.text)
    == ["Umi followed from F with Taro's help."]

  (after_d, comments) = play(after_g, "t1t\r")
  expect notes.step_by_step(after_d.lesson)[6].lines[0].text == "Taro and Umi followed from G."
  expect comments.contains("took 20 of your 20 minutes.")
}

const talk_hint = "A talk would still help. If nobody would follow, try changing partners."

test "when notebooks are left but none fits, the classroom says why the lesson goes on" {
  (taro_is_up, before) = play(App.new(21), "\r\ri\ri\ri\ri12i\rii\r")
  expect before.contains("Taro's notebook") and not before.contains(talk_hint)

  (state, screen) = play(taro_is_up, "ii\r")
  expect screen.contains(" 1 of 21 minutes left") and screen.contains(talk_hint)
  expect screen.contains("Aoi's notebook") and screen.contains("9 still to come")

  refused = play(state, "i").1
  expect refused.contains("There aren't enough minutes left for that one.")
  expect refused.contains(talk_hint)

  next = play(state, each("s", "m")).1
  expect next.contains("8 still to come") and next.contains(talk_hint)

  calling = play(state, "t").1
  expect calling.contains("│ 0 would follow.") and calling.contains(talk_hint)
  expect play(state, "tc").1.contains("^o^ Wataru")
  expect rows_of(play(state, "tct\r").1).join(" ").contains("took 21 of your 21 minutes.")
}

test "with nobody invited in class 3 of 72 ÷ 3, the best order that was found brings all 16" {
  screen = rows_of(play(class_app(3, 2), "ey").1).join(" ")
  expect screen.contains("the best that we found") and screen.contains("talk over Taro's G.")
  expect screen.contains("would have brought 16 to the aim, with partners side by side throughout.")
}

// Types these keys at the menu, and returns the screen as one line.
fn words_after(class_number: u32, keys: Str) -> Text {
  rows_of(play(App.new(class_number), keys).1).join(" ")
}

// Teaches 72 ÷ 3 to class 22 in the adviser's order, and presses `extra` before the first talk.
fn advised_keys(extra: Str) -> Text {
  "{down}{down}\r\rmi\rmmmmsmmssi\ri\r{down}ii\rt1{extra}t\r{down}{down}ii\r{down}i123i\rtt\r"
}

test "advice with a talk says that partners stay side by side, however my class sat" {
  changed = words_after(22, advised_keys("c"))
  expect changed.contains("14 of 16 children reached the aim A fine lesson.")
  for screen in [changed, words_after(22, "{down}{down}\r\rey")] {
    expect screen.contains("B → F → E → Y → talk about F → X → G → talk about G would have")
    expect screen.contains("brought 16 to the aim, with partners side by side throughout.")
  }

  unchanged = words_after(22, advised_keys(""))
  expect unchanged.contains("16 of 16 children") and not unchanged.contains("Another order")
}

test "advice with no talk says nothing of partners" {
  screen = words_after(3, "\r\ri\r" + "m".repeat(15) + "tct\r")
  expect screen.contains("E → B → A → X → Y → C → F → G would have brought 16 to the aim.")
  expect not screen.contains("partners") and not screen.contains("side by side")
}

test "whatever keys are pressed, a lesson goes as the screen said that it would" (seed: u32) {
  keys = ["i", "i", "i", "\r", "s", "m", "t", "t", "c", "1", "2", "3", down, escape]
  var rng = random.new(seed), session = ui.Session.new((80, 24))
  var state = App { ..App.new(seed, rng.below(catalog.problems.size)), stage: :choosing }
  var screen = render(edit session, edit state)
  while state.stage is not :reviewing(_, _) {
    (before, screen_before) = (copy state.lesson, copy screen)
    key = keys[rng.below(keys.size)]
    changes_partners = key == "c" and state.stage is :calling_talk(_)
    session.send_keys(key, uses_alt: false)
    screen = render(edit session, edit state)

    expect (state.lesson.pairing != before.pairing) == changes_partners
    expect_true_to_lesson(state, screen)
    if not state.notice.is_empty() { expect state.lesson == before }
    if state.lesson.activities == before.activities {
      expect state.lesson.board == before.board
    } else {
      expect_as_forecast(before, screen_before, state.lesson, screen)
      expect_fair_to_children(before, state.lesson, screen)
    }
  }
}

// Compares the facts that a player decides by with the lesson itself.
fn expect_true_to_lesson(state: App, screen: Str) {
  expect not screen.contains("…")

  text = rows_of(screen).join(" ")
  match state.stage {
    :choosing if state.lesson.hand().is_empty() => expect text.contains("No notebooks left")
    :choosing => expect_notebooks(state.lesson, state.selected_seat(), text)
    :making_room(marked) => expect_marks(state.lesson, marked, text)
    :calling_talk(work) => expect_topics(state.lesson, work, text)
    :listening => expect_reasons(state.lesson, text)
    else => return
  }

  following = if state.stage is :listening { "followed" } else { "would follow" }
  expect rows_of(screen)
    .has("^o^ {following} ?_? lost -_- knew it n_n at the aim already !X believes X")
  expect match state.lesson.pairing {
    :side_by_side => is_side_by_side(screen)
    :front_and_back => is_front_and_back(screen)
  }

  expect_desks(state.lesson, text)
  expect_board(state.lesson, screen)
}

fn spaced(ideas: [Idea]) -> Text { ideas.map(idea => idea.letter()).join(" ") }

fn expect_notebooks(current: Lesson, selected: Seat, text: Str) {
  expect text.contains("Only a talk fits now.") == (current.pile + current.saved).all(
    seat => current.notebooks[seat].minutes > current.minutes_left()
  )

  for seat in current.hand() {
    held = current.notebooks[seat]
    marker = if seat == selected { "▸" } else { "│" }
    slot = if current.saved.has(seat) { "Saved" } else { "Now" }
    expect text.contains(
      "{marker} {slot} {roster.name(seat)} {held.idea.letter()} {held.minutes} min"
    )
  }

  notebook = current.notebooks[selected]
  expect text.contains("{notebook.minutes} min, {notebook.panels} panels")

  short = spaced(current.problem.ways_to(notebook.idea, :short_step))
  long = spaced(current.problem.ways_to(notebook.idea, :long_step))
  expect text.contains("A short step from {short} │") == not short.is_empty()
  expect text.contains("A long step from {long} if") == not long.is_empty()
}

fn expect_marks(current: Lesson, marked: [Seat], text: Str) {
  for position, work in current.board {
    notebook = current.notebooks[work]
    mark = if marked.has(work) { "erase" } else { "keep" }
    title = "{notebook.idea.letter()} {current.problem.method(notebook.idea).title}"
    helps = Idea.all.filter(to => current.problem.ways_to(to, :long_step).has(notebook.idea))
    purpose = "for the long step to {spaced(helps)}"
    expect text.contains("│ {position + 1} {mark} {title} {notebook.panels} panels {purpose} │")
  }
}

fn expect_topics(current: Lesson, selected: Seat, text: Str) {
  for position, work in current.board {
    method = current.problem.method(current.idea_of(work))
    marker = if work == selected { "▸" } else { "│" }
    title = "{method.idea.letter()} {method.title} ({roster.name(work)})"
    is_used = current.activities.any(activity => activity.kind is :talk and activity.author == work)
    remark = if is_used { ", talked over already" } else { "" }
    expect text.contains("{marker} {position + 1} {title}{remark} │")
    if work == selected { expect text.contains("would follow.") == not is_used }
  }
}

// The three commonest reasons are given, each with its count.
fn expect_reasons(current: Lesson, text: Str) {
  var counts = Map<Text, Int>()
  for response in current.activities[current.activities.size - 1].responses {
    if response is :left_behind(obstacle) { counts.increment(words.reason(obstacle)) }
  }

  shown = counts.keys().filter(reason => text.contains("│ {counts[reason]} {reason}."))
  expect shown.map(reason => counts[reason]).sorted() == counts.values().sorted().last_items(3)
}

fn expect_desks(current: Lesson, text: Str) {
  expect text.contains(" {current.count_understanding(:g)} of 16 at the aim")
  for seat in seats {
    pupil = current.child(seat)
    var letters = pupil.understood.map(idea => idea.letter()).sorted().join("")
    if pupil.believes_mistake() { letters.add("!{pupil.wrote.letter()}") }
    expect text.contains(" {roster.name(seat)} {letters} ")
  }
}

// Each work is signed at the start of its own panels, which are 11 columns wide.
fn expect_board(current: Lesson, screen: Str) {
  signatures = current.board.map(work => {
    " ({roster.name(work)})".pad_end(11 * current.notebooks[work].panels - 1) + "│"
  })

  expect screen.replace(") to erase", ")         ").contains("║{signatures.join("")}")
}

// Compares the screens on either side of a presentation or a talk with what it did.
fn expect_as_forecast(before: Lesson, forecast: Str, after: Lesson, outcome: Str) {
  activity = after.activities[before.activities.size]
  for seat in seats {
    face = match activity.responses[seat] {
      :followed(_) | :helped(_) => "^o^"
      :already_knew => "-_-"
      :at_aim => "n_n"
      :left_behind(_) => "?_?"
    }

    desk = "{face} {roster.name(seat)}"
    expect forecast.contains(desk) and outcome.contains(desk)
  }

  followers = activity.responses.count(response => response is :followed(_) | :helped(_))
  expect forecast.contains("│ {followers} would follow.")
  expect outcome.contains("│ {followers} followed.")

  helped = words.names(seats.filter(seat => activity.responses[seat] is :helped(_)))
  expect forecast.contains("│ {helped} would need a partner.") == not helped.is_empty()
  expect outcome.contains("│ {helped} needed a partner.") == not helped.is_empty()

  is_talk = forecast.contains("Turn to your partner")
  if is_talk {
    expect (after.board, after.pile, after.saved) == (before.board, before.pile, before.saved)
  } else {
    unmarked = before.board.filter(work => not forecast.contains("({roster.name(work)}) to erase"))
    expect after.board == unmarked + [activity.author]
  }

  free_panels = 7 - after.board.sum(work => Int(after.notebooks[work].panels))
  spent = if is_talk { 1 } else { before.notebooks[activity.author].minutes }
  minutes = before.minutes_left() - spent
  expect outcome.contains(" {free_panels} of 7 panels free")
  expect outcome.contains(" {minutes} of {after.problem.minutes} minutes left")
}

// Compares what's said about the children with what they understand, and not with their responses.
fn expect_fair_to_children(before: Lesson, after: Lesson, outcome: Str) {
  step = before.activities.size
  shown = after.idea_of(after.activities[step].author)
  losses = notes.step_by_step(after)[step].lines.filter(line => line.tone is :loss)
  for seat in seats {
    name = roster.name(seat)
    knew = before.child(seat).understands(shown)
    knows = after.child(seat).understands(shown)
    needs_help = not knows and not before.child(seat).understands(:g)
    expect outcome.contains("?_? {name}") == needs_help
    expect losses.any(line => line.text.contains(name)) == needs_help
    expect outcome.contains("-_- {name}") == knew
    expect outcome.contains("^o^ {name}") == (knows and not knew)
  }
}

test "the notes come when the notebooks run out, or when the player agrees to end the lesson" {
  expect screen_after("m".repeat(16)).contains("1 of 16 children reached the aim")
  expect screen_after("m".repeat(16) + right).contains("Nobody went to the board.")
  expect screen_after("i\re").contains("You have 18 minutes left.")
  expect screen_after("i\ren") == screen_after("i\r")
  expect screen_after("i\rey{right}").contains("Step 1: Aoi showed A")
}

test "the arrows turn to another colleague's notes, which scroll" {
  expect screen_after("i\rey{right}{right}")
    .contains("Got to A from B at step 1, when Aoi presented.")
  expect not screen_after("i\rey{right}{right}").contains("Emi wrote G")
  expect screen_after("i\rey{right}{right}{end}").contains("Emi wrote G")
}

test "p shows the plan as things stand, and goes back to the same notebook" {
  rows = rows_of(screen_after("i\rp"))
  expect rows.has("│ A Draw and cross out 11 2 B D C X Y │")
  expect rows.has("│ X Flip the ones 0 3 A D E G │")
  expect screen_after("s{down}pp") == screen_after("s{down}")
}

test "the plan explains talks and partners, and has room for its last rule and its keys" {
  expect rows_of(play(class_app(1, each(0..4)), "p").1)[20..24] == [
    "A talk (t, 1 minute) is a second look at work on the board, once for each.",
    "A partner who already knew it stands in for missing work, but not with X or Y.",
    "As you call a talk, c changes partners: side by side, or front and back.",
    "enter go to the class q quit",
  ]
}

test "the plan counts the first notebook, before the player has seen it" {
  var state = App.new(11), session = ui.Session.new((80, 24))
  expect state.lesson.idea_of(state.lesson.pile[0]) == :g

  session.send_keys("\r")
  expect rows_of(render(edit session, edit state)).has("│ G Take from the ten 1 1 X D E F │")
}

test "the plan counts every notebook that can still be presented" (seed: u32) {
  var rng = random.new(seed), session = ui.Session.new((80, 24))
  var state = App { ..App.new(seed, rng.below(catalog.problems.size)), stage: :choosing }
  for _ in 0..rng.below(12) { session.send_keys(["s", "m", "i\r\r"][rng.below(3)]) }
  _ = render(edit session, edit state)

  state.go_to(:reading_plan)
  rows = rows_of(render(edit session, edit state))
  current = state.lesson
  for method in current.problem.methods {
    understand = current.count_understanding(method.idea)
    unused = (current.pile + current.saved).count(seat => current.idea_of(seat) == method.idea)
    start = "│ {method.idea.letter()} {method.title} {understand} {unused} "
    expect rows.any(row => row.starts_with(start))
  }
}

test "r teaches the same class again" { expect screen_after("si\reyr") == screen_after("") }

test "n leads to the menu, where the next class can be taught any lesson" {
  expect screen_after("eyn").contains("Class 2: choose a lesson")
  expect screen_after("eynn").contains("Class 3")
  expect screen_after("eyn{down}\r").contains("Lesson plan for grade 3: 14 × 6")
  expect screen_after("eyn{up}\r\r").contains("Grade 5: 1/2 + 1/3")
}

test "the classroom shows the class's number, which r keeps and n moves on from" {
  expect class_42_screen(each("", "eyr")).contains("Class 42 ")
  expect class_42_screen("eyn\r\r").contains("Class 43 ")
}

test "the longest class number crowds nothing out" {
  (state, screen) = play(App.new(4294967295), down.repeat(each(0..4)) + "\r\r")
  chosen = state.lesson.problem
  top = rows_of(screen)[0]
  expect top.starts_with("Class 4294967295 Grade {chosen.grade}: {chosen.expression} ")
  expect top.contains(" {chosen.minutes} of {chosen.minutes} minutes left ")
  expect top.count("●") + top.count("○") == chosen.minutes
  expect screen.contains(chosen.story) and not screen.contains("…")
}

test "any keys can be pressed on any screen, and nothing is cut off" (
  class_number: u32,
  choices: List<u8>,
) {
  // Thousands of keys can end hundreds of lessons, and the adviser searches after each.
  set_time_limit(5m)

  var state = App.new(class_number), session = ui.Session.new((80, 24))
  _ = render(edit session, edit state)
  for choice in choices {
    events = session.active_events().filter(event => event != :key(:char('q'), :plain))
    session.send_event(events[choice % events.size])
    expect not render(edit session, edit state).contains("…")
  }
}

test "every screen of a well-taught lesson fits in 80 by 24" {
  var state = App.new(u32(each(1..4)), each(0..4)), session = ui.Session.new((80, 24))
  order = rehearsal.best_lesson(state.dealt).activities
  var screen = render(edit session, edit state)
  while state.stage is not :reviewing(_, _) {
    session.send_keys(next_key(state, order))
    screen = render(edit session, edit state)
    expect not screen.contains("…")
  }

  expect screen.contains("A beautiful lesson.") and state.lesson.activities == order
}

test "every notebook, and whatever is said about it, fits in 80 by 24" {
  var state = App { ..App.new(u32(each(1..4)), each(0..4)), stage: :choosing }
  var session = ui.Session.new((80, 24))
  for position in 0..class_size {
    // The notebook before this one is presented too, so that there's work to compare with.
    for keys in ["m".repeat(max(position - 1, 0)), if position > 0 { "i\r" } else { "" }, "i"] {
      session.send_keys(keys)
      expect not render(edit session, edit state).contains("…")
    }

    state.teach_again()
  }
}

// Returns the key that a player would press to take these steps in this order.
fn next_key(state: App, order: [Activity]) -> Text {
  if state.stage is :confirming_end { return "y" }
  if state.stage is not :choosing | :calling_talk(_) { return "\r" }

  wanted = order.get(state.lesson.activities.size) else return "e"
  if wanted.kind is :talk {
    position = state.lesson.board.find(wanted.author) else panic("that work isn't up")
    is_other_selected = state.stage is :calling_talk(work) and work != wanted.author
    return if is_other_selected { "{position + 1}" } else { "t" }
  }

  if state.selected_seat() == wanted.author { return "i" }
  if state.lesson.saved.has(wanted.author) { return down }
  if order.any(activity => activity.author == state.selected_seat()) { "s" } else { "m" }
}

test "a screen of any size can be drawn" (columns: u8, rows: u8) {
  var state = sample_app(), session = ui.Session.new((Int(columns), Int(rows)))
  for keys in ["", "p", "pi", "\rey"] {
    session.send_keys(keys)
    _ = render(edit session, edit state)
  }
}

test "a small terminal gets a message, the lesson waits, and q still quits" {
  var state = sample_app()
  var session = ui.Session.new((79, 24))
  session.send_keys("i")
  expect render(edit session, edit state).contains("needs a terminal of 80 by 24")
  expect state.lesson == sample_lesson()

  session.send_keys("q")
  _ = render(edit session, edit state)
  expect session.has_quit()
}

// Returns the frame's text in the styles that a terminal with these colors is sent.
fn as_shown(frame: tui.Frame, palette: ColorSupport) -> List<tui.Run> {
  var display = tui.Display.new(tui.Modes { palette }), terminal = tui.Pane.new(80, 24, 0)
  _ = terminal.push(display.draw(frame))
  terminal.frame(0).runs().flat_map(row => row.filter(run => not run.text.is_blank()))
}

test "names, lines, free panels and marked work can be seen with 16 colors, 256 or none" {
  var state = App.new(42), session = ui.Session.new((80, 24))
  session.send_keys("\r\rsmi\r{down}i\ri")
  runs = as_shown(draw(edit session, edit state), each(:ansi16, :ansi256, :no_color))

  marked: [Str] = ["X Flip the ones", "3 - 9 won't go", "9 - 3 = 6", "10 + 6 = 16"]
  for text in marked + ["4 are left", "(Taro)", "(Aoi) to erase", "│", "·"] {
    found = runs.filter(run => run.text.contains(text)).map(run => run.style)
    expect not found.is_empty()
    expect found.all(style => style.background is :usual or style.color != style.background)
    expect found.all(style => style.strike == marked.has(text))
  }
}

// Plays from the menu through a random lesson to the end of each page of notes, and looks at every
// screen on the way.
fn tour(class_number: u32, look: fn(App, tui.Frame)) {
  lesson_keys = ["i", "i", "i", "\r", "\r", "s", "m", "t", "t", "c", "1", "2", "e", down, escape]
  var rng = random.new(class_number), session = ui.Session.new((80, 24))
  var state = App.new(class_number, rng.below(catalog.problems.size))
  var notes_keys: List<Str> = [end, right, down, end, right, down, end]
  loop {
    frame = draw(edit session, edit state)
    look(state, frame)
    if notes_keys.is_empty() { return }

    key = if state.stage is :reviewing(_, _) {
      notes_keys.remove(0)
    } else {
      lesson_keys[rng.below(lesson_keys.size)]
    }

    session.send_keys(key, uses_alt: false)
  }
}

// A bright color counts as the ordinary one, since terminals show the two much alike, or the same.
fn hue(color: tui.Color, usual: tui.Color) -> tui.Color {
  hues: [tui.Color; 8] = [:black, :red, :green, :yellow, :blue, :magenta, :cyan, :white]
  match color {
    :usual => usual
    :numbered(number) if number < 16 => hues[number % 8]
    else => color
  }
}

test "no text on any screen has its background's hue, on a dark terminal or a light one" (
  class_number: u32,
) {
  set_time_limit(5m)  // Every screen is played on two terminals.

  var unreadable = Set<Text>()
  tour(class_number, (_, frame) => {
    for run in as_shown(frame, :ansi16) + as_shown(frame, :ansi256) {
      if hue(run.style.color, :white) == hue(run.style.background, :black)
          or hue(run.style.color, :black) == hue(run.style.background, :white) {
        _ = unreadable.add("{run.style.color} on {run.style.background}")
      }
    }
  })

  expect unreadable.keys() == []
}

test "the classroom suggests a talk and other partners just when only a talk fits" (
  class_number: u32,
) {
  tour(class_number, (state, frame) => {
    (current, screen) = (state.lesson, frame.text())
    is_due = state.stage is :choosing | :calling_talk(_) | :confirming_end
      and (current.pile + current.saved).all(
        seat => current.notebooks[seat].minutes > current.minutes_left()
      )
    expect screen.contains("would still") == is_due
    expect screen.contains("If nobody would follow, try changing partners") == is_due
    if is_due { expect can_teach_by_talking(current) }
  })
}

// Tries holding each talk, with each kind of partner.
fn can_teach_by_talking(current: Lesson) -> Bool {
  for work in current.board {
    for changes_partners in [false, true] {
      var tried = copy current
      if changes_partners { tried.change_partners() }
      tried.talk_over(work) catch _ { continue }
      if seats.any(seat => tried.child(seat) != current.child(seat)) { return true }
    }
  }

  false
}

test "every screen but the plan shows the class's number, with nothing cut short" (
  class_number: u32,
) {
  tour(class_number, (state, frame) => {
    screen = frame.text()
    expect not screen.contains("…")
    match state.stage {
      :reading_plan => {}
      :choosing_problem => expect screen.contains("Class {class_number}:")
      else => expect "{screen.lines()[0]} ".contains("Class {class_number} ")
    }
  })
}
