import colors { ColorSupport }
import extra/tui
import ./desks { Seat, class_size, seats }
import ./lesson { Lesson }
import ./notes
import ./player {
  Game, at_menu, down, in_class, in_sample_class, play_at_random, wataru_waits_for_room,
}
import ./problem { Idea }
import ./record { Activity }
import ./rehearsal
import ./roster
import ./samples { sample_lesson }
import ./words

test "whatever keys are pressed, a lesson goes as the screen said that it would" (
  class_number: u32,
) {
  play_at_random(class_number, (before, key, after) => {
    changes_partners = key == "c" and before.state.stage is :calling_talk(_)
    expect (after.lesson().pairing != before.lesson().pairing) == changes_partners
    expect_true_to_lesson(after)
    if not after.state.notice.is_empty() { expect after.lesson() == before.lesson() }
    if after.lesson().activities == before.lesson().activities {
      expect after.lesson().board == before.lesson().board
    } else {
      expect_as_forecast(before.lesson(), before.screen, after.lesson(), after.screen)
      expect_fair_to_children(before.lesson(), after.lesson(), after.screen)
    }
  })
}

// Compares the facts that a player decides by with the lesson itself.
fn expect_true_to_lesson(game: Game) {
  expect not game.has_text_cut_short()

  (state, text) = (game.state, game.one_line())
  match state.stage {
    :choosing if state.lesson.hand().is_empty() => expect text.contains("No notebooks left")
    :choosing => expect_notebooks(state.lesson, state.selected_seat(), text)
    :making_room(marked) => expect_marks(state.lesson, marked, text)
    :calling_talk(work) => expect_topics(state.lesson, work, text)
    :listening => expect_reasons(state.lesson, text)
    else => return
  }

  following = if state.stage is :listening { "followed" } else { "would follow" }
  expect game.rows()
    .has("^o^ {following} ?_? lost -_- knew it n_n at the aim already !X believes X")
  expect game.shown_pairing() == state.lesson.pairing

  expect_desks(state.lesson, text)
  expect_board(state.lesson, game.screen)
}

fn spaced(ideas: [Idea]) -> Text { ideas.map(idea => idea.letter()).join(" ") }

fn expect_notebooks(current: Lesson, selected: Seat, text: Str) {
  expect text.contains("Only a talk fits now.") == (current.pile + current.saved).all(
    seat => current.notebooks[seat].minutes > current.minutes_left()
  )

  for seat in current.hand() {
    held = current.notebooks[seat]
    marker = if seat == selected { "▸" } else { "│" }
    slot = if current.saved.has(seat) { "Saved" } else { "Now" }
    expect text.contains(
      "{marker} {slot} {roster.name(seat)} {held.idea.letter()} {held.minutes} min"
    )
  }

  notebook = current.notebooks[selected]
  expect text.contains("{notebook.minutes} min, {notebook.panels} panels")

  short = spaced(current.problem.ways_to(notebook.idea, :short_step))
  long = spaced(current.problem.ways_to(notebook.idea, :long_step))
  expect text.contains("A short step from {short} │") == not short.is_empty()
  expect text.contains("A long step from {long} if") == not long.is_empty()
}

fn expect_marks(current: Lesson, marked: [Seat], text: Str) {
  for position, work in current.board {
    notebook = current.notebooks[work]
    mark = if marked.has(work) { "erase" } else { "keep" }
    title = "{notebook.idea.letter()} {current.problem.method(notebook.idea).title}"
    helps = Idea.all.filter(to => current.problem.ways_to(to, :long_step).has(notebook.idea))
    purpose = "for the long step to {spaced(helps)}"
    expect text.contains("│ {position + 1} {mark} {title} {notebook.panels} panels {purpose} │")
  }
}

fn expect_topics(current: Lesson, selected: Seat, text: Str) {
  for position, work in current.board {
    method = current.problem.method(current.idea_of(work))
    marker = if work == selected { "▸" } else { "│" }
    title = "{method.idea.letter()} {method.title} ({roster.name(work)})"
    is_used = current.activities.any(activity => activity.kind is :talk and activity.author == work)
    remark = if is_used { ", talked over already" } else { "" }
    expect text.contains("{marker} {position + 1} {title}{remark} │")
    if work == selected { expect text.contains("would follow.") == not is_used }
  }
}

// The three commonest reasons are given, each with its count.
fn expect_reasons(current: Lesson, text: Str) {
  var counts = Map<Text, Int>()
  for response in current.activities[current.activities.size - 1].responses {
    if response is :left_behind(obstacle) { counts.increment(words.reason(obstacle)) }
  }

  shown = counts.keys().filter(reason => text.contains("│ {counts[reason]} {reason}."))
  expect shown.map(reason => counts[reason]).sorted() == counts.values().sorted().last_items(3)
}

fn expect_desks(current: Lesson, text: Str) {
  expect text.contains(" {current.count_understanding(:g)} of 16 at the aim")
  for seat in seats {
    pupil = current.child(seat)
    var letters = pupil.understood.map(idea => idea.letter()).sorted().join("")
    if pupil.believes_mistake() { letters.add("!{pupil.wrote.letter()}") }
    expect text.contains(" {roster.name(seat)} {letters} ")
  }
}

// Each work is signed at the start of its own panels, which are 11 columns wide.
fn expect_board(current: Lesson, screen: Str) {
  signatures = current.board.map(work => {
    " ({roster.name(work)})".pad_end(11 * current.notebooks[work].panels - 1) + "│"
  })

  expect screen.replace(") to erase", ")         ").contains("║{signatures.join("")}")
}

// Compares the screens on either side of a presentation or a talk with what it did.
fn expect_as_forecast(before: Lesson, forecast: Str, after: Lesson, outcome: Str) {
  activity = after.activities[before.activities.size]
  for seat in seats {
    face = match activity.responses[seat] {
      :followed(_) | :helped(_) => "^o^"
      :already_knew => "-_-"
      :at_aim => "n_n"
      :left_behind(_) => "?_?"
    }

    desk = "{face} {roster.name(seat)}"
    expect forecast.contains(desk) and outcome.contains(desk)
  }

  followers = activity.responses.count(response => response is :followed(_) | :helped(_))
  expect forecast.contains("│ {followers} would follow.")
  expect outcome.contains("│ {followers} followed.")

  helped = words.names(seats.filter(seat => activity.responses[seat] is :helped(_)))
  expect forecast.contains("│ {helped} would need a partner.") == not helped.is_empty()
  expect outcome.contains("│ {helped} needed a partner.") == not helped.is_empty()

  is_talk = forecast.contains("Turn to your partner")
  if is_talk {
    expect (after.board, after.pile, after.saved) == (before.board, before.pile, before.saved)
  } else {
    unmarked = before.board.filter(work => not forecast.contains("({roster.name(work)}) to erase"))
    expect after.board == unmarked + [activity.author]
  }

  free_panels = 7 - after.board.sum(work => Int(after.notebooks[work].panels))
  spent = if is_talk { 1 } else { before.notebooks[activity.author].minutes }
  minutes = before.minutes_left() - spent
  expect outcome.contains(" {free_panels} of 7 panels free")
  expect outcome.contains(" {minutes} of {after.problem.minutes} minutes left")
}

// Compares what's said about the children with what they understand, and not with their responses.
fn expect_fair_to_children(before: Lesson, after: Lesson, outcome: Str) {
  step = before.activities.size
  shown = after.idea_of(after.activities[step].author)
  losses = notes.step_by_step(after)[step].lines.filter(line => line.tone is :loss)
  for seat in seats {
    name = roster.name(seat)
    knew = before.child(seat).understands(shown)
    knows = after.child(seat).understands(shown)
    needs_help = not knows and not before.child(seat).understands(:g)
    expect outcome.contains("?_? {name}") == needs_help
    expect losses.any(line => line.text.contains(name)) == needs_help
    expect outcome.contains("-_- {name}") == knew
    expect outcome.contains("^o^ {name}") == (knows and not knew)
  }
}

test "the longest class number crowds nothing out" {
  game = at_menu(4294967295).after(down.repeat(each(0..4)) + "\r\r")
  chosen = game.lesson().problem
  top = game.rows()[0]
  expect top.starts_with("Class 4294967295 Grade {chosen.grade}: {chosen.expression} ")
  expect top.contains(" {chosen.minutes} of {chosen.minutes} minutes left ")
  expect top.count("●") + top.count("○") == chosen.minutes
  expect game.shows(chosen.story) and not game.has_text_cut_short()
}

test "any keys can be pressed on any screen, and nothing is cut off" (
  class_number: u32,
  choices: List<u8>,
) {
  // Thousands of keys can end hundreds of lessons, and the adviser searches after each.
  set_time_limit(5m)

  var game = at_menu(class_number)
  for choice in choices {
    events = game.active_events().filter(event => event != :key(:char('q'), :plain))
    game = game.after_event(events[choice % events.size])
    expect not game.has_text_cut_short()
  }
}

test "every screen of a well-taught lesson fits in 80 by 24" {
  var game = at_menu(u32(each(1..4)), each(0..4))
  order = rehearsal.best_lesson(game.state.dealt).activities
  while game.state.stage is not :reviewing(_, _) {
    game = game.after(next_key(game.state, order))
    expect not game.has_text_cut_short()
  }

  expect game.shows("A beautiful lesson.") and game.lesson().activities == order
}

test "every notebook, and whatever is said about it, fits in 80 by 24" {
  start = in_class(u32(each(1..4)), each(0..4))
  for position in 0..class_size {
    var game = start

    // The notebook before this one is presented too, so that there's work to compare with.
    for keys in ["m".repeat(max(position - 1, 0)), if position > 0 { "i\r" } else { "" }, "i"] {
      game = game.after(keys)
      expect not game.has_text_cut_short()
    }
  }
}

// Returns the key that a player would press to take these steps in this order.
fn next_key(state: App, order: [Activity]) -> Text {
  if state.stage is :confirming_end { return "y" }
  if state.stage is not :choosing | :calling_talk(_) { return "\r" }

  wanted = order.get(state.lesson.activities.size) else return "e"
  if wanted.kind is :talk {
    position = state.lesson.board.find(wanted.author) else panic("that work isn't up")
    is_other_selected = state.stage is :calling_talk(work) and work != wanted.author
    return if is_other_selected { "{position + 1}" } else { "t" }
  }

  if state.selected_seat() == wanted.author { return "i" }
  if state.lesson.saved.has(wanted.author) { return down }
  if order.any(activity => activity.author == state.selected_seat()) { "s" } else { "m" }
}

test "a screen of any size can be drawn" (columns: u8, rows: u8) {
  var game = Game.new(in_sample_class().state, (Int(columns), Int(rows)))
  for keys in ["p", "pi", "\rey"] { game = game.after(keys) }
}

test "a small terminal gets a message, the lesson waits, and q still quits" {
  game = Game.new(in_sample_class().state, (79, 24)).after("i")
  expect game.shows("needs a terminal of 80 by 24") and game.lesson() == sample_lesson()
  expect game.after("q").has_quit()
}

// Returns the frame's text in the styles that a terminal with these colors is sent.
fn as_shown(frame: tui.Frame, palette: ColorSupport) -> List<tui.Run> {
  var display = tui.Display.new(tui.Modes { palette }), terminal = tui.Pane.new(80, 24, 0)
  _ = terminal.push(display.draw(frame))
  terminal.frame(0).runs().flat_map(row => row.filter(run => not run.text.is_blank()))
}

test "names, lines, free panels and marked work can be seen with 16 colors, 256 or none" {
  game = at_menu(42).after("\r\rsmi\r{down}i\ri")
  runs = as_shown(game.frame, each(:ansi16, :ansi256, :no_color))

  marked: [Str] = ["X Flip the ones", "3 - 9 won't go", "9 - 3 = 6", "10 + 6 = 16"]
  for text in marked + ["4 are left", "(Taro)", "(Aoi) to erase", "│", "·"] {
    found = runs.filter(run => run.text.contains(text)).map(run => run.style)
    expect not found.is_empty()
    expect found.all(style => style.background is :usual or style.color != style.background)
    expect found.all(style => style.strike == marked.has(text))
  }
}

// A bright color counts as the ordinary one, since terminals show the two much alike, or the same.
fn hue(color: tui.Color, usual: tui.Color) -> tui.Color {
  hues: [tui.Color; 8] = [:black, :red, :green, :yellow, :blue, :magenta, :cyan, :white]
  match color {
    :usual => usual
    :numbered(number) if number < 16 => hues[number % 8]
    else => color
  }
}

test "no text on any screen has its background's hue, on a dark terminal or a light one" (
  class_number: u32,
) {
  set_time_limit(5m)  // Every screen is played on two terminals.

  var unreadable = Set<Text>()
  play_at_random(class_number, (_, _, game) => {
    for run in as_shown(game.frame, :ansi16) + as_shown(game.frame, :ansi256) {
      if hue(run.style.color, :white) == hue(run.style.background, :black)
          or hue(run.style.color, :black) == hue(run.style.background, :white) {
        _ = unreadable.add("{run.style.color} on {run.style.background}")
      }
    }
  })

  expect unreadable.keys() == []
}

test "the marks are kept while the terminal is too small" {
  game = at_menu(42).after("\r\r{wataru_waits_for_room}")
  small = game.resized((80, 23))
  expect small.one_line().trim() == "The classroom needs a terminal of 80 by 24. Press q to quit."
  expect small.after("i").screen == small.screen
  expect small.after("i").resized((80, 24)).screen == game.screen
}

test "on a larger terminal, the classroom is the same, at the top and in the middle" {
  usual = at_menu(42).after("\r\r")
  large = at_menu(42).resized((120, 40)).after("\r\r")
  rows = large.screen.lines()
  for position, row in usual.screen.lines() {
    expect rows[position] == (" ".repeat(20) + row).trim_end()
  }

  expect rows[24..].all(row => row.is_blank())
}
