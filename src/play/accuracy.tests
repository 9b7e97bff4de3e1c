// In random lessons, what the classroom shows is true, and what it forecasts then happens.
import ../desks { Seat, seats }
import ../lesson { Lesson }
import ../notes
import ../player { Game, in_class, play_at_random }
import ../problem { Idea }
import ../roster
import ../words

test "whatever keys are pressed, a lesson goes as the screen said that it would" (
  class_number: u32,
) {
  play_at_random(class_number, (before, key, after) => {
    changes_partners = key == "c" and before.state.stage is :calling_talk(_)
    expect (after.lesson().pairing != before.lesson().pairing) == changes_partners
    expect_true_to_lesson(after)
    if not after.state.notice.is_empty() { expect after.lesson() == before.lesson() }
    if after.lesson().activities == before.lesson().activities {
      expect after.lesson().board == before.lesson().board
    } else {
      expect_as_forecast(before.lesson(), before.screen, after.lesson(), after.screen)
      expect_fair_to_children(before.lesson(), after.lesson(), after.screen)
    }
  })
}

test "letters that fill a child's desk are all shown" {
  game = in_class(17, 3).after_moves([
    :invite("Nao"),
    :invite("Taro"),
    :invite_erasing("Aoi", ["Nao"]),
    :invite_erasing("Mei", ["Taro"]),
    :invite_erasing("Ken", ["Aoi", "Mei"]),
    :invite("Hana"),
  ])

  expect game.shows("[^o^ Wataru ABCDEFX!Y^o^ Yui  ACD      ]")
  expect_true_to_lesson(game)
}

// Compares the facts that a player decides by with the lesson itself.
fn expect_true_to_lesson(game: Game) {
  expect not game.has_text_cut_short()

  (state, text) = (game.state, game.one_line())
  match state.stage {
    :choosing if state.lesson.hand().is_empty() => expect text.contains("No notebooks left")
    :choosing => expect_notebooks(state.lesson, state.selected_seat(), text)
    :making_room(marked) => expect_marks(state.lesson, marked, text)
    :calling_talk(work) => expect_topics(state.lesson, work, text)
    :listening => expect_reasons(state.lesson, text)
    else => return
  }

  following = if state.stage is :listening { "followed" } else { "would follow" }
  expect game.rows()
    .has("^o^ {following} ?_? lost -_- knew it n_n at the aim already !X believes X")
  expect game.shown_pairing() == state.lesson.pairing

  expect_desks(state.lesson, text)
  expect_board(state.lesson, game.screen)
}

fn spaced(ideas: [Idea]) -> Text { ideas.map(idea => idea.letter()).join(" ") }

fn expect_notebooks(current: Lesson, selected: Seat, text: Str) {
  expect text.contains("Only a talk fits now.") == (current.pile + current.saved).all(
    seat => current.notebooks[seat].minutes > current.minutes_left()
  )

  for seat in current.hand() {
    held = current.notebooks[seat]
    marker = if seat == selected { "▸" } else { "│" }
    slot = if current.saved.has(seat) { "Saved" } else { "Now" }
    expect text.contains(
      "{marker} {slot} {roster.name(seat)} {held.idea.letter()} {held.minutes} min"
    )
  }

  notebook = current.notebooks[selected]
  expect text.contains("{notebook.minutes} min, {notebook.panels} panels")

  short = spaced(current.problem.ways_to(notebook.idea, :short_step))
  long = spaced(current.problem.ways_to(notebook.idea, :long_step))
  expect text.contains("A short step from {short} │") == not short.is_empty()
  expect text.contains("A long step from {long} if") == not long.is_empty()
}

fn expect_marks(current: Lesson, marked: [Seat], text: Str) {
  for position, work in current.board {
    notebook = current.notebooks[work]
    mark = if marked.has(work) { "erase" } else { "keep" }
    title = "{notebook.idea.letter()} {current.problem.method(notebook.idea).title}"
    helps = Idea.all.filter(to => current.problem.ways_to(to, :long_step).has(notebook.idea))
    purpose = "for the long step to {spaced(helps)}"
    expect text.contains("│ {position + 1} {mark} {title} {notebook.panels} panels {purpose} │")
  }
}

fn expect_topics(current: Lesson, selected: Seat, text: Str) {
  for position, work in current.board {
    method = current.problem.method(current.idea_of(work))
    marker = if work == selected { "▸" } else { "│" }
    title = "{method.idea.letter()} {method.title} ({roster.name(work)})"
    is_used = current.activities.any(activity => activity.kind is :talk and activity.author == work)
    remark = if is_used { ", talked over already" } else { "" }
    expect text.contains("{marker} {position + 1} {title}{remark} │")
    if work == selected { expect text.contains("would follow.") == not is_used }
  }
}

// The three commonest reasons are given, each with its count.
fn expect_reasons(current: Lesson, text: Str) {
  var counts = Map<Text, Int>()
  for response in current.activities[current.activities.size - 1].responses {
    if response is :left_behind(obstacle) { counts.increment(words.reason(obstacle)) }
  }

  shown = counts.keys().filter(reason => text.contains("│ {counts[reason]} {reason}."))
  expect shown.map(reason => counts[reason]).sorted() == counts.values().sorted().last_items(3)
}

fn expect_desks(current: Lesson, text: Str) {
  expect text.contains(" {current.count_understanding(:g)} of 16 at the aim")
  for seat in seats {
    pupil = current.child(seat)
    var letters = pupil.understood.map(idea => idea.letter()).sorted().join("")
    if pupil.believes_mistake() { letters.add("!{pupil.wrote.letter()}") }

    // A desk has room for nine letters, and only the room that's left over is blank.
    gap = if letters.size < 9 { " " } else { "" }
    expect text.contains(" {roster.name(seat)} {letters}{gap}")
  }
}

// Each work is signed at the start of its own panels, which are 11 columns wide.
fn expect_board(current: Lesson, screen: Str) {
  signatures = current.board.map(work => {
    " ({roster.name(work)})".pad_end(11 * current.notebooks[work].panels - 1) + "│"
  })

  expect screen.replace(") to erase", ")         ").contains("║{signatures.join("")}")
}

// Compares the screens on either side of a presentation or a talk with what it did.
fn expect_as_forecast(before: Lesson, forecast: Str, after: Lesson, outcome: Str) {
  activity = after.activities[before.activities.size]
  for seat in seats {
    face = match activity.responses[seat] {
      :followed(_) | :helped(_) => "^o^"
      :already_knew => "-_-"
      :at_aim => "n_n"
      :left_behind(_) => "?_?"
    }

    desk = "{face} {roster.name(seat)}"
    expect forecast.contains(desk) and outcome.contains(desk)
  }

  followers = activity.responses.count(response => response is :followed(_) | :helped(_))
  expect forecast.contains("│ {followers} would follow.")
  expect outcome.contains("│ {followers} followed.")

  helped = words.names(seats.filter(seat => activity.responses[seat] is :helped(_)))
  expect forecast.contains("│ {helped} would need a partner.") == not helped.is_empty()
  expect outcome.contains("│ {helped} needed a partner.") == not helped.is_empty()

  is_talk = forecast.contains("Turn to your partner")
  if is_talk {
    expect (after.board, after.pile, after.saved) == (before.board, before.pile, before.saved)
  } else {
    unmarked = before.board.filter(work => not forecast.contains("({roster.name(work)}) to erase"))
    expect after.board == unmarked + [activity.author]
  }

  free_panels = 7 - after.board.sum(work => Int(after.notebooks[work].panels))
  spent = if is_talk { 1 } else { before.notebooks[activity.author].minutes }
  minutes = before.minutes_left() - spent
  expect outcome.contains(" {free_panels} of 7 panels free")
  expect outcome.contains(" {minutes} of {after.problem.minutes} minutes left")
}

// Compares what's said about the children with what they understand, and not with their responses.
fn expect_fair_to_children(before: Lesson, after: Lesson, outcome: Str) {
  step = before.activities.size
  shown = after.idea_of(after.activities[step].author)
  losses = notes.step_by_step(after)[step].lines.filter(line => line.tone is :loss)
  for seat in seats {
    name = roster.name(seat)
    knew = before.child(seat).understands(shown)
    knows = after.child(seat).understands(shown)
    needs_help = not knows and not before.child(seat).understands(:g)
    expect outcome.contains("?_? {name}") == needs_help
    expect losses.any(line => line.text.contains(name)) == needs_help
    expect outcome.contains("-_- {name}") == knew
    expect outcome.contains("^o^ {name}") == (knows and not knew)
  }
}
