// The classroom, and the keys that run the lesson.
import extra/term_ui as ui
import extra/tui { Run, Style }
import ../app { App }
import ../desks { Seat }
import ../lesson { Lesson, max_saved, talk_minutes }
import ../problem { Idea, board_panels }
import ../record { Activity }
import ../roster
import ../words
import ./classroom { Scene }
import ./styles { run }

const number_keys: [Char; board_panels] = ['1', '2', '3', '4', '5', '6', '7']

fn show_classroom(state: App) {
  match state.notebooks_left() {
    :some_fit => show_notebooks(state, only_talk_fits: false)
    :none_fit => show_notebooks(state, only_talk_fits: true)
    :none_left => show_empty_hands(state)
  }
}

fn show_notebooks(state: App, only_talk_fits: Bool) {
  seat = state.selected_seat()
  forecast = state.forecast()
  spending = state.lesson.notebooks[seat].minutes
  scene = Scene { activity: forecast, spending, has_talk_hint: only_talk_fits }
  classroom.show(state, scene, () => {
    show_hand(state.lesson, seat, only_talk_fits)
    show_notebook(state.lesson, forecast)
  })
}

fn show_empty_hands(state: App) {
  classroom.show(state, Scene {}, () => classroom.panel("No notebooks left", () => {
    ui.label("A talk about work on the board would still bring somebody a new idea.")
    ui.label("Press t to call a talk, or e to end the lesson.")
    ui.label("If nobody would follow, try changing partners as you call it.")
  }))
}

pub fn show_choice(edit state: App) {
  show_classroom(state)
  if not state.lesson.hand().is_empty() { take_notebook_keys(edit state) }
  if ui.is_pressed(:char('t'), help: "talk") { state.call_talk() }
  if ui.is_pressed(:char('p'), help: "plan and rules") { state.go_to(:reading_plan) }
  if ui.is_pressed(:char('e'), help: "end lesson") { state.go_to(:confirming_end) }
}

fn take_notebook_keys(edit state: App) {
  if ui.is_pressed(:char('i'), help: "invite") { state.invite() }
  if ui.is_pressed(:char('s'), help: "save") { state.save() }
  if ui.is_pressed(:char('m'), help: "move on") { state.move_on() }
  if ui.is_pressed(:down) { state.move_selection(1) }
  if ui.is_pressed(:up) { state.move_selection(-1) }
}

pub fn show_end_question(edit state: App) {
  show_classroom(state)
  ui.overlay(:center, () => ui.panel("End the lesson?", padding: (2, 1), () => {
    ui.label("You have {state.lesson.minutes_left().with_noun("minute", "minutes")} left.")
  }))

  if ui.is_pressed(:char('y'), help: "end it") { state.end_lesson() }
  if ui.is_pressed(:char('n'), help: "keep teaching") or ui.is_pressed(:escape) {
    state.go_to(:choosing)
  }
}

pub fn show_erasing(edit state: App, marked: [Seat]) {
  seat = state.selected_seat()
  notebook = state.lesson.notebooks[seat]
  forecast = state.forecast()
  scene = Scene { activity: forecast, spending: notebook.minutes, marked }
  title = "{roster.name(seat)} needs {notebook.panels} panels for {notebook.idea.letter()}"
  classroom.show(state, scene, () => classroom.panel(title, () => {
    ui.label("Press a number to keep or erase that work.")
    for position, work in state.lesson.board { show_mark(state.lesson, position, work, marked) }
    ui.spacer()
    has_room = state.lesson.has_room_for(seat, marked)
    outcome: Text = if has_room {
      "{forecast.followers().size} would follow."
    } else {
      "No room yet."
    }

    ui.label(outcome, style: styles.heading)
  }))

  for position, work in copy state.lesson.board {
    if ui.is_pressed(:char(number_keys[position])) { state.toggle_mark(work) }
  }

  if ui.is_pressed(:char('i'), help: "erase and invite") or ui.is_pressed(:enter) { state.invite() }
  if ui.is_pressed(:escape, help: "go back") { state.go_to(:choosing) }
}

pub fn show_talk_choice(edit state: App, selected: Seat) {
  forecast = state.talk_forecast()
  scene = Scene {
    activity: forecast,
    spending: if forecast is none { 0 } else { talk_minutes },
    has_talk_hint: state.notebooks_left() is not :some_fit,
  }

  classroom.show(state, scene, () => classroom.panel("Turn to your partner", () => {
    ui.label("Press a number to choose the work to talk over. A talk takes {talk_minutes} minute.")
    for position, work in state.lesson.board { show_topic(state.lesson, position, work, selected) }
    ui.spacer()
    if forecast is some(talk) {
      ui.label("{talk.followers().size} would follow.", style: styles.heading)
      if not talk.helped().is_empty() {
        ui.label("{words.names(talk.helped())} would need a partner.")
      }
    }
  }))

  for position, work in copy state.lesson.board {
    if ui.is_pressed(:char(number_keys[position])) { state.go_to(:calling_talk(work)) }
  }

  if ui.is_pressed(:char('t'), help: "hold the talk") { state.hold_talk() }
  if ui.is_pressed(:char('c'), help: "change partners") { state.change_partners() }
  if ui.is_pressed(:escape, help: "go back") { state.go_to(:choosing) }
}

pub fn show_reaction(edit state: App) {
  activity = state.lesson.activities.last()
    else panic("the class only listens after a presentation or a talk")
  method = state.lesson.problem.method(state.lesson.idea_of(activity.author))
  author = roster.name(activity.author)
  (title, opening) = match activity.kind {
    :presentation => ("{author} at the board", "{author}: \"{method.explanation}\"")
    :talk => (
      "Partners talk over {author}'s {method.idea.letter()}",
      "You: \"Look at {author}'s work again, and talk it over with your partner.\"",
    )
  }

  scene = Scene { activity, tense: :outcome }
  classroom.show(state, scene, () => classroom.panel(title, () => {
    ui.text(opening)
    ui.text(words.reaction(state.lesson, activity))
    ui.spacer()
    ui.label("{activity.followers().size} followed.", style: styles.heading)
    if not activity.helped().is_empty() {
      ui.label("{words.names(activity.helped())} needed a partner.")
    }

    // The colleagues' notes have every reason, and there's room here for the main ones.
    for (obstacle, children) in words.left_behind(activity).first_items(3) {
      ui.label("{children.size} {words.reason(obstacle)}.", style: styles.muted)
    }
  }))

  if ui.is_pressed(:enter, help: "carry on") or ui.is_pressed(:char(' ')) { state.carry_on() }
}

fn show_mark(current: Lesson, position: Size, work: Seat, marked: [Seat]) {
  notebook = current.notebooks[work]
  helps = Idea.all.filter(idea => current.problem.reach(notebook.idea, idea) == :long_step)
  ui.styled_text(
    [
      run("{number_keys[position]}  ", styles.heading),
      if marked.has(work) { run("erase  ", styles.warning) } else { run("keep   ") },
      styles.letter(notebook.idea),
      run(" {current.problem.method(notebook.idea).title.pad_end(20)}{notebook.panels} panels   "),
      run("for the long step to ", styles.muted),
    ] + styles.letters(helps),
    wraps: false,
  )
}

fn show_topic(current: Lesson, position: Size, work: Seat, selected: Seat) {
  idea = current.idea_of(work)
  marker = if work == selected { "▸" } else { " " }
  title = "{idea.letter()} {current.problem.method(idea).title} ({roster.name(work)})"
  remark = if current.talk_refusal(work) == :talked_over { ", talked over already" } else { "" }
  ui.label("{marker} {number_keys[position]}  {title}{remark}", style: Style {
    reverse: work == selected,
  })
}

fn show_hand(current: Lesson, selected: Seat, only_talk_fits: Bool) {
  classroom.panel("Notebooks ↑↓", width: :fixed(27), () => {
    show_slot(current, "Now", current.pile.first(), selected)
    for slot in 0..max_saved {
      show_slot(current, "Saved", current.saved.get(slot), selected)
    }

    // The teacher has walked among the desks, and knows what's coming but not in what order.
    to_come = current.to_come().map(seat => current.idea_of(seat)).sorted_by(idea => Int(idea))
    ui.spacer()
    if only_talk_fits { ui.label("Only a talk fits now.", style: styles.warning) }

    ui.label("{to_come.size} still to come", style: styles.muted)
    ui.styled_text(to_come.map(idea => styles.letter(idea)), wraps: false)
  })
}

fn show_slot(current: Lesson, title: Str, holds: Seat?, selected: Seat) {
  seat = holds else return ui.label("  {title.pad_end(6)}-", style: styles.muted)
  notebook = current.notebooks[seat]
  marker = if seat == selected { "▸" } else { " " }
  style = Style { reverse: seat == selected }
  ui.styled_text(
    runs: [
      run("{marker} {title.pad_end(6)}{roster.name(seat).pad_end(7)}", style),
      run(notebook.idea.letter(), Style {
        ..styles.of_idea(notebook.idea),
        reverse: style.reverse,
      }),
      run(" {notebook.minutes} min ", style),
    ],
    wraps: false,
  )
}

fn show_notebook(current: Lesson, forecast: Activity) {
  notebook = current.notebooks[forecast.author]
  method = current.problem.method(notebook.idea)
  classroom.panel("{roster.name(forecast.author)}'s notebook", () => {
    ui.row(() => {
      ui.label("{notebook.idea.letter()} {method.title}", style: styles.of_idea(notebook.idea))
      if notebook.idea.is_mistake() { ui.label(" (wrong)") }
      ui.spacer()
      ui.label("{notebook.minutes} min, {notebook.panels} panels")
    })

    for line in method.work { ui.label("  {line}") }
    ui.spacer()
    ui.styled_text(ways_in(current, notebook.idea))
    ui.row(() => {
      ui.label(forecast_sentence(current, forecast), style: styles.heading)
      ui.spacer()
      if current.is_last_of_its_kind(forecast.author) {
        ui.label("The last {notebook.idea.letter()}", style: styles.warning)
      }
    })
  })
}

fn ways_in(current: Lesson, idea: Idea) -> List<Run> {
  short = current.problem.ways_to(idea, :short_step)
  long = current.problem.ways_to(idea, :long_step)
  var runs = List<Run>()
  if not short.is_empty() {
    runs += [run("A short step from ")] + styles.letters(short) + [run("\n")]
  }

  if not long.is_empty() {
    runs += [run("A long step from ")] + styles.letters(long) + [run("if it's on the board")]
  }

  runs
}

fn forecast_sentence(current: Lesson, forecast: Activity) -> Text {
  if not current.has_time_for(forecast.author) { return "There isn't time for this one." }
  erased = current.board.filter(seat => not forecast.beside.has(seat))
  letters = words.letters(erased.map(seat => current.idea_of(seat)))
  condition: Text = if erased.is_empty() { "" } else { ", if you erase {letters}" }
  "{forecast.followers().size} would follow{condition}."
}
