// The teacher's notebooks, and the choice of what to do next.
import extra/term_ui as ui
import extra/tui { Run, Style }
import ../app { App }
import ../desks { Seat }
import ../lesson { Lesson, max_saved }
import ../problem { Idea }
import ../record { Activity }
import ../roster
import ../words
import ./classroom { Scene }
import ./styles { run }

pub fn show(edit state: App) {
  draw(state)
  take_keys(edit state)
}

fn take_keys(edit state: App) {
  if not state.lesson.hand().is_empty() { take_notebook_keys(edit state) }
  if ui.is_pressed(:char('t'), help: "talk") { state.call_talk() }
  if ui.is_pressed(:char('p'), help: "plan and rules") { state.go_to(:reading_plan) }
  if ui.is_pressed(:char('e'), help: "end lesson") { state.go_to(:confirming_end) }
}

fn take_notebook_keys(edit state: App) {
  if ui.is_pressed(:char('i'), help: "invite") { state.invite() }
  if ui.is_pressed(:char('s'), help: "save") { state.save() }
  if ui.is_pressed(:char('m'), help: "move on") { state.move_on() }
  if ui.is_pressed(:down) { state.move_selection(1) }
  if ui.is_pressed(:up) { state.move_selection(-1) }
}

pub fn draw(state: App) {
  match state.notebooks_left() {
    :some_fit => show_notebooks(state, only_talk_fits: false)
    :none_fit => show_notebooks(state, only_talk_fits: true)
    :none_left => show_empty_hands(state)
  }
}

fn show_notebooks(state: App, only_talk_fits: Bool) {
  seat = state.selected_seat()
  forecast = state.forecast()
  spending = state.lesson.notebooks[seat].minutes
  scene = Scene { activity: forecast, spending, has_talk_hint: only_talk_fits }
  classroom.show(state, scene, () => {
    show_hand(state.lesson, seat, only_talk_fits)
    show_notebook(state.lesson, forecast)
  })
}

fn show_empty_hands(state: App) {
  classroom.show(state, Scene {}, () => classroom.panel("No notebooks left", () => {
    ui.label("A talk about work on the board would still bring somebody a new idea.")
    ui.label("Press t to call a talk, or e to end the lesson.")
    ui.label("If nobody would follow, try changing partners as you call it.")
  }))
}

fn show_hand(current: Lesson, selected: Seat, only_talk_fits: Bool) {
  classroom.panel("Notebooks ↑↓", width: :fixed(27), () => {
    show_slot(current, "Now", current.pile.first(), selected)
    for slot in 0..max_saved {
      show_slot(current, "Saved", current.saved.get(slot), selected)
    }

    // The teacher has walked among the desks, and knows what's coming but not in what order.
    to_come = current.to_come().map(seat => current.idea_of(seat)).sorted_by(idea => Int(idea))
    ui.spacer()
    if only_talk_fits { ui.label("Only a talk fits now.", style: styles.warning) }

    ui.label("{to_come.size} still to come", style: styles.muted)
    ui.styled_text(to_come.map(idea => styles.letter(idea)), wraps: false)
  })
}

fn show_slot(current: Lesson, title: Str, holds: Seat?, selected: Seat) {
  seat = holds else return ui.label("  {title.pad_end(6)}-", style: styles.muted)
  notebook = current.notebooks[seat]
  marker = if seat == selected { "▸" } else { " " }
  style = Style { reverse: seat == selected }
  ui.styled_text(
    runs: [
      run("{marker} {title.pad_end(6)}{roster.name(seat).pad_end(7)}", style),
      run(notebook.idea.letter(), Style {
        ..styles.of_idea(notebook.idea),
        reverse: style.reverse,
      }),
      run(" {notebook.minutes} min ", style),
    ],
    wraps: false,
  )
}

fn show_notebook(current: Lesson, forecast: Activity) {
  notebook = current.notebooks[forecast.author]
  method = current.problem.method(notebook.idea)
  classroom.panel("{roster.name(forecast.author)}'s notebook", () => {
    ui.row(() => {
      ui.label("{notebook.idea.letter()} {method.title}", style: styles.of_idea(notebook.idea))
      if notebook.idea.is_mistake() { ui.label(" (wrong)") }
      ui.spacer()
      ui.label("{notebook.minutes} min, {notebook.panels} panels")
    })

    for line in method.work { ui.label("  {line}") }
    ui.spacer()
    ui.styled_text(ways_in(current, notebook.idea))
    ui.row(() => {
      ui.label(forecast_sentence(current, forecast), style: styles.heading)
      ui.spacer()
      if current.is_last_of_its_kind(forecast.author) {
        ui.label("The last {notebook.idea.letter()}", style: styles.warning)
      }
    })
  })
}

fn ways_in(current: Lesson, idea: Idea) -> List<Run> {
  short = current.problem.ways_to(idea, :short_step)
  long = current.problem.ways_to(idea, :long_step)
  var runs = List<Run>()
  if not short.is_empty() {
    runs += [run("A short step from ")] + styles.letters(short) + [run("\n")]
  }

  if not long.is_empty() {
    runs += [run("A long step from ")] + styles.letters(long) + [run("if it's on the board")]
  }

  runs
}

fn forecast_sentence(current: Lesson, forecast: Activity) -> Text {
  if not current.has_time_for(forecast.author) { return "There isn't time for this one." }
  erased = current.board.filter(seat => not forecast.beside.has(seat))
  letters = words.letters(erased.map(seat => current.idea_of(seat)))
  condition: Text = if erased.is_empty() { "" } else { ", if you erase {letters}" }
  "{forecast.followers().size} would follow{condition}."
}
