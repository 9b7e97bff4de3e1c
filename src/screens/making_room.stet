// The choice of what to erase, when there's no room for the child who was invited.
import extra/term_ui as ui
import ../app { App }
import ../desks { Seat }
import ../lesson { Lesson }
import ../problem { Idea }
import ../roster
import ./classroom { Scene, number_keys }
import ./styles { run }

pub fn show(edit state: App, marked: [Seat]) {
  draw(state, marked)
  take_keys(edit state)
}

fn take_keys(edit state: App) {
  for position, work in copy state.lesson.board {
    if ui.is_pressed(:char(number_keys[position])) { state.toggle_mark(work) }
  }

  if ui.is_pressed(:char('i'), help: "erase and invite") or ui.is_pressed(:enter) { state.invite() }
  if ui.is_pressed(:escape, help: "go back") { state.go_to(:choosing) }
}

fn draw(state: App, marked: [Seat]) {
  seat = state.selected_seat()
  notebook = state.lesson.notebooks[seat]
  forecast = state.forecast()
  scene = Scene { activity: forecast, spending: notebook.minutes, marked }
  title = "{roster.name(seat)} needs {notebook.panels} panels for {notebook.idea.letter()}"
  classroom.show(state, scene, () => classroom.panel(title, () => {
    ui.label("Press a number to keep or erase that work.")
    for position, work in state.lesson.board { show_mark(state.lesson, position, work, marked) }
    ui.spacer()
    has_room = state.lesson.has_room_for(seat, marked)
    outcome: Text = if has_room {
      "{forecast.followers().size} would follow."
    } else {
      "No room yet."
    }

    ui.label(outcome, style: styles.heading)
  }))
}

fn show_mark(current: Lesson, position: Size, work: Seat, marked: [Seat]) {
  notebook = current.notebooks[work]
  helps = Idea.all.filter(idea => current.problem.reach(notebook.idea, idea) == :long_step)
  ui.styled_text(
    [
      run("{number_keys[position]}  ", styles.heading),
      if marked.has(work) { run("erase  ", styles.warning) } else { run("keep   ") },
      styles.letter(notebook.idea),
      run(" {current.problem.method(notebook.idea).title.pad_end(20)}{notebook.panels} panels   "),
      run("for the long step to ", styles.muted),
    ] + styles.letters(helps),
    wraps: false,
  )
}
