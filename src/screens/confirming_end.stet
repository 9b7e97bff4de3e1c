// The question of whether to end the lesson early, which floats over the classroom.
import extra/term_ui as ui
import ../app { App }
import ./choosing

pub fn show(edit state: App) {
  draw(state)
  take_keys(edit state)
}

fn take_keys(edit state: App) {
  if ui.is_pressed(:char('y'), help: "end it") { state.end_lesson() }
  if ui.is_pressed(:char('n'), help: "keep teaching") or ui.is_pressed(:escape) {
    state.go_to(:choosing)
  }
}

fn draw(state: App) {
  choosing.draw(state)
  ui.overlay(:center, () => ui.panel("End the lesson?", padding: (2, 1), () => {
    ui.label("You have {state.lesson.minutes_left().with_noun("minute", "minutes")} left.")
  }))
}
