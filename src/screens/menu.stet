// The title, and the choice of lesson.
import extra/term_ui as ui
import extra/tui { Style }
import ../app { App }
import ../catalog
import ./styles

const welcome = """
  Today your colleagues are lining the back wall with their clipboards. Your class has solved one problem in many different ways, and now it's time to share.

  Choose who goes to the board, and in what order, so that each idea gives the others a step toward the next.
  """

pub fn show(edit state: App) {
  ui.column(height: :fill, gap: 1, padding: (4, 1), () => {
    ui.label("W H O   G O E S   T O   T H E   B O A R D", style: styles.good, align: :center)
    ui.label("^o^   ?_?   -_-   ^o^   ^o^   ?_?", style: styles.muted, align: :center)
    ui.text(welcome)
    ui.panel("Class {state.class_number}: choose a lesson ↑↓", padding: (1, 0), () => {
      for position, problem in catalog.problems {
        is_chosen = position == state.problem_number
        marker = if is_chosen { "▸" } else { " " }
        text = "{marker} Grade {problem.grade}    {problem.expression}"
        ui.label(text, style: Style { reverse: is_chosen })
      }
    })

    ui.text(state.lesson.problem.story)
  })

  if ui.is_pressed(:down) { state.turn_problem(1) }
  if ui.is_pressed(:up) { state.turn_problem(-1) }
  if ui.is_pressed(:enter, help: "teach") { state.go_to(:reading_plan) }
  if ui.is_pressed(:char('n'), help: "next class") { state.next_class() }
}
