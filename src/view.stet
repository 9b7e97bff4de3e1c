// Chooses the screen, and draws what all of the screens share.
import extra/term_ui as ui
import ./app { App }
import ./screens/calling_talk
import ./screens/choosing
import ./screens/confirming_end
import ./screens/listening
import ./screens/making_room
import ./screens/menu
import ./screens/plan
import ./screens/review
import ./screens/styles

const columns_needed = 80
const rows_needed = 24

pub fn show(edit state: App) {
  ui.with_size((columns, rows) => {
    if columns < columns_needed or rows < rows_needed {
      ui.text(
        "The classroom needs a terminal of {columns_needed} by {rows_needed}. Press q to quit."
      )
    } else {
      ui.row(height: :fill, () => {
        ui.spacer()
        ui.column(width: :fixed(columns_needed), () => show_stage(edit state))
        ui.spacer()
      })
    }
  })

  if ui.is_pressed(:char('q'), help: "quit") { ui.quit() }
}

fn show_stage(edit state: App) {
  match state.stage {
    :choosing_problem => menu.show(edit state)
    :reading_plan => plan.show(edit state)
    :choosing => choosing.show(edit state)
    :making_room(marked) => making_room.show(edit state, copy marked)
    :calling_talk(work) => calling_talk.show(edit state, work)
    :listening => listening.show(edit state)
    :confirming_end => confirming_end.show(edit state)
    :reviewing(page, rehearsed) => review.show(edit state, page, rehearsed)
  }

  // The plan needs every row, and refuses no key.
  if state.stage is not :reading_plan {
    ui.label(state.notice, style: styles.warning, width: :fill)
  }

  ui.key_help()
}
