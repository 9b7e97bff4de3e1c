// What every screen of a lesson shares: the header, the board, the seating chart and the panels.
import extra/term_ui as ui
import ../app { App }
import ../desks { Seat }
import ../problem { board_panels }
import ../record { Activity }
import ./blackboard
import ./seating { Tense }
import ./styles

const lower_rows = 9

// These choose a work by its position on the board.
pub const number_keys: [Char; board_panels] = ['1', '2', '3', '4', '5', '6', '7']

// What differs from one screen to the next, apart from its own panels.
pub data Scene {
  // The presentation or the talk that the children's faces are about.
  activity: Activity? = none,
  tense: Tense = :forecast,
  // The minutes that the selected move would take.
  spending: Int = 0,
  // The work that's about to be erased.
  marked: List<Seat> = [],
  has_talk_hint: Bool = false,
}

// `panels` draws the screen's own panels, which go in a row below the seating chart.
pub fn show(state: App, scene: Scene, panels: fn()) {
  blackboard.show_header(state.class_number, state.lesson, scene.spending)
  blackboard.show(state.lesson, scene.marked)
  seating.show(state.lesson, scene.activity, scene.tense)
  ui.row(height: :fixed(lower_rows), () => {
    if scene.has_talk_hint { show_talk_hint() }
    panels()
  })
}

pub fn panel(title: Str, width: ui.Length = :fill, contents: fn()) {
  ui.panel(title, width: width, padding: (1, 0), contents)
}

// No row is free for the hint, so it floats over the panels' bottom border. It hangs from a column
// that has no width, and ends just above that border.
fn show_talk_hint() {
  hint = " A talk would still help. If nobody would follow, try changing partners. "
  ui.column(width: :fixed(0), height: :fixed(lower_rows - 1), padding: (2, 0), () => {
    ui.spacer()
    ui.overlay(:below, () => ui.label(hint, style: styles.warning))
  })
}
