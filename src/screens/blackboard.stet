// The board at the front of the room, and above it the class's number, the problem and the clock.
import extra/term_ui as ui
import extra/tui { Frame, Style }
import ../desks { Seat, class_size }
import ../lesson { Lesson }
import ../problem { aim, board_panels }
import ../roster
import ./styles { run }

const panel_columns = 11
const slate_columns = 78
const slate_rows = 5

// With 16 colors, all shades of a hue come out much the same. So no chalk is green, and the wood is
// a brown that turns red there, and not yellow like the writing on it.
const chalk = Style { color: :numbered(255), background: :numbered(22) }
const yellow_chalk = Style { ..chalk, color: :numbered(228), bold: true }
const faint_chalk = Style { ..chalk, color: :numbered(249) }
const smudged = Style { ..faint_chalk, strike: true }
const wood = Style { color: :numbered(230), background: :rgb(135, 60, 0) }

// `spending` is the minutes that the selected notebook or talk would take.
pub fn show_header(class_number: u32, current: Lesson, spending: Int) {
  left = current.minutes_left()
  at_stake = min(spending, left)
  ui.row(() => {
    ui.label("Class {class_number}  ")
    ui.label("Grade {current.problem.grade}: {current.problem.expression}", style: styles.heading)
    ui.spacer()
    ui.styled_text(
      runs: [
        run("{left} of {current.problem.minutes} minutes left "),
        run("●".repeat(left - at_stake), styles.good),
        run("○".repeat(at_stake), styles.warning),
        run("·".repeat(current.problem.minutes - left), styles.muted),
      ],
      wraps: false,
    )
  })
}

// The work in `marked` is about to be erased.
pub fn show(current: Lesson, marked: [Seat] = []) {
  ui.canvas(height: :fixed(slate_rows + 2), (edit frame) => {
    draw_slate(edit frame, current)
    var column = 1
    for seat in current.board {
      draw_work(edit frame, column, current, seat, marked.has(seat))
      column += current.notebooks[seat].panels * panel_columns
    }

    for panel in current.panels_used(current.board)..board_panels {
      frame.put(1 + panel * panel_columns + panel_columns / 2, 3, "·", faint_chalk)
    }
  })
}

fn draw_slate(edit frame: Frame, current: Lesson) {
  free = board_panels - current.panels_used(current.board)
  edge = "═".repeat(slate_columns)
  frame.put(0, 0, "╔{edge}╗", wood)
  frame.put(2, 0, " {current.problem.story} ", wood)
  for row in 1..=slate_rows {
    frame.put(0, row, "║", wood)
    frame.put(1, row, " ".repeat(slate_columns), chalk)
    frame.put(slate_columns + 1, row, "║", wood)
  }

  reached = " {current.count_understanding(aim)} of {class_size} at the aim, {aim.letter()} "
  space = " {free} of {board_panels} panels free "
  frame.put(0, slate_rows + 1, "╚{edge}╝", wood)
  frame.put(2, slate_rows + 1, reached, Style { ..yellow_chalk, background: wood.background })
  frame.put(slate_columns - space.size, slate_rows + 1, space, wood)
}

fn draw_work(edit frame: Frame, column: Int, current: Lesson, seat: Seat, is_marked: Bool) {
  notebook = current.notebooks[seat]
  method = current.problem.method(notebook.idea)
  (title_style, work_style) = if is_marked { (smudged, smudged) } else { (yellow_chalk, chalk) }
  frame.put(column + 1, 1, "{notebook.idea.letter()} {method.title}", title_style)
  for row, line in method.work { frame.put(column + 1, 2 + row, line, work_style) }

  remark = if is_marked { " to erase" } else { "" }
  frame.put(column + 1, slate_rows, "({roster.name(seat)}){remark}", faint_chalk)

  for row in 1..=slate_rows {
    frame.put(column + notebook.panels * panel_columns - 1, row, "│", faint_chalk)
  }
}
