// The lesson plan: the ideas that the class came up with, how they connect, and the rules.
import extra/term_ui as ui
import extra/tui { Run }
import ../app { App }
import ../lesson { Lesson, max_saved, talk_minutes }
import ../problem { Idea, aim }
import ./styles { run }

const rules: List<Text> = [
  "Invite, save (up to {max_saved}) or move on. Only one notebook has {aim.letter()}, so don't miss it.",
  "A child follows a method that's one step from an idea that they understand.",
  "A long step also needs that idea to be still on the board, to compare with.",
  "X and Y are mistakes. Shown beside the right work, they teach a great deal.",
  "A child who made one can't reach the aim until they've seen through it.",
  "A talk (t, {talk_minutes} minute) is a second look at work on the board, once for each.",
  "A partner who already knew it stands in for missing work, but not with X or Y.",
  "As you call a talk, c changes partners: side by side, or front and back.",
]

pub fn show(edit state: App) {
  current = state.lesson
  ui.label(
    "Lesson plan for grade {current.problem.grade}: {current.problem.expression}",
    style: styles.heading,
  )
  ui.label(current.problem.story)
  ui.styled_text([run("Bring them all to "), styles.letter(aim), run(": {current.problem.goal}")])

  ui.panel("The ideas in their notebooks", padding: (1, 0), () => {
    ui.label(
      "{" ".repeat(22)}Understand  In play  Short step from  Long step from",
      style: styles.muted,
    )
    for idea in Idea.all { show_idea(current, idea) }
  })

  for rule in rules { ui.label(" {rule}") }
  ui.spacer()
  if ui.is_pressed(:enter, help: "go to the class")
      or ui.is_pressed(:char('p'))
      or ui.is_pressed(:escape) {
    state.go_to(:choosing)
  }
}

fn show_idea(current: Lesson, idea: Idea) {
  in_play = (current.pile + current.saved).count(seat => current.idea_of(seat) == idea)
  ui.row(() => {
    cell(22, [styles.letter(idea), run(" {current.problem.method(idea).title}")])
    cell(12, [run("{current.count_understanding(idea)}".pad_start(6))])
    cell(9, [run("{in_play}".pad_start(4))])
    cell(17, styles.letters(current.problem.ways_to(idea, :short_step)))
    cell(16, styles.letters(current.problem.ways_to(idea, :long_step)))
  })
}

fn cell(columns: Size, take runs: List<Run>) {
  ui.styled_text(runs, wraps: false, width: :fixed(columns))
}
