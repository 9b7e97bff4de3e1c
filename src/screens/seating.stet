// The seating chart: what each child understands, and how they take a presentation.
import extra/term_ui as ui
import extra/tui { Run, Style }
import ../child { Child, Response }
import ../lesson { Lesson, Activity, Seat, seats }
import ../problem { Idea, aim }
import ../roster
import ./styles { run }

const desks_in_row = 4
const desk_columns = 20

const mistaken = Style { color: :red, bold: true }

table face(response: Response) -> (Str, Style) {
  :followed(_) or :helped(_) => ("^o^", styles.good)
  :already_knew              => ("-_-", styles.muted)
  :at_aim                    => ("n_n", styles.of_idea(aim))
  :left_behind(_)            => ("?_?", Style { color: :red })
}

pub type Tense = forecast | outcome

pub fn show(current: Lesson, given: Activity, tense: Tense) {
  ui.styled_text(legend(tense), wraps: false)
  for row in seats.chunks(desks_in_row) {
    ui.row(() => {
      for seat in row {
        runs = desk(seat, current.child(seat), given.responses[seat])
        ui.styled_text(runs, wraps: false, width: :fixed(desk_columns))
      }
    })
  }
}

fn legend(tense: Tense) -> List<Run> {
  meanings: [(Response, Str); 4] = [
    (:followed(aim), if tense is :forecast { "would follow" } else { "followed" }),
    (:left_behind(:nothing_close), "lost"),
    (:already_knew, "knew it"),
    (:at_aim, "at the aim already"),
  ]

  faces = meanings.flat_map(((response, meaning)) => {
    (text, style) = face(response)
    [run(text, style), run(" {meaning}  ", styles.muted)]
  })

  faces + [run("!X", mistaken), run(" believes X", styles.muted)]
}

fn desk(seat: Seat, pupil: Child, response: Response) -> List<Run> {
  (text, style) = face(response)
  name_style = if pupil.understands(aim) { styles.of_idea(aim) } else { Style {} }
  var runs: List<Run> = [run("{text} ", style), run(roster.name(seat).pad_end(7), name_style)]
  for idea in Idea.all {
    if pupil.understands(idea) { runs.push(styles.letter(idea)) }
  }

  if pupil.believes_mistake() { runs.push(run("!{pupil.wrote.letter()}", mistaken)) }
  runs
}
