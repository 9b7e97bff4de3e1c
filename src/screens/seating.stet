// The seating chart: who is whose partner, what each child understands, and how they take a step.
import extra/term_ui as ui
import extra/tui { Run, Style }
import ../child { Child, Response }
import ../desks { Pairing, Seat, desks_in_row, partner_of, seats }
import ../lesson { Lesson }
import ../problem { Idea, aim }
import ../record { Activity }
import ../roster
import ./styles { run }

const face_columns = 4

const mistaken = Style { color: :red, bold: true }

table face(response: Response) -> (Str, Style) {
  :followed(_) or :helped(_) => ("^o^", styles.good)
  :already_knew              => ("-_-", styles.muted)
  :at_aim                    => ("n_n", styles.of_idea(aim))
  :left_behind(_)            => ("?_?", Style { color: :red })
}

// What goes before and after a desk to join it to the partner's. A row has room for one per desk.
table brackets(pairing: Pairing, is_first_of_pair: Bool) -> (Str, Str) {
  :side_by_side   | true  => ("[", "")
  :side_by_side   | false => ("", "]")
  :front_and_back | true  => ("┌", "")
  :front_and_back | false => ("└", "")
}

pub type Tense = forecast | outcome

// With no activity to take, the children have no faces.
pub fn show(current: Lesson, activity: Activity?, tense: Tense) {
  ui.styled_text(legend(tense), wraps: false)
  for row in seats.chunks(desks_in_row) {
    ui.row(() => {
      for seat in row {
        (before, after) = brackets(current.pairing, seat < partner_of(seat, current.pairing))
        ui.label(before, style: styles.muted)
        runs = desk(seat, current.child(seat), activity.map(shown => shown.responses[seat]))
        columns = face_columns + name_columns(seat) + Idea.all.size
        ui.styled_text(runs, wraps: false, width: :fixed(columns))
        ui.label(after, style: styles.muted)
      }
    })
  }
}

fn legend(tense: Tense) -> List<Run> {
  meanings: [(Response, Str); 4] = [
    (:followed(aim), if tense is :forecast { "would follow" } else { "followed" }),
    (:left_behind(:nothing_close), "lost"),
    (:already_knew, "knew it"),
    (:at_aim, "at the aim already"),
  ]

  faces = meanings.flat_map(((response, meaning)) => {
    (text, style) = face(response)
    [run(text, style), run(" {meaning}  ", styles.muted)]
  })

  faces + [run("!X", mistaken), run(" believes X", styles.muted)]
}

// A name gets only as much room as the longest in its column, which leaves some for the brackets.
fn name_columns(seat: Seat) -> Int {
  column = seats.filter(other => other % desks_in_row == seat % desks_in_row)
  1 + (column.map(other => roster.name(other).size).max() else panic("a seat is in its own column"))
}

fn desk(seat: Seat, pupil: Child, response: Response?) -> List<Run> {
  (text, style) = if response is some(taken) { face(taken) } else { ("", Style {}) }
  name_style = if pupil.understands(aim) { styles.of_idea(aim) } else { Style {} }
  var runs: List<Run> = [
    run(text.pad_end(face_columns), style),
    run(roster.name(seat).pad_end(name_columns(seat)), name_style),
  ]
  for idea in Idea.all {
    if pupil.understands(idea) { runs.push(styles.letter(idea)) }
  }

  if pupil.believes_mistake() { runs.push(run("!{pupil.wrote.letter()}", mistaken)) }
  runs
}
