// The choice of work for partners to talk over, and of who is whose partner.
import extra/term_ui as ui
import extra/tui { Style }
import ../app { App }
import ../desks { Seat }
import ../lesson { Lesson, talk_minutes }
import ../roster
import ../words
import ./classroom { Scene, number_keys }
import ./styles

pub fn show(edit state: App, selected: Seat) {
  draw(state, selected)
  take_keys(edit state)
}

fn take_keys(edit state: App) {
  for position, work in copy state.lesson.board {
    if ui.is_pressed(:char(number_keys[position])) { state.go_to(:calling_talk(work)) }
  }

  if ui.is_pressed(:char('t'), help: "hold the talk") { state.hold_talk() }
  if ui.is_pressed(:char('c'), help: "change partners") { state.change_partners() }
  if ui.is_pressed(:escape, help: "go back") { state.go_to(:choosing) }
}

fn draw(state: App, selected: Seat) {
  forecast = state.talk_forecast()
  scene = Scene {
    activity: forecast,
    spending: if forecast is none { 0 } else { talk_minutes },
    has_talk_hint: state.notebooks_left() is not :some_fit,
  }

  classroom.show(state, scene, () => classroom.panel("Turn to your partner", () => {
    ui.label("Press a number to choose the work to talk over. A talk takes {talk_minutes} minute.")
    for position, work in state.lesson.board { show_topic(state.lesson, position, work, selected) }
    ui.spacer()
    if forecast is some(talk) {
      ui.label("{talk.followers().size} would follow.", style: styles.heading)
      if not talk.helped().is_empty() {
        ui.label("{words.names(talk.helped())} would need a partner.")
      }
    }
  }))
}

fn show_topic(current: Lesson, position: Size, work: Seat, selected: Seat) {
  idea = current.idea_of(work)
  marker = if work == selected { "▸" } else { " " }
  title = "{idea.letter()} {current.problem.method(idea).title} ({roster.name(work)})"
  remark = if current.talk_refusal(work) == :talked_over { ", talked over already" } else { "" }
  ui.label("{marker} {number_keys[position]}  {title}{remark}", style: Style {
    reverse: work == selected,
  })
}
