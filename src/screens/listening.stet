// How the class took the latest presentation or talk.
import extra/term_ui as ui
import ../app { App }
import ../roster
import ../words
import ./classroom { Scene }
import ./styles

pub fn show(edit state: App) {
  draw(state)
  take_keys(edit state)
}

fn take_keys(edit state: App) {
  if ui.is_pressed(:enter, help: "carry on") or ui.is_pressed(:char(' ')) { state.carry_on() }
}

fn draw(state: App) {
  activity = state.lesson.activities.last()
    else panic("the class only listens after a presentation or a talk")
  method = state.lesson.problem.method(state.lesson.idea_of(activity.author))
  author = roster.name(activity.author)
  (title, opening) = match activity.kind {
    :presentation => ("{author} at the board", "{author}: \"{method.explanation}\"")
    :talk => (
      "Partners talk over {author}'s {method.idea.letter()}",
      "You: \"Look at {author}'s work again, and talk it over with your partner.\"",
    )
  }

  scene = Scene { activity, tense: :outcome }
  classroom.show(state, scene, () => classroom.panel(title, () => {
    ui.text(opening)
    ui.text(words.reaction(state.lesson, activity))
    ui.spacer()
    ui.label("{activity.followers().size} followed.", style: styles.heading)
    if not activity.helped().is_empty() {
      ui.label("{words.names(activity.helped())} needed a partner.")
    }

    // The colleagues' notes have every reason, and there's room here for the main ones.
    for (obstacle, children) in words.left_behind(activity).first_items(3) {
      ui.label("{children.size} {words.reason(obstacle)}.", style: styles.muted)
    }
  }))
}
