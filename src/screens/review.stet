// The meeting after the lesson, where the colleagues read out their notes.
import extra/term_ui as ui
import extra/tui { Style }
import ../app { App, Page }
import ../comments
import ../lesson { Lesson }
import ../notes { Entry, Tone }
import ./styles

table bullet(tone: Tone) -> (Str, Style) {
  :plain => (" ", Style {})
  :gain  => ("+", Style { color: :green, bold: true })
  :loss  => ("-", Style { color: :red, bold: true })
}

pub fn show(edit state: App, page: Page, rehearsed: Frozen<Lesson>) {
  var tab = Size(Int(page))
  ui.row(() => {
    ui.tabs("pages", Page.all.map(each => each.title), edit tab, takes_focus: false)
    ui.spacer()
    ui.label("Class {state.class_number}")
  })

  if Page.all[tab] != page { state.go_to(:reviewing(Page.all[tab], rehearsed)) }

  ui.label("{page.observer}  ←→ other notes  ↑↓ scroll", style: styles.muted)
  ui.separator()
  ui.scroll(page.name, () => ui.column(gap: 1, () => {
    for entry in entries(page, state.lesson, rehearsed.value) { show_entry(entry) }
  }))

  if ui.is_pressed(:char('r'), help: "teach it again") { state.teach_again() }
  if ui.is_pressed(:char('n'), help: "new lesson") { state.next_class() }
}

fn entries(page: Page, taught: Lesson, rehearsed: Lesson) -> List<Entry> {
  match page {
    :comments => comments.closing(taught, rehearsed)
    :steps => notes.step_by_step(taught)
    :children => notes.child_by_child(taught)
  }
}

fn show_entry(entry: Entry) {
  ui.column(() => {
    ui.text(entry.heading, style: styles.heading)
    for line in entry.lines {
      (mark, style) = bullet(line.tone)
      ui.row(() => {
        ui.label(" {mark} ", style: style, width: :fixed(3))
        ui.text(line.text, width: :fill)
      })
    }
  })
}
