// A Session runs the view with no terminal.
import ./lesson
import ./samples { sample_lesson }

const up = "\x1b[A"
const down = "\x1b[B"
const right = "\x1b[C"
const end = "\x1b[F"
const escape = "\x1b"

// Puts A, B and G on the board, which fills it. Goro's D is up next, and takes three panels.
const fill_board = "i\ri\ri\r"

fn render(edit session: ui.Session, edit state: App) -> Text {
  session.render((edit provider) => with ui.View = edit provider { show(edit state) }).text()
}

// Types these keys into the sample lesson, and returns the state and the screen.
fn play(keys: Str) -> (App, Text) {
  var state = App { ..App.new(sample_lesson()), stage: :choosing }
  var session = ui.Session.new((80, 24))
  _ = render(edit session, edit state)
  session.send_keys(keys, uses_alt: false)
  screen = render(edit session, edit state)
  (state, screen)
}

fn lesson_after(keys: Str) -> lesson.Lesson { play(keys).0.lesson }
fn screen_after(keys: Str) -> Text { play(keys).1 }

test "the first notebook is up, with who would follow it" {
  screen = screen_after("")
  expect screen.contains("Aoi's notebook") and screen.contains("5 would follow.")
  expect screen.contains("^o^ Daiki  B") and screen.contains("-_- Hana   A!X")
  expect screen.contains("?_? Mei    C") and screen.contains("AABBBCCDEFGXXXY")
}

test "i puts the work on the board, and uses its minutes" {
  screen = screen_after("i")
  expect screen.contains("║ A Draw and cross out") and screen.contains("(Aoi)")
  expect screen.contains("18 of 21 minutes left") and screen.contains("4 of 7 panels free")
}

test "the class reacts to a presentation, and the next notebook waits for Enter" {
  screen = screen_after("i")
  expect screen.contains("Aoi: \"I drew all 13") and screen.contains("Daiki: \"I can see the four")
  expect screen.contains("5 followed.") and screen.contains("2 needed C on the board beside it.")
  expect lesson_after("iism") == lesson_after("i")
  expect screen_after("i\r").contains("Daiki's notebook")
}

test "the arrows select a saved notebook, to invite or to hand back" {
  expect lesson_after("ss{down}i").board == [0]
  expect lesson_after("ss{up}m").hand() == [2, 0]
}

test "a key that does nothing says why" {
  expect screen_after("ssss").contains("Your hands are full.")
  expect screen_after("s{down}s").contains("saved already")
  expect not screen_after("ssssm").contains("Your hands are full.")
}

test "a full board asks what to erase, and erases nothing until the player agrees" {
  expect screen_after(fill_board).contains("11 would follow, if you erase A.")
  expect screen_after("{fill_board}i").contains("(Aoi) to erase")
  expect lesson_after("{fill_board}i2{escape}") == lesson_after(fill_board)
  expect lesson_after("{fill_board}ii").board == [1, 2, 3]
}

test "the numbers choose other work to erase, which has to make enough room" {
  expect lesson_after("{fill_board}i123i").board == [0, 3]
  expect screen_after("{fill_board}i12i").contains("There still isn't room.")
  expect lesson_after("{fill_board}i12i") == lesson_after(fill_board)
}

test "the notes come when the notebooks run out, or when the player agrees to end the lesson" {
  expect screen_after("m".repeat(16)).contains("1 of 16 children reached the aim")
  expect screen_after("m".repeat(16) + right).contains("Nobody went to the board.")
  expect screen_after("i\re").contains("You have 18 minutes left.")
  expect screen_after("i\ren") == screen_after("i\r")
  expect screen_after("i\rey{right}").contains("Step 1: Aoi showed A")
}

test "the arrows turn to another colleague's notes, which scroll" {
  expect screen_after("i\rey{right}{right}")
    .contains("Got to A from B at step 1, when Aoi presented.")
  expect not screen_after("i\rey{right}{right}").contains("Emi wrote G")
  expect screen_after("i\rey{right}{right}{end}").contains("Emi wrote G")
}

test "p shows the plan as things stand, and goes back to the same notebook" {
  rows = screen_after("i\rp").lines().map(line => line.words().list().join(" "))
  expect rows.has("│ A Draw and cross out 11 2 B D C X Y │")
  expect rows.has("│ X Flip the ones 0 3 A D E G │")
  expect screen_after("s{down}pp") == screen_after("s{down}")
}

test "r teaches the same class again" { expect screen_after("si\reyr") == screen_after("") }

test "a small terminal gets a message, and the lesson waits" {
  var state = App { ..App.new(sample_lesson()), stage: :choosing }
  var session = ui.Session.new((79, 24))
  session.send_keys("i")
  expect render(edit session, edit state).contains("needs a terminal of 80 by 24")
  expect state.lesson == sample_lesson()
}
