// Plays the game with no terminal, for the tests of the screens and the keys.
import random
import extra/term_ui as ui
import extra/tui
import ./app { App }
import ./catalog
import ./desks { Pairing }
import ./lesson { Lesson }
import ./notes
import ./samples { Move, sample_lesson, seat_of, taught_with }
import ./view

pub const up = "\x1b[A"
pub const down = "\x1b[B"
pub const right = "\x1b[C"
pub const left = "\x1b[D"
pub const end = "\x1b[F"
pub const escape = "\x1b"

// In the sample class, this puts A, B and G on the board, which fills it. Goro's D is up next, and
// takes three panels.
pub const fill_board = "i\ri\ri\r"

// In class 42, Taro's notebook is the third.
pub const taro_presents = "mmi\r"

// In class 42, Taro's A and Aoi's X go up. Wataru is invited, and A is marked in place of X.
pub const wataru_waits_for_room = "smi\r{down}i\ri12"

pub type Game {
  session: ui.Session,
  pub readonly state: App,
  // What's on the terminal now, with its styles and as plain text.
  pub readonly frame: tui.Frame,
  pub readonly screen: Text,
}

pub fn Game.new(take state: App, size: (Int, Int) = (80, 24)) -> Game {
  drawn(ui.Session.new(size), state)
}

fn drawn(take session: ui.Session, take state: App) -> Game {
  frame = session.render((edit provider) => with ui.View = edit provider { view.show(edit state) })
  Game { session, state, screen: frame.text(), frame }
}

pub fn at_menu(class_number: u32, problem_number: Size = 0) -> Game {
  Game.new(App.new(class_number, problem_number))
}

pub fn in_class(class_number: u32, problem_number: Size = 0) -> Game {
  Game.new(App { ..App.new(class_number, problem_number), stage: :choosing })
}

pub fn in_sample_class() -> Game {
  Game.new(App { ..App.new(1), dealt: sample_lesson(), lesson: sample_lesson(), stage: :choosing })
}

// Returns the game after these keys have been typed. Enter is "\r".
pub fn Game.after(self, keys: Str) -> Game {
  var session = @session
  session.send_keys(keys, uses_alt: false)
  drawn(session, @state)
}

// Returns the keys and clicks that the screen is listening for.
pub fn Game.active_events(self) -> List<tui.Event> { @session.active_events() }

pub fn Game.after_event(self, event: tui.Event) -> Game {
  var session = @session
  session.send_event(event)
  drawn(session, @state)
}

pub fn Game.resized(self, size: (Int, Int)) -> Game {
  var session = @session
  session.resize(size)
  drawn(session, @state)
}

// Returns the game after these moves, with the class listening to the last of them.
pub fn Game.after_moves(self, moves: [Move]) -> Game {
  drawn(@session, App { ..@state, lesson: taught_with(@state.lesson, moves), stage: :listening })
}

// Moves on from every notebook before this child's.
pub fn Game.moved_on_to(self, name: Str) -> Game {
  position = @state.lesson.pile.find(seat_of(name)) else panic("{name}'s notebook has gone by")
  @after("m".repeat(position))
}

pub fn Game.moved_on_to_end(self) -> Game { @after("m".repeat(@state.lesson.pile.size)) }

pub fn Game.lesson(self) -> read Lesson { @state.lesson }

pub fn Game.has_quit(self) -> Bool { @session.has_quit() }

pub fn Game.shows(self, text: Str) -> Bool { @screen.contains(text) }

// Returns the screen's rows, with single spaces between the words.
pub fn Game.rows(self) -> List<Text> { @screen.lines().map(line => line.words().list().join(" ")) }

// Returns those rows as one line, to look for a sentence that may have been wrapped.
pub fn Game.one_line(self) -> Text { @rows().join(" ") }

// A widget that has no room for all of its text ends it with an ellipsis.
pub fn Game.has_text_cut_short(self) -> Bool { @shows("…") }

pub fn Game.seating_chart(self) -> List<Text> { @screen.lines()[9..13].map(row => Text(row)) }

// Returns how the seating chart joins the desks.
pub fn Game.shown_pairing(self) -> Pairing? {
  match @seating_chart().map(row => row.char_list()[0]) {
    ['[', '[', '[', '['] => :side_by_side
    ['┌', '└', '┌', '└'] => :front_and_back
    else => none
  }
}

// Returns what the colleagues would write about the latest presentation or talk.
pub fn Game.latest_notes(self) -> List<Text> {
  entries = notes.step_by_step(@state.lesson)
  entries[entries.size - 1].lines.map(line => line.text)
}

// Plays from the menu through a random lesson to the end of each page of notes. `look` is given
// each key, between the games before and after it. The first key is empty, to show it the menu.
pub fn play_at_random(class_number: u32, look: fn(Game, Str, Game)) {
  lesson_keys = [
    "i",
    "i",
    "i",
    "\r",
    "\r",
    "s",
    "m",
    "t",
    "t",
    "c",
    "1",
    "2",
    "3",
    "e",
    down,
    escape,
  ]
  var notes_keys: List<Str> = [end, right, down, end, right, down, end]
  var rng = random.new(class_number)
  var game = at_menu(class_number, rng.below(catalog.problems.size))
  look(game, "", game)

  while not notes_keys.is_empty() {
    key = if game.state.stage is :reviewing(_, _) {
      notes_keys.remove(0)
    } else {
      lesson_keys[rng.below(lesson_keys.size)]
    }

    next = game.after(key)
    look(game, key, next)
    game = next
  }
}
