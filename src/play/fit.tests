// Nothing is cut short at 80 by 24.
import ../app { App }
import ../desks { class_size }
import ../player { at_menu, down, in_class }
import ../record { Activity }
import ../rehearsal

test "the longest class number crowds nothing out" {
  game = at_menu(4294967295).after(down.repeat(each(0..4)) + "\r\r")
  chosen = game.lesson().problem
  top = game.rows()[0]
  expect top.starts_with("Class 4294967295 Grade {chosen.grade}: {chosen.expression} ")
  expect top.contains(" {chosen.minutes} of {chosen.minutes} minutes left ")
  expect top.count("●") + top.count("○") == chosen.minutes
  expect game.shows(chosen.story) and not game.has_text_cut_short()
}

test "any keys can be pressed on any screen, and nothing is cut off" (
  class_number: u32,
  choices: List<u8>,
) {
  // Thousands of keys can end hundreds of lessons, and the adviser searches after each.
  set_time_limit(5m)

  var game = at_menu(class_number)
  for choice in choices {
    events = game.active_events().filter(event => event != :key(:char('q'), :plain))
    game = game.after_event(events[choice % events.size])
    expect not game.has_text_cut_short()
  }
}

test "every screen of a well-taught lesson fits in 80 by 24" {
  var game = at_menu(u32(each(1..4)), each(0..4))
  order = rehearsal.best_lesson(game.state.dealt).activities
  while game.state.stage is not :reviewing(_, _) {
    game = game.after(next_key(game.state, order))
    expect not game.has_text_cut_short()
  }

  expect game.shows("A beautiful lesson.") and game.lesson().activities == order
}

// Returns the key that a player would press to take these steps in this order.
fn next_key(state: App, order: [Activity]) -> Text {
  if state.stage is :confirming_end { return "y" }
  if state.stage is not :choosing | :calling_talk(_) { return "\r" }

  wanted = order.get(state.lesson.activities.size) else return "e"
  if wanted.kind is :talk {
    position = state.lesson.board.find(wanted.author) else panic("that work isn't up")
    is_other_selected = state.stage is :calling_talk(work) and work != wanted.author
    return if is_other_selected { "{position + 1}" } else { "t" }
  }

  if state.selected_seat() == wanted.author { return "i" }
  if state.lesson.saved.has(wanted.author) { return down }
  if order.any(activity => activity.author == state.selected_seat()) { "s" } else { "m" }
}

test "every notebook, and whatever is said about it, fits in 80 by 24" {
  start = in_class(u32(each(1..4)), each(0..4))
  for position in 0..class_size {
    var game = start

    // The notebook before this one is presented too, so that there's work to compare with.
    for keys in ["m".repeat(max(position - 1, 0)), if position > 0 { "i\r" } else { "" }, "i"] {
      game = game.after(keys)
      expect not game.has_text_cut_short()
    }
  }
}
