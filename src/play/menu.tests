// The menu, and the class's number.
import ../player { at_menu, down, in_class, in_sample_class, play_at_random, up }

test "the menu's lessons and classes both go round, and n keeps the same lesson selected" {
  last = at_menu(4294967295).after(up)
  expect last.rows().has("│ ▸ Grade 5 1/2 + 1/3 │")

  next = last.after("n")
  expect next.shows("Class 0: choose a lesson") and next.rows().has("│ ▸ Grade 5 1/2 + 1/3 │")
  expect next.after(down).rows().has("│ ▸ Grade 1 13 - 9 │")
}

test "n leads to the menu, where the next class can be taught any lesson" {
  expect in_sample_class().after("eyn").shows("Class 2: choose a lesson")
  expect in_sample_class().after("eynn").shows("Class 3")
  expect in_sample_class().after("eyn{down}\r").shows("Lesson plan for grade 3: 14 × 6")
  expect in_sample_class().after("eyn{up}\r\r").shows("Grade 5: 1/2 + 1/3")
}

test "the classroom shows the class's number, which r keeps and n moves on from" {
  expect in_class(42).after(each("", "eyr")).shows("Class 42 ")
  expect in_class(42).after("eyn\r\r").shows("Class 43 ")
}

test "every screen but the plan shows the class's number, with nothing cut short" (
  class_number: u32,
) {
  play_at_random(class_number, (_, _, game) => {
    expect not game.has_text_cut_short()
    match game.state.stage {
      :reading_plan => {}
      :choosing_problem => expect game.shows("Class {class_number}:")
      else => expect "{game.screen.lines()[0]} ".contains("Class {class_number} ")
    }
  })
}
