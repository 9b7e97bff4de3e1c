// Reading the colleagues' notes and advice.
import ../player { at_menu, down, end, in_class, in_sample_class, left, right, taro_presents }

test "the arrows turn to another colleague's notes, which scroll" {
  children = in_sample_class().after("i\rey{right}{right}")
  expect children.shows("Got to A from B at step 1, when Aoi presented.")
  expect not children.shows("Emi wrote G")
  expect children.after(end).shows("Emi wrote G")
}

test "the pages of notes don't go round" {
  first = at_menu(42).after("\r\r{taro_presents}tt\rey{left}")
  expect first.shows("Professor Takeda has the last word.")

  last = first.after(right.repeat(3))
  expect last.shows("Mr. Mori watched the children.")
  expect last.after(left).shows("Ms. Sato watched the board.")
}

test "r teaches the same class again" {
  expect in_sample_class().after("si\reyr").screen == in_sample_class().screen
}

test "with nobody invited in class 3 of 72 ÷ 3, the best order that was found brings all 16" {
  text = in_class(3, 2).after("ey").one_line()
  expect text.contains("the best that we found") and text.contains("talk over Taro's G.")
  expect text.contains("would have brought 16 to the aim, with partners side by side throughout.")
}

// Teaches 72 ÷ 3 to class 22 in the adviser's order, and presses `extra` before the first talk.
fn advised_keys(extra: Str) -> Text {
  "{down}{down}\r\rmi\rmmmmsmmssi\ri\r{down}ii\rt1{extra}t\r{down}{down}ii\r{down}i123i\rtt\r"
}

test "advice with a talk says that partners stay side by side, however my class sat" {
  changed = at_menu(22).after(advised_keys("c")).one_line()
  expect changed.contains("14 of 16 children reached the aim A fine lesson.")
  for text in [changed, at_menu(22).after("{down}{down}\r\rey").one_line()] {
    expect text.contains("B → F → E → Y → talk about F → X → G → talk about G would have")
    expect text.contains("brought 16 to the aim, with partners side by side throughout.")
  }

  unchanged = at_menu(22).after(advised_keys("")).one_line()
  expect unchanged.contains("16 of 16 children") and not unchanged.contains("Another order")
}

test "advice with no talk says nothing of partners" {
  text = at_menu(3).after("\r\ri\r" + "m".repeat(15) + "tct\r").one_line()
  expect text.contains("E → B → A → X → Y → C → F → G would have brought 16 to the aim.")
  expect not text.contains("partners") and not text.contains("side by side")
}
