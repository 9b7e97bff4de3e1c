import ../catalog

test "every story fits above the board, and all work fits in its panels" {
  each_problem = catalog.problems[each(0..catalog.problems.size)]
  expect tui.display_width(each_problem.story) <= slate_columns - 4
  for method in each_problem.methods {
    expect method.work.size <= slate_rows - 2
    for line in method.work + ["A {method.title}"] {
      expect tui.display_width(line) <= method.panels * panel_columns - 2
    }
  }
}
