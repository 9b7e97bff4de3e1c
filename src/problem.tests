import ./problems/subtraction { persimmons }

test "a short step can be taken directly, in either direction" {
  expect persimmons.reach(:a, :b) == :direct
  expect persimmons.reach(:b, :a) == :direct
}

test "a long step needs the two side by side, and other ideas are too far apart" {
  expect persimmons.reach(:d, :g) == :side_by_side
  expect persimmons.reach(:a, :g) == :too_far
}

test "even a short step to a mistake needs the two side by side" {
  expect persimmons.reach(:x, :g) == :direct
  expect persimmons.reach(:g, :x) == :side_by_side
  expect persimmons.ways_to(:x, :direct).is_empty()
  expect persimmons.ways_to(:x, :side_by_side) == [:a, :d, :e, :g]
}

test "a child starts with their own method, or the one that their mistake grew from" {
  expect persimmons.starting_idea(:c) == :c
  expect persimmons.starting_idea(:y) == :b
}
