import ./problems/subtraction { persimmons }

test "a short step can be taken in either direction" {
  expect persimmons.reach(:a, :b) == :short_step
  expect persimmons.reach(:b, :a) == :short_step
}

test "some ideas are a long step apart, and others are too far apart" {
  expect persimmons.reach(:d, :g) == :long_step
  expect persimmons.reach(:a, :g) == :too_far
}

test "a step to a mistake is long, even if the step back is short" {
  expect persimmons.reach(:x, :g) == :short_step
  expect persimmons.reach(:g, :x) == :long_step
  expect persimmons.ways_to(:x, :short_step).is_empty()
  expect persimmons.ways_to(:x, :long_step) == [:a, :d, :e, :g]
}

test "a child starts with their own method, or the one that their mistake grew from" {
  expect persimmons.starting_idea(:c) == :c
  expect persimmons.starting_idea(:y) == :b
}
