// The lessons that can be taught, easiest first.
import ./problem { Problem }
import ./problems/division
import ./problems/fractions
import ./problems/multiplication
import ./problems/subtraction

pub const problems: List<Problem> = [
  subtraction.persimmons,
  multiplication.chestnuts,
  division.origami,
  fractions.barley_tea,
]
