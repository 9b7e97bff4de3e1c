// Checks the arithmetic in the children's notebooks.
import ./catalog
import ./problem { Method, Problem }
import ./problems/division { origami }
import ./problems/fractions { barley_tea }
import ./problems/multiplication { chestnuts }
import ./problems/subtraction { persimmons }

data Fraction { top: Int, bottom: Int } where bottom > 0

fn lowest_terms(top: Int, bottom: Int) -> Fraction {
  divisor = top.gcd(bottom)
  Fraction { top: top / divisor, bottom: bottom / divisor }
}

// Returns the exact value of a text such as "1×3/6 + 2", or none if it has anything else in it.
fn evaluate(text: Str) -> Fraction? {
  // The operators that bind most loosely come first.
  operator = ["+", "-", "×", "÷", "/"].first_where(symbol => text.contains(symbol))
    else return Fraction { top: try text.trim().to_int(), bottom: 1 }
  operands = text.split_text(operator).list()

  var total = try evaluate(operands[0])
  for operand in operands[1..] {
    Fraction { top, bottom } = try evaluate(operand)
    total = match operator {
      "+" => lowest_terms(total.top * bottom + top * total.bottom, total.bottom * bottom)
      "-" => lowest_terms(total.top * bottom - top * total.bottom, total.bottom * bottom)
      "×" => lowest_terms(total.top * top, total.bottom * bottom)
      else => lowest_terms(total.top * bottom, total.bottom * top)
    }
  }

  total
}

// Returns whether an equation is true, or none if the line is anything but a bare equation.
fn is_true(line: Str) -> Bool? {
  sides = line.split('=').map(side => evaluate(side))
  if sides.size < 2 or sides.has(none) { return none }
  sides.all(side => side == sides[0])
}

test is_true {
  "13 - 3 - 6 + 1 = 5" => true
  "2 + 3 × 4 = 28 ÷ 2" => true
  "1/2 + 1/3 = 10/12"  => true
  "1/2 + 1/3 = 2/5"    => false
  "1/2 = 2/4 = 3/5"    => false
  "10 + 10 + 4"        => none
  "30 min = 1/2"       => none
}

const methods: List<Method> =
  catalog.problems.flat_map(each_problem => copy each_problem.methods[..])

test "every equation is true, except where a child's mistake is to drop the remainders" {
  lines = methods.flat_map(method => method.work)
  expect lines.filter(line => is_true(line) == false) == ["7 ÷ 3 = 2", "2 ÷ 3 = 0"]
}

test "a sound method ends with the right answer, and a mistake doesn't" {
  var indirect = List<Text>()
  for each_problem in catalog.problems {
    answer = evaluate(each_problem.expression) else panic("the problem isn't arithmetic")
    for method in each_problem.methods {
      ending = method.work[method.work.size - 1]
      has_answer = ending.words().any(word => evaluate(word) == answer)
      if method.idea is :x | :y {
        expect not has_answer
      } else if not has_answer {
        indirect.push(method.title)
      }
    }
  }

  // These draw the answer, or give it in parts.
  expect indirect
    == ["A tray of ten", "Deal them out", "Packs of ten", "A dozen cups", "Cut both ways"]
}

// Returns every line that isn't a bare equation, with single spaces. The tests below work each one
// out again from the problem's numbers, so a line can't be added without a check.
fn other_lines(chosen: Problem) -> List<Text> {
  lines = chosen.methods.flat_map(method => method.work).filter(line => is_true(line) is none)
  lines.map(line => line.words().list().join(" "))
}

fn counting(from: Int, step: Int, times: Size) -> Text {
  List.filled_by(times, position => "{from + position * step}").join(" ")
}

fn row(mark: Str, times: Size, gap: Str = " ") -> Text { List.filled(times, Text(mark)).join(gap) }

test "each problem in the catalog has a test below" {
  expect catalog.problems == [persimmons, chestnuts, origami, barley_tea]
}

test "the counts and drawings for 13 - 9 come out right" {
  expect other_lines(persimmons) == [
    "{row("x", 9)} {row("o", 13 - 9)}",  // A
    counting(1, step: 1, times: 13 - 9),
    "{13 - 9} are left",
    "13 → {counting(13 - 1, step: -1, times: 5)}",  // B
    counting(13 - 6, step: -1, times: 9 - 5),
    "9 hops back: {13 - 9}",
    "9 → {counting(9 + 1, step: 1, times: 13 - 9)}",  // C
    counting(1, step: 1, times: 13 - 9),
    "{13 - 9} more makes 13",
    "[{row("x", 5)}] {row("o", 13 - 10)}",  // D
    "[{row("x", 9 - 5)} {row("o", 10 - 9)}]",
    "{10 - 9} in the tray and {13 - 10} outside",
    "9 is 3 and {9 - 3}",              // E
    "13 is 10 and {13 - 10}",          // G
    "{13 % 10} - 9 won't go",          // X
    counting(13, step: -1, times: 5),  // Y
    counting(13 - 5, step: -1, times: 9 - 5),
    "9 numbers: {13 - 9 + 1}",
  ]
}

test "the counts and drawings for 14 × 6 come out right" {
  box = ":".repeat(14 / 2)
  sevens = "{"o".repeat(7)} {14 / 2} × 6 = {7 * 6}"
  expect other_lines(chestnuts) == [
    row(box, 3),  // A
    row(box, 6 - 3),
    "1, 2, 3, ... {14 * 6 - 2}, {14 * 6 - 1}, {14 * 6}",
    row("14", 6, gap: "+"),  // B
    counting(14, step: 14, times: 6),
    "{14 * 6} chestnuts",
    row("{14 * 2}", 6 / 2, gap: " + "),  // C
    "= {14 * 6}",
    counting(10 * 6, step: 6, times: 14 - 9),  // D
    "{"(10)".repeat(6)} {10 * 6}",             // E
    "{row(":".repeat(4 / 2), 6)} {4 * 6}",
    "{14 * 6}",
    sevens,  // F
    sevens,
    "so {1 * 6}{4 * 6}",  // X
    "and the {14 - 4}",   // Y
  ]
}

test "the counts and drawings for 72 ÷ 3 come out right" {
  share = 72 / 3
  tally = "{row("/////", share / 5)} {"/".repeat(share % 5)}"
  packs = "{"[10]".repeat(share / 10)} {"/".repeat(share % 10)}"
  expect other_lines(origami) == [
    tally,  // A
    tally,
    tally,
    counting(72, step: -3, times: 6),  // B
    "... {counting(4 * 3, step: -3, times: 5)}",
    "{share} times",
    "20 × 3 = {20 * 3} low",  // C
    "25 × 3 = {25 * 3} high",
    "{share} × 3 = 72 yes!",
    "{packs} one pack",  // D
    "{packs} opened:",
    "{packs} 10 + 2 = {10 + 2}",
    "{30 / 3} + {30 / 3} + {12 / 3}",  // E
    "{share} each",
    "7 tens ÷ 3 = {7 / 3} r {7 % 3}",  // G
    "{7 % 3 * 10 + 2} ones ÷ 3 = {12 / 3}",
    "{share / 10} tens, {share % 10} ones: {share}",
    "so {7 / 3}{2 / 3} each",     // X
    "7 ÷ 3 = {7 / 3} r {7 % 3}",  // Y
    "1 + 2 = {1 + 2}, ÷ 3 = {(1 + 2) / 3}",
    "so {7 / 3}{(1 + 2) / 3} each",
  ]
}

test "the counts and drawings for 1/2 + 1/3 come out right" {
  sixths = 6 / 2 + 6 / 3
  minutes = 60 / 2 + 60 / 3
  third = "[#]" + "[ ]".repeat(3 - 1)
  expect other_lines(barley_tea) == [
    "[{"=".repeat(12 / 2)} ] a half",  // A
    "[ {"=".repeat(12 / 3)} ] a third",
    "the gap fits in {6 / (6 - sixths)} times: {sixths}/6",
    "{60 / 2} min + {60 / 3} min",  // B
    "= {minutes} min",
    "{minutes}/60 of an hour",
    "1/2 of 12 = {12 / 2}",  // C
    "1/3 of 12 = {12 / 3}",
    "{12 / 2 + 12 / 3} of 12 cups",
    "{"[#]".repeat(3)} {third}",  // D
    "{"[ ]".repeat(3)} + {third}",
    "{6 / 2} pieces + {6 / 3} pieces, of 6",
    "0 1/3 1/2 1",  // E
    "|{"---|".repeat(6)}",
    "hop {6 / 2}, hop {6 / 3}, land on {sixths}/6",
    "2 × 3 = {2 * 3}: sixths",  // G
    "1×{6 / 2}/6 + 1×{6 / 3}/6",
    "= {sixths}/6",
    "so {1 + 1}/{2 + 3}",  // X
    "1/2 → 1/{2 * 3}",     // Y
    "1/3 → 1/{2 * 3}",
  ]
}
