// Checks the arithmetic in the children's notebooks.
import ./catalog
import ./problem { Method }

data Fraction { top: Int, bottom: Int } where bottom > 0

fn lowest_terms(top: Int, bottom: Int) -> Fraction {
  divisor = top.gcd(bottom)
  Fraction { top: top / divisor, bottom: bottom / divisor }
}

// Returns the exact value of a text such as "1×3/6 + 2", or none if it has anything else in it.
fn evaluate(text: Str) -> Fraction? {
  // The operators that bind most loosely come first.
  operator = ["+", "-", "×", "÷", "/"].first_where(symbol => text.contains(symbol))
    else return Fraction { top: try text.trim().to_int(), bottom: 1 }
  operands = text.split_text(operator).list()

  var total = try evaluate(operands[0])
  for operand in operands[1..] {
    Fraction { top, bottom } = try evaluate(operand)
    total = match operator {
      "+" => lowest_terms(total.top * bottom + top * total.bottom, total.bottom * bottom)
      "-" => lowest_terms(total.top * bottom - top * total.bottom, total.bottom * bottom)
      "×" => lowest_terms(total.top * top, total.bottom * bottom)
      else => lowest_terms(total.top * bottom, total.bottom * top)
    }
  }

  total
}

// Returns whether an equation is true, or none if the line is anything but a bare equation.
fn is_true(line: Str) -> Bool? {
  sides = line.split('=').map(side => evaluate(side))
  if sides.size < 2 or sides.has(none) { return none }
  sides.all(side => side == sides[0])
}

test is_true {
  "13 - 3 - 6 + 1 = 5" => true
  "2 + 3 × 4 = 28 ÷ 2" => true
  "1/2 + 1/3 = 10/12"  => true
  "1/2 + 1/3 = 2/5"    => false
  "1/2 = 2/4 = 3/5"    => false
  "10 + 10 + 4"        => none
  "30 min = 1/2"       => none
}

const methods: List<Method> =
  catalog.problems.flat_map(each_problem => copy each_problem.methods[..])

test "every equation is true, except where a child's mistake is to drop the remainders" {
  lines = methods.flat_map(method => method.work)
  expect lines.filter(line => is_true(line) == false) == ["7 ÷ 3 = 2", "2 ÷ 3 = 0"]
}

test "a sound method ends with the right answer, and a mistake doesn't" {
  var indirect = List<Text>()
  for each_problem in catalog.problems {
    answer = evaluate(each_problem.expression) else panic("the problem isn't arithmetic")
    for method in each_problem.methods {
      ending = method.work[method.work.size - 1]
      has_answer = ending.words().any(word => evaluate(word) == answer)
      if method.idea is :x | :y {
        expect not has_answer
      } else if not has_answer {
        indirect.push(method.title)
      }
    }
  }

  // These draw the answer, or give it in parts.
  expect indirect
    == ["A tray of ten", "Deal them out", "Packs of ten", "A dozen cups", "Cut both ways"]
}
