import ./problems/subtraction { persimmons }

const drew = Child { wrote: :a, understood: [:a] }
const used_tray = Child { wrote: :d, understood: [:d] }
const flipped = Child { wrote: :x, understood: [:a] }

test "a child takes a short step with nothing else on the board" {
  expect drew.respond(persimmons, :d, []) == :followed(:a)
}

test "there's nothing to gain from an idea that's understood" {
  expect drew.respond(persimmons, :a, []) == :already_knew
}

test "a long step needs the child's idea on the board" {
  expect used_tray.respond(persimmons, :g, [:d]) == :followed(:d)
  expect used_tray.respond(persimmons, :g, [:e]) == :left_behind(:not_on_board(:d))
}

test "the idea that's missing from the board may be one that was learned today" {
  learned_tray = Child { ..drew, understood: [:a, :d] }
  expect learned_tray.respond(persimmons, :g, []) == :left_behind(:not_on_board(:d))
}

test "work on the board is no help to a child who doesn't understand it" {
  expect drew.respond(persimmons, :g, [:d, :e]) == :left_behind(:nothing_close)
}

test "a mistake teaches only beside a method that the child understands" {
  expect drew.respond(persimmons, :x, [:a]) == :followed(:a)
  expect flipped.respond(persimmons, :x, [:a]) == :followed(:a)
  expect flipped.respond(persimmons, :x, []) == :left_behind(:not_on_board(:a))
}

test "a child's own mistake keeps them from the aim, and only from that, till they see through it" {
  expect flipped.respond(persimmons, :d, []) == :followed(:a)

  halfway = Child { ..flipped, understood: [:a, :d, :y] }
  expect halfway.respond(persimmons, :g, [:d]) == :left_behind(:own_mistake)

  corrected = Child { ..flipped, understood: [:a, :x] }
  expect corrected.respond(persimmons, :g, []) == :followed(:x)
}

test "the board isn't blamed when a child's own mistake would have stopped them anyway" {
  halfway = Child { ..flipped, understood: [:a, :d] }
  expect halfway.respond(persimmons, :g, []) == :left_behind(:own_mistake)
  expect flipped.respond(persimmons, :g, []) == :left_behind(:nothing_close)
}

test "a child steps from the latest idea that will do" {
  child = Child { wrote: :b, understood: [:b, :e, :f] }
  expect child.respond(persimmons, :g, [:e, :f]) == :followed(:f)
  expect child.respond(persimmons, :g, [:e]) == :followed(:e)
}

test "a child who wrote the aim, or has reached it, is never left behind" {
  child = each(Child { wrote: :g, understood: [:g] }, Child { wrote: :d, understood: [:d, :g] })
  expect child.respond(persimmons, :b, []) == :at_aim
  expect child.respond(persimmons, :f, []) == :at_aim
  expect child.respond(persimmons, :f, [:g]) == :followed(:g)
  expect child.respond(persimmons, :g, []) == :already_knew
}

const wrote_aim = Child { wrote: :g, understood: [:g] }

test "in a talk, a second look is enough if the work is there, and no partner is credited" {
  expect used_tray.respond_in_talk(persimmons, :g, [:d], each(drew, wrote_aim)) == :followed(:d)
  expect drew.respond_in_talk(persimmons, :d, [], each(drew, used_tray)) == :followed(:a)
}

test "a partner who understands the idea stands in for missing work" {
  expect used_tray.respond_in_talk(persimmons, :g, [], wrote_aim) == :helped(:d)
  expect used_tray.respond_in_talk(persimmons, :g, [], used_tray) == :left_behind(:not_on_board(:d))
}

test "a partner can't make up for an idea that the child doesn't hold" {
  partner = Child { wrote: :d, understood: [:d, :g] }
  expect drew.respond_in_talk(persimmons, :g, [:d], partner) == :left_behind(:nothing_close)
}

test "a partner is no help with a mistake, or past a child's own" {
  partner = Child { wrote: :x, understood: [:a, :x, :g] }
  expect drew.respond_in_talk(persimmons, :x, [], partner) == :left_behind(:not_on_board(:a))

  halfway = Child { ..flipped, understood: [:a, :d] }
  expect halfway.respond_in_talk(persimmons, :g, [], partner) == :left_behind(:own_mistake)
}

test "a partner helps a child who's at the aim, or who steps from a mistake, like any other" {
  expect wrote_aim.respond_in_talk(persimmons, :d, [], used_tray) == :helped(:g)
  expect wrote_aim.respond_in_talk(persimmons, :d, [], drew) == :at_aim

  corrected = Child { wrote: :g, understood: [:g, :x] }
  expect corrected.respond_in_talk(persimmons, :a, [], drew) == :helped(:x)
}

test "a talk names the latest idea that does without the partner, or else the latest of all" {
  child = Child { wrote: :b, understood: [:b, :e, :f] }
  expect child.respond_in_talk(persimmons, :g, [:e], wrote_aim) == :followed(:e)
  expect child.respond_in_talk(persimmons, :g, [], wrote_aim) == :helped(:f)
}
