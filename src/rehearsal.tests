import ./catalog
import ./problems/division { origami }
import ./problems/fractions { barley_tea }
import ./problems/subtraction { persimmons }
import ./roster
import ./samples { any_lesson, sample_lesson, short_lesson }

fn try_order(order: [Seat]) -> Lesson? {
  teach(sample_lesson(), order.map(seat => (Kind.presentation, seat)))
}

test "an order is taught by saving the notebooks that come up too early" {
  expect try_order([0, 3, 2]) == short_lesson()
}

test "an order can't be taught if it needs a fourth saved notebook, or more minutes" {
  expect try_order([3, 2, 1, 0]) is not none
  expect try_order([4, 3, 2, 1, 0]) is none
  expect try_order([0, 1, 2, 3, 4, 5, 6]) is none
}

test "in class 3 of 72 ÷ 3, a talk brings the last child to the aim" {
  expect search(roster.deal(origami, 3), [:presentation]).outcome.count_understanding(aim) == 15
  expect best_lesson(roster.deal(origami, 3)).count_understanding(aim) == 16
}

test "an order without talks is kept where talks crowd it out of the search" {
  (dealt, reached) = each((roster.deal(persimmons, 71), 16), (roster.deal(barley_tea, 19), 15))
  expect search(dealt, Kind.all).outcome.count_understanding(aim) < reached
  expect best_lesson(dealt).count_understanding(aim) == reached
}

test "talks never make the advice worse, and each one teaches somebody" (class_number: u32) {
  dealt = any_lesson(class_number)
  (best, plain) = (best_lesson(dealt), search(dealt, [:presentation]).outcome)
  expect best.count_understanding(aim) >= plain.count_understanding(aim)
  expect best.activities.all(
    activity => activity.kind is :presentation or activity.followers().size > 0
  )
  expect best.activities.all(activity => activity.pairing is :side_by_side)
}

// These two keep the game worth playing when a problem's steps or minutes are changed.
test "a good order brings nearly everyone to the aim, and has a mistake in it" {
  dealt = roster.deal(catalog.problems[each(0..catalog.problems.size)], each(1..4))
  best = best_lesson(dealt)
  expect best.count_understanding(aim) >= 14
  expect best.presenters().any(seat => dealt.idea_of(seat).is_mistake())
  expect teach(dealt, best.activities.map(activity => (activity.kind, activity.author))) == best
}

test "inviting children as they come brings few to the aim" {
  chosen = catalog.problems[each(0..catalog.problems.size)]
  var reached = 0
  for class_number in 1..=50 {
    var current = roster.deal(chosen, class_number)
    for seat in copy current.pile {
      current.invite(seat, erasing.suggestion(current, seat)) catch _ { current.hand_back(seat) }
    }

    reached += current.count_understanding(aim)
  }

  expect reached < 50 * 5
}
