import ./catalog
import ./roster
import ./samples { sample_lesson, short_lesson }

fn presenters(taught: Lesson) -> List<Seat> { taught.activities.map(given => given.presenter) }

test "an order is taught by saving the notebooks that come up too early" {
  expect teach_in_order(sample_lesson(), [0, 3, 2]) == short_lesson()
}

test "an order can't be taught if it needs a fourth saved notebook, or more minutes" {
  expect teach_in_order(sample_lesson(), [3, 2, 1, 0]) is not none
  expect teach_in_order(sample_lesson(), [4, 3, 2, 1, 0]) is none
  expect teach_in_order(sample_lesson(), [0, 1, 2, 3, 4, 5, 6]) is none
}

// These two keep the game worth playing when a problem's steps or minutes are changed.
test "a good order brings nearly everyone to the aim, and has a mistake in it" {
  dealt = roster.deal(Frozen.of(catalog.problems[each(0..catalog.problems.size)]), each(1..4))
  best = best_lesson(dealt)
  expect best.count_understanding(aim) >= 14
  expect presenters(best).any(seat => dealt.idea_of(seat).is_mistake())
  expect teach_in_order(dealt, presenters(best)) == best
}

test "inviting children as they come brings few to the aim" {
  chosen = Frozen.of(catalog.problems[each(0..catalog.problems.size)])
  var reached = 0
  for class_number in 1..=50 {
    var current = roster.deal(chosen, class_number)
    for seat in copy current.pile {
      current.invite(seat, erasing.suggestion(current, seat)) catch _ { current.hand_back(seat) }
    }

    reached += current.count_understanding(aim)
  }

  expect reached < 50 * 5
}
