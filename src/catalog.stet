// The lessons that can be taught, easiest first.
import ./desks { Seat }
import ./lesson { Lesson }
import ./problem { Idea, Problem }
import ./problems/division
import ./problems/fractions
import ./problems/multiplication
import ./problems/subtraction

pub const problems: List<Problem> = [
  subtraction.persimmons,
  multiplication.chestnuts,
  division.origami,
  fractions.barley_tea,
]

// Whether every mistake is a step from the method that it grew from.
spec fn has_steps_to_mistakes(chosen: Problem) -> Bool {
  every idea: Idea {
    if chosen.method(idea).grows_from is some(origin) { chosen.is_close(origin, idea) }
  }
}

// In every lesson, a child who made a mistake sees through it when it's presented beside the method
// that it grew from, unless they already have.
pub proof fn own_mistake_is_seen_through(
  current: Lesson,
  presenter: Seat,
  erasing: [Seat],
  author: Seat,
) {
  require problems.has(current.problem.value)

  spec wrote = current.notebooks[author].idea
  spec activity = current.forecast(presenter, erasing)
  claim if wrote is :x | :y
      and current.notebooks[presenter].idea == wrote
      and any work in activity.beside {
        current.problem.method(wrote).grows_from == current.notebooks[work].idea
      } {
    activity.responses[author] is :followed(_) | :already_knew
  }

  prove has_steps_to_mistakes(current.problem.value)
}
