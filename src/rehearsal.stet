// The colleagues try other orders on paper, knowing how the notebooks came up. They make only the
// moves that a player could, so what they find can be taught. It may not be the best there is.
import ./erasing
import ./lesson { Lesson, Seat, seats }
import ./problem { Idea, aim }

// How many promising openings are carried on to the next length.
const beam_width = 30

// A lesson that had these children present, and ended with the aim.
type Trial { opening: List<Seat>, outcome: Lesson, score: (Int, Int, Int) }

// Returns the best lesson found, by a beam search over what's presented before the aim.
pub fn best_lesson(dealt: Lesson) -> Lesson {
  finale = dealt.pile.first_where(seat => dealt.idea_of(seat) == aim)
    else panic("every class has a child who wrote the aim")
  var best = try_opening(dealt, [], finale) else panic("every lesson has time for the aim")

  var beam: List<Trial> = [best]
  while not beam.is_empty() {
    beam = most_promising(dealt, beam.flat_map(trial => extensions(dealt, trial.opening, finale)))
    if beam.first() is some(leader) and leader.score > best.score { best = leader }
  }

  best.outcome
}

// Teaches a lesson in which these children present in this order, erasing what's suggested. Returns
// none if that takes too many minutes, or too many saved notebooks.
pub fn teach_in_order(dealt: Lesson, order: [Seat]) -> Lesson? {
  var current = dealt
  for presenter in order {
    call_on(edit current, presenter, order) catch refusal {
      if refusal is :no_time | :hands_full { return none }
      panic("the presenter's notebook is in hand, and the suggestion makes room")
    }
  }

  current
}

// Goes through the pile as far as this presenter, saving the others in `order`, and invites them.
fn call_on(edit current: Lesson, presenter: Seat, order: [Seat]) {
  while not current.hand().has(presenter) {
    up = current.pile.first() else panic("an order names each child at most once")
    if order.has(up) { current.save() } else { current.hand_back(up) }
  }

  current.invite(presenter, erasing.suggestion(current, presenter))
}

fn extensions(dealt: Lesson, opening: [Seat], finale: Seat) -> List<Trial> {
  unused = seats.filter(seat => seat != finale and not opening.has(seat))
  unused.filter_map(seat => try_opening(dealt, copy opening + [seat], finale))
}

// Reaching the aim counts first, then every other gain, and then time to spare.
fn try_opening(dealt: Lesson, take opening: List<Seat>, finale: Seat) -> Trial? {
  outcome = try teach_in_order(dealt, opening + [finale])
  gains = outcome.activities.sum(given => given.followers().size)
  score = (outcome.count_understanding(aim), gains, outcome.minutes_left())
  Trial { opening, outcome, score }
}

// Keeps the best trial for each order of ideas, so that near copies don't crowd out the rest.
fn most_promising(dealt: Lesson, take trials: List<Trial>) -> List<Trial> {
  trials.sort_by(trial => trial.score)
  trials.reverse()

  var seen = Set<List<Idea>>()
  trials.retain(trial => seen.add(trial.opening.map(seat => dealt.idea_of(seat))))
  trials.truncate(beam_width)
  trials
}
