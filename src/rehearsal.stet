// The colleagues try other orders on paper, knowing how the notebooks came up. They make only the
// moves that a player could, so what they find can be taught. It may not be the best there is.
// They never change partners.
import ./desks { Seat, seats }
import ./erasing
import ./lesson { Lesson }
import ./problem { Idea, aim }
import ./record { Kind }

// How many promising openings are carried on to the next length.
const beam_width = 30

// A presentation of a child's work, or a talk about it.
type Move = (Kind, Seat)

// A lesson that began with these moves, and ended with the aim and any closing talks.
type Trial { opening: List<Move>, outcome: Lesson, score: (Int, Int, Int) }

// Returns the best lesson found. Openings with talks can crowd a better one out of the beam, so
// presentations alone get a search of their own.
pub fn best_lesson(dealt: Lesson) -> Lesson {
  plain = search(dealt, [:presentation])
  with_talks = search(dealt, Kind.all)
  if with_talks.score > plain.score { with_talks.outcome } else { plain.outcome }
}

// A beam search over the openings that are made of these kinds of move.
fn search(dealt: Lesson, kinds: [Kind]) -> Trial {
  finale = dealt.pile.first_where(seat => dealt.idea_of(seat) == aim)
    else panic("every class has a child who wrote the aim")
  var best = try_opening(dealt, [], finale, kinds) else panic("every lesson has time for the aim")

  var beam: List<Trial> = [best]
  while not beam.is_empty() {
    beam =
      most_promising(dealt, beam.flat_map(trial => extensions(dealt, trial.opening, finale, kinds)))
    if beam.first() is some(leader) and leader.score > best.score { best = leader }
  }

  best
}

// Teaches a lesson of these moves, erasing what's suggested. Returns none if that takes too many
// minutes or too many saved notebooks, or has a talk that's refused or helps nobody.
fn teach(dealt: Lesson, moves: [Move]) -> Lesson? {
  var current = dealt
  for (kind, seat) in moves {
    if kind is :talk and not current.is_worth_a_talk(seat, current.pairing) { return none }

    match kind {
      :presentation => call_on(edit current, seat, moves)
      :talk => current.talk_over(seat)
    } catch refusal {
      if refusal is :no_time | :hands_full { return none }
      panic("the notebook is in hand, the suggestion makes room, and the talk is allowed")
    }
  }

  current
}

// Goes through the pile as far as this presenter, saving the others in `moves`, and invites them.
fn call_on(edit current: Lesson, presenter: Seat, moves: [Move]) {
  while not current.hand().has(presenter) {
    up = current.pile.first() else panic("an order names each child at most once")
    if moves.has((:presentation, up)) { current.save() } else { current.hand_back(up) }
  }

  current.invite(presenter, erasing.suggestion(current, presenter))
}

// Tries each next move: a child who hasn't presented, or a talk about the work of one who has.
fn extensions(dealt: Lesson, opening: [Move], finale: Seat, kinds: [Kind]) -> List<Trial> {
  moves = seats.filter(seat => seat != finale).map(seat => {
    (if opening.has((:presentation, seat)) { Kind.talk } else { Kind.presentation }, seat)
  })

  unused = moves.filter(move => kinds.has(move.0) and not opening.has(move))
  unused.filter_map(move => try_opening(dealt, copy opening + [move], finale, kinds))
}

// Reaching the aim counts first, then every other gain, and then time to spare.
fn try_opening(dealt: Lesson, take opening: List<Move>, finale: Seat, kinds: [Kind]) -> Trial? {
  var outcome = try teach(dealt, opening + [(Kind.presentation, finale)])
  if kinds.has(:talk) { hold_closing_talks(edit outcome) }

  gains = outcome.activities.sum(activity => activity.followers().size)
  score = (outcome.count_understanding(aim), gains, outcome.minutes_left())
  Trial { opening, outcome, score }
}

// Holds talks for as long as any would help, about the newest work first.
fn hold_closing_talks(edit current: Lesson) {
  pairing = current.pairing
  while current.board.last_where(work => current.is_worth_a_talk(work, pairing)) is some(work) {
    current.talk_over(work) catch _ { panic("a talk that's worth holding is allowed") }
  }
}

// Keeps the best trial for each order of ideas, so that near copies don't crowd out the rest.
fn most_promising(dealt: Lesson, take trials: List<Trial>) -> List<Trial> {
  trials.sort_by(trial => trial.score)
  trials.reverse()

  var seen = Set<List<(Kind, Idea)>>()
  trials.retain(trial => seen.add(trial.opening.map(((kind, seat)) => (kind, dealt.idea_of(seat)))))
  trials.truncate(beam_width)
  trials
}
