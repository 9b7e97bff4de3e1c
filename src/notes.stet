// What the colleagues wrote down: who followed each step, and who was left behind.
part proofs/notes

import ./desks { Seat, partner_of, seats }
import ./following { History }
import ./lesson { Lesson }
import ./problem { Idea, aim }
import ./record { Activity }
import ./roster
import ./words

// A child got from one idea to another.
pub data Gain {
  seat: Seat,
  from: Idea,
  to: Idea,
  // The position of the presentation or the talk that caused it.
  step: Size,
  // The position of the work's presentation. It's earlier than `step` if that was a talk.
  presentation: Size,
  // The partner, if one was needed.
  partner: Seat?,
}

pub type Tone = plain | gain | loss

pub data Line { tone: Tone, text: Text }
pub data Entry { heading: Text, lines: List<Line> }

spec fn held_after(taught: Lesson, steps: Int, seat: Seat, idea: Idea) -> Bool {
  History(taught.problem.value, taught.notebooks, taught.activities.first_items(steps))
    .holds(seat, idea)
}

// Whether `presentation` is where the work of this step was put on the board.
spec fn is_presentation_of(taught: Lesson, step: Size, presentation: Size) -> Bool {
  activity = taught.activities.get(step) else return false
  shown = taught.activities.get(presentation) else return false
  shown.kind is :presentation
    and shown.author == activity.author
    and if activity.kind is :talk { presentation < step } else { presentation == step }
}

// Whether the child could take this step alone, or else only with the partner who's named.
spec fn is_truly_credited(taught: Lesson, gain: Gain) -> Bool {
  activity = taught.activities.get(gain.step) else return false
  before = History(taught.problem.value, taught.notebooks, taught.activities[..gain.step])
  partner = gain.partner else return before.is_foothold(activity, gain.seat, gain.from)

  partner == partner_of(gain.seat, activity.pairing)
    and before.is_foothold_with_partner(activity, gain.seat, gain.from)
    and every from: Idea { not before.is_foothold(activity, gain.seat, from) }
}

spec fn is_caused(taught: Lesson, gain: Gain) -> Bool {
  activity = taught.activities.get(gain.step) else return false
  taught.notebooks[activity.author].idea == gain.to
    and is_presentation_of(taught, gain.step, gain.presentation)
    and is_truly_credited(taught, gain)
    and not held_after(taught, gain.step, gain.seat, gain.to)
    and held_after(taught, gain.step + 1, gain.seat, gain.to)
}

// Whether the gains go by step and then by seat, with at most one for a child at each step.
spec fn is_in_order(listed: [Gain]) -> Bool {
  every later in 0..listed.size {
    every earlier in 0..later {
      (first, second) = (listed[earlier], listed[later])
      first.step < second.step or (first.step == second.step and first.seat < second.seat)
    }
  }
}

// Returns every gain in the lesson, in order. The notes report gains from this list alone.
pub fn gains(taught: Lesson) -> List<Gain> {
  // The child lacked the idea before the step that's named, which showed it to them. They held the
  // idea that they came from, which was close, and on the board if it had to be and no partner is
  // named.
  claim every gain in result { is_caused(taught, gain) }

  // No child is said to gain the same idea twice.
  claim every position, gain in result {
    every other in result[..position] { other.seat != gain.seat or other.to != gain.to }
  }

  claim is_in_order(result)

  // Whatever a child understands at the end, and didn't at the start, is listed.
  claim every seat: Seat {
    every idea: Idea {
      if held_after(taught, taught.activities.size, seat, idea)
          and not held_after(taught, 0, seat, idea) {
        any gain in result { gain.seat == seat and gain.to == idea }
      }
    }
  }

  var found = List<Gain>()
  for step, activity in taught.activities {
    for position, seat in seats {
      invariant is_in_order(found) and lists_all_before(taught, found, step)
      invariant every gain in found {
        is_caused(taught, gain)
          and (gain.step < step or (gain.step == step and gain.seat < position))
      }

      invariant every done: Seat {
        if done < position { is_listed(taught, found, activity, done) }
      }

      if gain_at(taught, step, seat) is some(gain) { found.push(gain) }
    }
  }

  prove every first in found {
    every second in found {
      if first.seat == second.seat and first.to == second.to { first.step == second.step }
    }
  } by {
    is_gained_once(taught, first, second)
  }

  found
}

fn gain_at(taught: Lesson, step: Size, seat: Seat) -> Gain? {
  require step < taught.activities.size
  claim (result is not none) == taught.activities[step].responses[seat].has_followed()
  claim if result is some(gain) {
    gain.seat == seat and gain.step == step and is_caused(taught, gain)
  }

  activity = taught.activities[step]
  (from, partner): (Idea, Seat?) = match activity.responses[seat] {
    :followed(idea) => (idea, none)
    :helped(idea) => (idea, partner_of(seat, activity.pairing))
    :already_knew | :at_aim | :left_behind(_) => return none
  }

  to = taught.idea_of(activity.author)
  Gain { seat, from, to, step, presentation: presentation_of(taught, step), partner }
}

// Returns the position of the presentation that put this step's work on the board.
fn presentation_of(taught: Lesson, step: Size) -> Size {
  require step < taught.activities.size
  claim is_presentation_of(taught, step, result)

  activity = taught.activities[step]
  if activity.kind is :presentation { return step }

  taught.activities[..step].find_last_where(
    shown => shown.kind is :presentation and shown.author == activity.author
  ) else panic("only presented work is talked over")
}

// Those who are left behind at a step are just those who need help: they weren't at the aim, and
// they came away without the idea that was shown.
pub proof fn left_behind_need_help(taught: Lesson, step: Size, seat: Seat) {
  require step < taught.activities.size

  spec activity = taught.activities[step]
  spec shown = taught.notebooks[activity.author].idea
  claim (activity.responses[seat] is :left_behind(_))
    == (not held_after(taught, step, seat, aim) and not held_after(taught, step + 1, seat, shown))
}

pub fn step_by_step(taught: Lesson) -> List<Entry> {
  if taught.activities.is_empty() {
    return [Entry { heading: "Nobody went to the board.", lines: [] }]
  }

  all_gains = gains(taught)
  List.filled_by(taught.activities.size, step => {
    step_entry(taught, step, all_gains.filter(gain => gain.step == step))
  })
}

fn step_entry(taught: Lesson, step: Size, caused: [Gain]) -> Entry {
  activity = taught.activities[step]
  beside = words.letters(activity.beside.map(seat => taught.idea_of(seat)))
  setting: Text = if beside.is_empty() { "alone on the board" } else { "beside {beside}" }

  var lines = List<Line>()
  for from in Idea.all {
    followers =
      caused.filter(gain => gain.from == from and gain.partner is none).map(gain => gain.seat)
    if not followers.is_empty() {
      lines.push(Line {
        tone: :gain,
        text: "{words.names(followers)} followed from {from.letter()}.",
      })
    }
  }

  for gain in caused {
    if gain.partner is some(partner) {
      help = "with {roster.name(partner)}'s help"
      text = "{roster.name(gain.seat)} followed from {gain.from.letter()} {help}."
      lines.push(Line { tone: :gain, text })
    }
  }

  if caused.is_empty() {
    lines.push(Line { tone: :plain, text: "Nobody gained anything from it." })
  }

  for (obstacle, children) in words.left_behind(activity) {
    lines.push(Line { tone: :loss, text: "{words.names(children)} {words.reason(obstacle)}." })
  }

  work = titled(taught, taught.idea_of(activity.author))
  author = roster.name(activity.author)
  event = match activity.kind {
    :presentation => "{author} showed {work}"
    :talk => "Partners talked over {author}'s {work}"
  }

  Entry { heading: "Step {step + 1}: {event}, {setting}", lines }
}

// The children who didn't reach the aim come first.
pub fn child_by_child(taught: Lesson) -> List<Entry> {
  all_gains = gains(taught)
  seats.sorted_by(seat => taught.child(seat).understands(aim)).map(seat => {
    child_entry(taught, seat, all_gains.filter(gain => gain.seat == seat))
  })
}

fn child_entry(taught: Lesson, seat: Seat, own: [Gain]) -> Entry {
  wrote = taught.idea_of(seat)
  var heading = "{roster.name(seat)} wrote {titled(taught, wrote)}"
  if wrote.is_mistake() {
    heading.add(", and understood {taught.problem.starting_idea(wrote).letter()}")
  }

  var lines = own.map(gain => Line { tone: :gain, text: describe(taught, gain) })
  if own.is_empty() {
    lines.push(Line { tone: :plain, text: "Learned nothing new today." })
  }

  if not taught.child(seat).understands(aim) {
    reason = reason_for_missing_aim(taught, seat)
    lines.push(Line { tone: :loss, text: "Didn't reach the aim: {reason}." })
  }

  Entry { heading, lines }
}

fn describe(taught: Lesson, gain: Gain) -> Text {
  presenter = roster.name(taught.activities[gain.presentation].author)
  letter = gain.to.letter()
  progress = if gain.to.is_mistake() {
    "Saw through {letter} using"
  } else {
    "Got to {letter} from"
  }

  var cause = match taught.activities[gain.step].kind {
    :presentation => "when {presenter} presented"
    :talk => "in the talk about what {presenter} presented at step {gain.presentation + 1}"
  }

  if gain.partner is some(partner) { cause.add(", with {roster.name(partner)} as their partner") }
  "{progress} {gain.from.letter()} at step {gain.step + 1}, {cause}."
}

// Says what stopped a child the last time that the aim was presented or talked over.
fn reason_for_missing_aim(taught: Lesson, seat: Seat) -> Text {
  step = taught.activities.find_last_where(activity => taught.idea_of(activity.author) == aim)
    else return "nobody presented {aim.letter()}"
  :left_behind(obstacle) =
    taught.activities[step].responses[seat] else panic("this child reached the aim")
  "at step {step + 1}, {words.reason(obstacle)}"
}

fn titled(taught: Lesson, idea: Idea) -> Text {
  "{idea.letter()} ({taught.problem.method(idea).title})"
}
