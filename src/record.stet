// The record of a lesson: what each child wrote, and what happened at each step.
must not panic

import ./child { Response }
import ./desks { Pairing, Seat, class_size, seats }
import ./problem { Idea, Minutes, Panels }

// A child's solution, with the time and the space that they'd need to present it.
pub data Notebook { idea: Idea, minutes: Minutes, panels: Panels }

// These have an item for each seat.
pub type Notebooks = List<Notebook> where it.size == class_size
pub type Responses = List<Response> where it.size == class_size

// In a talk, partners go over work that was presented earlier and is still on the board.
pub type Kind = presentation | talk

// One numbered step of a lesson.
pub data Activity {
  kind: Kind,
  // The child whose work it's about.
  author: Seat,
  // The other work that was on the board.
  beside: List<Seat>,
  // How the class was paired at the time, which only matters in a talk.
  pairing: Pairing,
  responses: Responses,
}

pub fn Activity.followers(self) -> List<Seat> {
  claim every seat: Seat {
    result.has(seat) == (@responses[seat] is :followed(_) | :helped(_))
  }

  seats.filter(seat => @responses[seat].has_followed())
}

// Returns the followers who needed their partner.
pub fn Activity.helped(self) -> List<Seat> { seats.filter(seat => @responses[seat] is :helped(_)) }

// The rule is that a talk takes one minute. This says 1 and not `talk_minutes`, so that a wrong
// value there breaks the proofs.
pub spec fn minutes_spent(notebooks: Notebooks, activities: [Activity]) -> Int {
  activities.sum(activity => match activity.kind {
    :presentation => Int(notebooks[activity.author].minutes)
    :talk => 1
  })
}

// Whether one of these steps is a presentation of this work, or a talk about it, as `kind` says.
pub spec fn is_recorded(activities: [Activity], kind: Kind, work: Seat) -> Bool {
  any activity in activities { activity.kind == kind and activity.author == work }
}
