// Sentences about the children and how they took a step, for the classroom and the notes.
import ./child { Obstacle }
import ./desks { Seat, seats }
import ./lesson { Lesson }
import ./problem { Idea }
import ./record { Activity }
import ./roster

// Returns "A", "A and B" or "A, B and C".
pub fn series(items: [Text]) -> Text {
  if items.size < 2 { return items.join("") }
  "{items[..items.size - 1].join(", ")} and {items[items.size - 1]}"
}

pub fn names(children: [Seat]) -> Text { series(children.map(seat => Text(roster.name(seat)))) }

pub fn letters(ideas: [Idea]) -> Text { series(ideas.map(idea => idea.letter())) }

pub fn reason(obstacle: Obstacle) -> Text {
  match obstacle {
    :nothing_close => "understood nothing close to it"
    :not_on_board(idea) => "needed {idea.letter()} on the board beside it"
    :own_mistake => "still believed their own mistake"
  }
}

// Returns the children who were left behind, grouped by what stopped them. The largest group is
// first.
pub fn left_behind(activity: Activity) -> List<(Obstacle, List<Seat>)> {
  claim every group in result {
    every seat in group.1 { activity.responses[seat] == :left_behind(group.0) }
  }

  claim every seat: Seat {
    if activity.responses[seat] is :left_behind(obstacle) {
      any group in result { group.0 == obstacle and group.1.has(seat) }
    }
  }

  var groups = Map<Obstacle, List<Seat>>()
  for position, seat in seats {
    invariant every obstacle, children in groups {
      every listed in children { activity.responses[listed] == :left_behind(obstacle) }
    }

    invariant every done: Seat {
      if done < position and activity.responses[done] is :left_behind(obstacle) {
        groups.get(obstacle) is some(children) and children.has(done)
      }
    }

    if activity.responses[seat] is :left_behind(obstacle) {
      groups.get_or_insert(obstacle, []).push(seat)
    }
  }

  groups.map((obstacle, children) => (obstacle, copy children)).sorted_by(group => -group.1.size)
}

// Returns what's heard in the room after a presentation or a talk.
pub fn reaction(current: Lesson, activity: Activity) -> Text {
  method = current.problem.method(current.idea_of(activity.author))
  followers = activity.followers()

  // The best moment is when the author of a mistake sees through it. Otherwise a neighbor speaks.
  speaker = followers.first_where(seat => current.idea_of(seat) == method.idea)
    else followers.min_by(seat => (seat - activity.author).abs())
  if speaker is some(seat) {
    manner = if seat == activity.author { ", slowly" } else { "" }
    return "{roster.name(seat)}{manner}: \"{method.insight}\""
  }

  if activity.responses.all(response => response is :already_knew) {
    "\"We know that one!\""
  } else {
    "The room goes quiet. Somebody drops a pencil."
  }
}
