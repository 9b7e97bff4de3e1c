// Steps toward the claims on `gains`.
part of notes

// Whether the list has this child's gain from `activity`, if they made one.
spec fn is_listed(taught: Lesson, listed: [Gain], activity: Activity, seat: Seat) -> Bool {
  activity.responses[seat] is not :followed(_) | :helped(_) or any gain in listed {
    gain.seat == seat and gain.to == taught.notebooks[activity.author].idea
  }
}

spec fn lists_all_before(taught: Lesson, listed: [Gain], steps: Int) -> Bool {
  every step, activity in taught.activities {
    every seat: Seat {
      if step < steps { is_listed(taught, listed, activity, seat) }
    }
  }
}

// An idea that's been gained is held from then on, so no later step can cause it again.
proof fn is_gained_once(taught: Lesson, first: Gain, second: Gain) {
  require is_caused(taught, first), is_caused(taught, second)
  claim if first.seat == second.seat and first.to == second.to { first.step == second.step }
}
