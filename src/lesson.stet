// A lesson in progress: the notebooks, the board and the clock, and the moves that change them.
must not panic

import ./child { Child }
import ./desks { Pairing, Seat, class_size, partner_of, seats }
import ./following { History }
import ./problem { Idea, Problem, board_panels }
import ./record { Activity, Notebooks, is_recorded, minutes_spent }

pub const max_saved = 3
pub const talk_minutes = 1

pub type Refusal = not_in_hand | no_time | no_room | hands_full | not_on_board | talked_over

pub type Lesson {
  pub readonly problem: Frozen<Problem>,
  pub readonly notebooks: Notebooks,
  // The notebook that's up now, and then those still to come.
  pub readonly pile: List<Seat>,
  pub readonly saved: List<Seat> = [],
  pub readonly board: List<Seat> = [],
  pub readonly pairing: Pairing = :side_by_side,
  // What the children have learned is read from these, and isn't stored anywhere else.
  pub readonly activities: List<Activity> = [],
}
  // The board's space and the lesson's minutes are never exceeded.
  claim @board.sum(seat => Int(@notebooks[seat].panels)) <= board_panels
  claim minutes_spent(@notebooks, @activities) <= @problem.minutes
  claim @saved.size <= max_saved

  // Only presented work is on the board.
  claim every seat in @board { is_recorded(@activities, :presentation, seat) }

  // A talk is about work that had been presented, and hadn't been talked over.
  claim every step, activity in @activities {
    if activity.kind is :talk {
      is_recorded(@activities[..step], :presentation, activity.author)
        and not is_recorded(@activities[..step], :talk, activity.author)
    }
  }

  // Every step taught just the children who could follow it at the time.
  claim every step, activity in @activities {
    every seat: Seat {
      History(@problem.value, @notebooks, @activities[..step]).is_fair(activity, seat)
    }
  }

  // The reason that's recorded for each of the others was true at the time.
  claim every step, activity in @activities {
    every seat: Seat {
      History(@problem.value, @notebooks, @activities[..step]).has_true_reason(activity, seat)
    }
  }

  // No move changes the problem, or what the children wrote.
  claim every method {
    identical(@problem, old @problem) and @notebooks == old @notebooks
  }

  // A move leaves the board and the record alone, or else records one step, about work that's up
  // and beside work that really was, with the class paired as it was and still is. So nobody
  // forgets, and minutes that are spent never come back.
  claim every method {
    (@activities == old @activities and @board == old @board)
      or (@activities.last() is some(activity)
        and @activities == old @activities + [activity]
        and (every work in activity.beside { (old @board).has(work) })
        and activity.pairing == old @pairing
        and @pairing == old @pairing
        and match activity.kind {
          :presentation => @board == activity.beside + [activity.author]
          :talk => @board == old @board
            and @board.has(activity.author)
            and activity.beside == @board.filter(work => work != activity.author)
        })
  }

pub fn Lesson.new(
  take problem: Frozen<Problem>,
  take notebooks: Notebooks,
  take pile: List<Seat>,
) -> Lesson {
  claim result.saved.is_empty() and result.board.is_empty() and result.activities.is_empty()
  claim result.pairing is :side_by_side

  Lesson { problem, notebooks, pile }
}

spec fn Lesson.so_far(self) -> History { History(@problem.value, @notebooks, @activities) }

pub fn Lesson.idea_of(self, seat: Seat) -> Idea { @notebooks[seat].idea }

pub fn Lesson.minutes_left(self) -> Int {
  claim result >= 0 and minutes_spent(@notebooks, @activities) + result == @problem.minutes

  @problem.minutes - @activities.sum(activity => match activity.kind {
    :presentation => Int(@notebooks[activity.author].minutes)
    :talk => talk_minutes
  })
}

// Returns the children who have been to the board, in order.
pub fn Lesson.presenters(self) -> List<Seat> {
  @activities.filter(activity => activity.kind is :presentation).map(activity => activity.author)
}

pub fn Lesson.panels_used(self, works: [Seat]) -> Int {
  works.sum(seat => Int(@notebooks[seat].panels))
}

// Returns the child as they are now, with their ideas in the order that they learned them.
pub fn Lesson.child(self, seat: Seat) -> Child {
  claim result.wrote == @notebooks[seat].idea
  claim every idea: Idea { result.understood.has(idea) == @so_far().holds(seat, idea) }

  wrote = @idea_of(seat)
  var understood: List<Idea> = [@problem.starting_idea(wrote)]
  for activity in @activities {
    if activity.responses[seat].has_followed() { understood.push(@idea_of(activity.author)) }
  }

  Child { wrote, understood }
}

pub fn Lesson.count_understanding(self, idea: Idea) -> Size {
  seats.count(seat => @child(seat).understands(idea))
}

// The notebooks that can be acted on: the one that's up, and then the saved ones.
pub fn Lesson.hand(self) -> List<Seat> { copy @pile.first_items(1) + @saved }

pub fn Lesson.to_come(self) -> [Seat] {
  if @pile.is_empty() { @pile } else { @pile[1..] }
}

// Returns whether no other notebook that can still be used has the same idea.
pub fn Lesson.is_last_of_its_kind(self, seat: Seat) -> Bool {
  (@pile + @saved).all(other => other == seat or @idea_of(other) != @idea_of(seat))
}

pub fn Lesson.has_time_for(self, seat: Seat) -> Bool { @notebooks[seat].minutes <= @minutes_left() }

pub fn Lesson.has_room_for(self, seat: Seat, erasing: [Seat]) -> Bool {
  @panels_used(@board_without(erasing)) + @notebooks[seat].panels <= board_panels
}

pub fn Lesson.has_time_for_a_notebook(self) -> Bool {
  @pile.any(seat => @has_time_for(seat)) or @saved.any(seat => @has_time_for(seat))
}

// Whether this work is on the board and hasn't been talked over, and a minute is left.
spec fn allows_talk(current: Lesson, work: Seat) -> Bool {
  current.board.has(work)
    and not is_recorded(current.activities, :talk, work)
    and minutes_spent(current.notebooks, current.activities) < current.problem.minutes
}

// Returns whether this work can be talked over now, and with these partners that would bring
// somebody a new idea.
pub fn Lesson.is_worth_a_talk(self, work: Seat, pairing: Pairing) -> Bool {
  claim result
    == (allows_talk(self, work) and any seat: Seat {
      @talk_forecast(work, pairing).responses[seat] is :followed(_) | :helped(_)
    })

  @talk_refusal(work) is none and not @talk_forecast(work, pairing).followers().is_empty()
}

// A lesson is over when nothing that's left could be presented, and no talk would help, with
// either kind of partner.
pub fn Lesson.is_over(self) -> Bool {
  spec spent = minutes_spent(@notebooks, @activities)
  spec is_talk_left = any work in @board {
    @is_worth_a_talk(work, :side_by_side) or @is_worth_a_talk(work, :front_and_back)
  }

  claim result
    == (not is_talk_left
      and every seat in @pile + @saved { spent + @notebooks[seat].minutes > @problem.minutes })

  // A lesson that goes on always has a notebook to act on, or a talk to hold.
  claim result or not @hand().is_empty() or is_talk_left

  not @has_time_for_a_notebook()
    and not @board.any(work => Pairing.all.any(pairing => @is_worth_a_talk(work, pairing)))
}

// Returns what would happen if this child presented now.
pub fn Lesson.forecast(self, presenter: Seat, erasing: [Seat]) -> Activity {
  claim every seat: Seat { @so_far().is_fair(result, seat) }

  claim every seat: Seat { @so_far().has_true_reason(result, seat) }

  // A wrong answer with nothing to compare it with teaches nobody.
  claim if @notebooks[presenter].idea is :x | :y and @board.all(work => erasing.has(work)) {
    every seat: Seat { not result.responses[seat].has_followed() }
  }

  beside = @board_without(erasing)
  ideas = beside.map(seat => @idea_of(seat))
  responses = List.filled_by(class_size, seat => {
    @child(Seat(seat)).respond(@problem.value, @idea_of(presenter), ideas)
  })

  Activity { kind: :presentation, author: presenter, beside, pairing: @pairing, responses }
}

// Returns what would happen if these partners talked over this work now.
pub fn Lesson.talk_forecast(self, work: Seat, pairing: Pairing) -> Activity {
  claim result.pairing == pairing
  claim every seat: Seat { @so_far().is_fair(result, seat) } by { cases result.responses[seat] }

  claim every seat: Seat { @so_far().has_true_reason(result, seat) }

  // Talking about a wrong answer with nothing to compare it with teaches nobody.
  claim if @notebooks[work].idea is :x | :y and @board.all(other => other == work) {
    every seat: Seat { not result.responses[seat].has_followed() }
  }

  beside = @board_without([work])
  ideas = beside.map(seat => @idea_of(seat))
  prove every idea: Idea {
    ideas.has(idea) == any other in beside { @notebooks[other].idea == idea }
  }

  responses = List.filled_by(class_size, seat => {
    partner = @child(partner_of(Seat(seat), pairing))
    @child(Seat(seat)).respond_in_talk(@problem.value, @idea_of(work), ideas, partner)
  })

  Activity { kind: :talk, author: work, beside, pairing, responses }
}

// Returns why this work can't be talked over now, or none if it can.
pub fn Lesson.talk_refusal(self, work: Seat) -> Refusal? {
  if not @board.has(work) { return :not_on_board }
  if @activities.any(activity => activity.kind is :talk and activity.author == work) {
    return :talked_over
  }

  if @minutes_left() < talk_minutes { :no_time } else { none }
}

// Whether just this notebook has left the teacher's hands, and the others are in the same order.
spec fn is_given_back(before: Lesson, after: Lesson, seat: Seat) -> Bool {
  if before.pile.first() == seat {
    return before.pile == [seat] + after.pile and after.saved == before.saved
  }

  slot = before.saved.find(seat) else return false
  after.pile == before.pile and after.saved == before.saved[..slot] + before.saved[slot + 1..]
}

// Erases some of the board, and has the child present.
pub fn Lesson.invite(edit self, seat: Seat, erasing: [Seat]) {
  spec before = old self
  spec kept = before.board.filter(work => not erasing.has(work))
  spec is_in_hand = before.pile.first() == seat or before.saved.has(seat)
  spec panels = (kept + [seat]).sum(work => Int(before.notebooks[work].panels))
  spec minutes = before.notebooks[seat].minutes + minutes_spent(before.notebooks, before.activities)

  // An invitation that fits is accepted, and one that's refused costs nothing.
  claim succeeds == (is_in_hand and panels <= board_panels and minutes <= @problem.minutes)
  claim if fails { identical(self, old self) }

  // The teacher is only asked for more room when that's all that's lacking.
  claim (fails Refusal.no_room)
    == (is_in_hand and minutes <= @problem.minutes and panels > board_panels)

  // Only the chosen work is erased. The presentation is recorded with what was left beside it.
  claim if succeeds { @board == kept + [seat] }
  claim if succeeds {
    @activities.last() is some(activity)
      and @activities == old @activities + [activity]
      and activity.kind is :presentation
      and activity.author == seat
      and activity.beside == kept
  }

  claim if succeeds {
    @activities == old @activities + [before.forecast(seat, erasing)]
  }

  claim if succeeds { is_given_back(before, self, seat) }

  if not @hand().has(seat) { fail Refusal.not_in_hand }
  if not @has_time_for(seat) { fail Refusal.no_time }
  if not @has_room_for(seat, erasing) { fail Refusal.no_room }

  activity = @forecast(seat, erasing)
  @hand_back(seat)
  @board = activity.beside + [seat]
  @activities.push(activity)
}

// Has partners talk over this work, whether or not anyone would gain.
pub fn Lesson.talk_over(edit self, work: Seat) {
  spec before = old self
  claim succeeds == allows_talk(before, work)
  claim if fails { identical(self, old self) }
  claim if succeeds {
    @activities == old @activities + [before.talk_forecast(work, before.pairing)]
  }

  claim if succeeds {
    @activities.last() is some(activity) and activity.kind is :talk and activity.author == work
  }

  claim @board == old @board and @pile == old @pile and @saved == old @saved

  if @talk_refusal(work) is some(refusal) { fail refusal }
  @activities.push(@talk_forecast(work, @pairing))
}

// Turns the class from side by side to front and back, or back again.
pub fn Lesson.change_partners(edit self) {
  claim @pairing != old @pairing

  // It takes no time, teaches nobody, and leaves the board and the notebooks alone.
  claim @activities == old @activities
  claim @board == old @board and @pile == old @pile and @saved == old @saved

  @pairing = if @pairing is :side_by_side { :front_and_back } else { :side_by_side }
}

// Keeps the notebook that's up for later, which brings up the next.
pub fn Lesson.save(edit self) {
  claim @board == old @board and @activities == old @activities and @pairing == old @pairing
  claim if fails { identical(self, old self) }
  claim succeeds == (not (old @pile).is_empty() and (old @saved).size < max_saved)
  claim if succeeds {
    @saved == old @saved + (old @pile)[..1] and @pile == (old @pile)[1..]
  }

  if @pile.is_empty() { fail Refusal.not_in_hand }
  if @saved.size >= max_saved { fail Refusal.hands_full }
  @saved.push(@pile.remove(0))
}

// Gives a notebook back to its author for good.
pub fn Lesson.hand_back(edit self, seat: Seat) {
  claim @board == old @board and @activities == old @activities and @pairing == old @pairing
  claim if fails { identical(self, old self) }
  claim succeeds == ((old @pile).first() == seat or (old @saved).has(seat))
  claim if succeeds { is_given_back(old self, self, seat) }

  if @pile.first() == seat {
    _ = @pile.remove(0)
  } else {
    _ = @saved.remove(@saved.find(seat) else fail Refusal.not_in_hand)
  }
}

fn Lesson.board_without(self, erasing: [Seat]) -> List<Seat> {
  @board.filter(seat => not erasing.has(seat))
}
