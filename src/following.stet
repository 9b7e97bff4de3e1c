// The specification of who follows a presentation or a talk, for the claims about a lesson and its
// notes. It mustn't call the code that it checks, which is `Child.respond` and `Problem.reach`.
import ./child
import ./desks { Seat, partner_of }
import ./problem { Idea, Problem, aim }
import ./record { Activity, Notebooks }

// A class, and the steps of its lesson up to some point. Below, `activity` is the next step.
pub spec data History { problem: Problem, notebooks: Notebooks, earlier: [Activity] }

pub spec fn History.new(problem: Problem, notebooks: Notebooks, earlier: [Activity]) -> History {
  History { problem, notebooks, earlier }
}

// Whether a child understands an idea.
pub spec fn History.holds(self, seat: Seat, idea: Idea) -> Bool {
  idea == @problem.starting_idea(@notebooks[seat].idea) or any step in @earlier {
    @notebooks[step.author].idea == idea and step.responses[seat] is :followed(_) | :helped(_)
  }
}

spec fn History.is_held_back(self, seat: Seat, shown: Idea) -> Bool {
  wrote = @notebooks[seat].idea
  child.mistake_holds_back(wrote, @holds(seat, wrote), shown)
}

// Whether a child could step from an idea to the one in `activity`: they hold it, it's close, and
// it's still on the board if it has to be.
pub spec fn History.is_foothold(self, activity: Activity, seat: Seat, from: Idea) -> Bool {
  is_on_board = any work in activity.beside { @notebooks[work].idea == from }
  @holds(seat, from) and @problem.allows_step(from, @notebooks[activity.author].idea, is_on_board)
}

// Whether a child could take that step in a talk, whatever is on the board: they hold the idea,
// it's close, and their partner already held the one in `activity`, which isn't a mistake.
pub spec fn History.is_foothold_with_partner(
  self,
  activity: Activity,
  seat: Seat,
  from: Idea,
) -> Bool {
  shown = @notebooks[activity.author].idea
  activity.kind is :talk
    and shown is not :x | :y
    and @holds(partner_of(seat, activity.pairing), shown)
    and @holds(seat, from)
    and @problem.is_close(from, shown)
}

// Whether a child followed from a foothold, with their partner's help only if they needed it, or
// else had a good reason not to.
pub spec fn History.is_fair(self, activity: Activity, seat: Seat) -> Bool {
  shown = @notebooks[activity.author].idea
  is_open = not @holds(seat, shown) and not @is_held_back(seat, shown)
  has_none_alone = every from: Idea { not @is_foothold(activity, seat, from) }

  match activity.responses[seat] {
    :followed(from) => is_open and @is_foothold(activity, seat, from)
    :helped(from) => is_open and has_none_alone and @is_foothold_with_partner(activity, seat, from)
    else => not is_open
      or (has_none_alone
        and every from: Idea { not @is_foothold_with_partner(activity, seat, from) })
  }
}

// Whether a child is said to have known an idea just when they did, and to be at the aim only if
// they were. Any obstacle was real, and stopped a child who wasn't at the aim.
pub spec fn History.has_true_reason(self, activity: Activity, seat: Seat) -> Bool {
  shown = @notebooks[activity.author].idea
  knew = @holds(seat, shown)
  was_at_aim = @holds(seat, aim)
  needs_help = not knew and not was_at_aim
  is_near = any from: Idea { @holds(seat, from) and @problem.is_close(from, shown) }

  match activity.responses[seat] {
    :already_knew => knew
    :followed(_) | :helped(_) => not knew
    :at_aim => not knew and was_at_aim
    :left_behind(:nothing_close) => needs_help and not is_near
    :left_behind(:own_mistake) => needs_help and is_near and @is_held_back(seat, shown)
    :left_behind(:not_on_board(from)) => needs_help
      and not @is_held_back(seat, shown)
      and @holds(seat, from)
      and @problem.is_close(from, shown)
      and every work in activity.beside { @notebooks[work].idea != from }
  }
}
