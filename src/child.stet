// What one child can follow.
import ./problem { Idea, Problem, aim }

pub data Child { wrote: Idea, understood: List<Idea> }

// Why a child couldn't follow.
pub type Obstacle =
  // Nothing that they understand is close.
  | nothing_close
  // They could have come from this idea, if it had been on the board.
  | not_on_board(Idea)
  // They were close enough, but still believe in their own mistake.
  | own_mistake

pub type Response =
  | already_knew
  // They stepped from this idea.
  | followed(Idea)
  // They stepped from this idea in a talk, where their partner stood in for the work that showed
  // it.
  | helped(Idea)
  // They gained nothing, but need no help, since they understand the aim already.
  | at_aim
  | left_behind(Obstacle)

pub fn Response.has_followed(self) -> Bool { self is :followed(_) | :helped(_) }

pub fn Child.understands(self, idea: Idea) -> Bool { @understood.has(idea) }

pub fn Child.believes_mistake(self) -> Bool { @wrote.is_mistake() and not @understands(@wrote) }

// Whether a child's own mistake keeps them from the idea that's shown, as every claim states it.
// The game itself uses `believes_mistake`.
pub spec fn mistake_holds_back(wrote: Idea, has_seen_through: Bool, shown: Idea) -> Bool {
  shown == aim and wrote is :x | :y and not has_seen_through
}

// Returns how the child takes a presentation of `idea`, with the ideas in `beside` on the board.
pub fn Child.respond(self, problem: Problem, idea: Idea, beside: [Idea]) -> Response {
  spec is_held_back = mistake_holds_back(@wrote, @understood.has(@wrote), idea)
  claim if result is :followed(from) {
    @understood.has(from) and problem.allows_step(from, idea, beside.has(from))
  }

  claim result is not :helped(_)
  claim (result is :followed(_))
    == (not @understood.has(idea)
      and not is_held_back
      and any from in @understood { problem.allows_step(from, idea, beside.has(from)) })

  // A child who doesn't follow is given the true reason.
  claim (result is :already_knew) == @understood.has(idea)
  claim (result is :at_aim)
    == (@understood.has(aim) and not @understood.has(idea) and result is not :followed(_))

  claim if result is :left_behind(obstacle) {
    is_near = any from in @understood { problem.is_close(from, idea) }
    match obstacle {
      :nothing_close => not is_near
      :own_mistake => is_near and is_held_back
      :not_on_board(from) => not is_held_back
        and @understood.has(from)
        and problem.is_close(from, idea)
        and not beside.has(from)
    }
  }

  if @understands(idea) { return :already_knew }

  is_blocked = idea == aim and @believes_mistake()
  if not is_blocked and @foothold(problem, idea, beside) is some(from) { return :followed(from) }
  if @understands(aim) { return :at_aim }

  close = @understood.last_where(from => problem.reach(from, idea) != :too_far)
    else return :left_behind(:nothing_close)

  // Their own mistake comes before the board, since no work that's up there would help this child.
  :left_behind(if is_blocked { :own_mistake } else { :not_on_board(close) })
}

// Returns how the child takes a talk about `idea`, with the ideas in `beside` in the other work on
// the board. `partner` is as they were before the talk began.
pub fn Child.respond_in_talk(
  self,
  problem: Problem,
  idea: Idea,
  beside: [Idea],
  partner: Child,
) -> Response {
  spec presented = @respond(problem, idea, beside)
  spec is_held_back = mistake_holds_back(@wrote, @understood.has(@wrote), idea)
  claim result is :helped(_) or result == presented

  // A partner helps just when they can, and the second look wasn't enough.
  claim (result is :helped(_))
    == (presented is not :followed(_) | :already_knew
      and partner.understood.has(idea)
      and idea is not :x | :y
      and not is_held_back
      and any from in @understood { problem.is_close(from, idea) })

  claim if result is :helped(from) { @understood.has(from) and problem.is_close(from, idea) }

  second_look = @respond(problem, idea, beside)
  if second_look is :followed(_) or idea.is_mistake() or not partner.understands(idea) {
    return second_look
  }

  // A partner is as good as having any work on the board, and no better.
  if @respond(problem, idea, Idea.all) is :followed(from) { :helped(from) } else { second_look }
}

// Of several ideas that would do, a child steps from the one that they learned last.
fn Child.foothold(self, problem: Problem, idea: Idea, beside: [Idea]) -> Idea? {
  @understood.last_where(from => match problem.reach(from, idea) {
    :short_step => true
    :long_step => beside.has(from)
    :too_far => false
  })
}

// A teacher who's told that a child needed some work on the board would have brought that child
// along by having it there.
pub proof fn missing_work_would_have_helped(
  pupil: Child,
  problem: Problem,
  idea: Idea,
  beside: [Idea],
  other_board: [Idea],
) {
  claim if pupil.respond(problem, idea, beside) is :left_behind(:not_on_board(missing))
      and other_board.has(missing) {
    pupil.respond(problem, idea, other_board) is :followed(_)
  }
}
