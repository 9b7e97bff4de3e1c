// What one child can follow.
import ./problem { Idea, Problem, aim }

pub data Child { wrote: Idea, understood: List<Idea> }

// Why a child couldn't follow.
pub type Obstacle =
  // Nothing that they understand is close.
  | nothing_close
  // They could have come from this idea, if it had been on the board.
  | not_on_board(Idea)
  // They were close enough, but still believe in their own mistake.
  | own_mistake

// `followed` holds the idea that the child stepped from.
pub type Response = already_knew | followed(Idea) | left_behind(Obstacle)

pub fn Child.understands(self, idea: Idea) -> Bool { @understood.has(idea) }

pub fn Child.believes_mistake(self) -> Bool { @wrote.is_mistake() and not @understands(@wrote) }

// Returns how the child takes a presentation of `idea`, with the ideas in `beside` on the board.
pub fn Child.respond(self, problem: Problem, idea: Idea, beside: [Idea]) -> Response {
  spec is_mistaken = @wrote is :x | :y and not @understood.has(@wrote)
  claim if result is :followed(from) {
    @understood.has(from) and problem.allows_step(from, idea, beside.has(from))
  }

  claim (result is :followed(_))
    == (not @understood.has(idea)
      and not (idea == aim and is_mistaken)
      and any from in @understood { problem.allows_step(from, idea, beside.has(from)) })

  if @understands(idea) { return :already_knew }

  if @foothold(problem, idea, beside) is some(from) {
    is_held_back = idea == aim and @believes_mistake()
    return if is_held_back { :left_behind(:own_mistake) } else { :followed(from) }
  }

  missing = @understood.last_where(from => problem.reach(from, idea) == :side_by_side)
  :left_behind(if missing is some(from) { :not_on_board(from) } else { :nothing_close })
}

// Of several ideas that would do, a child steps from the one that they learned last.
fn Child.foothold(self, problem: Problem, idea: Idea, beside: [Idea]) -> Idea? {
  @understood.last_where(from => match problem.reach(from, idea) {
    :direct => true
    :side_by_side => beside.has(from)
    :too_far => false
  })
}
