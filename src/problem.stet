// An arithmetic problem, the ways that a class solves it, and which of those are close together.

// Every problem has seven methods that work, A to G, and two mistakes, X and Y. To understand a
// mistake is to see why it goes wrong.
pub type Idea = a | b | c | d | e | f | g | x | y

// The method that the lesson is meant to reach.
pub const aim = Idea.g

pub fn Idea.letter(self) -> Text { @name.upper_ascii() }
pub fn Idea.is_mistake(self) -> Bool { self is :x | :y }

pub type Minutes = Int where 1 <= it <= 60

// Space on the board is counted in panels.
pub const board_panels = 7
pub type Panels = Int where 1 <= it <= board_panels

pub data Method {
  idea: Idea,
  title: Text,
  // What the child writes, a line at a time.
  work: List<Text>,
  // What the child says at the board.
  explanation: Text,
  // What a classmate says on following it.
  insight: Text,
  minutes: Minutes,
  panels: Panels,
  // For a mistake, the sound method that its author does understand.
  grows_from: Idea? = none,
}

// A step between two ideas, which can be taken in either direction.
pub type Step = (Idea, Idea)

pub data Problem {
  expression: Text,
  grade: Int,
  story: Text,
  goal: Text,
  minutes: Minutes,
  // In the order of `Idea.all`.
  methods: [Method; 9],
  short_steps: List<Step>,
  long_steps: List<Step>,
  // Each idea is in one child's notebook. The other notebooks are drawn from this list.
  common_ideas: List<Idea>,
}

// What it takes to get from one idea to another.
pub type Reach = too_far | short_step | long_step

// The rule for a step, as the claims state it. The game itself uses `reach`.
pub spec fn Problem.allows_step(self, from: Idea, to: Idea, is_from_on_board: Bool) -> Bool {
  is_short = @short_steps.has((from, to)) or @short_steps.has((to, from))
  is_long = @long_steps.has((from, to)) or @long_steps.has((to, from))
  if is_from_on_board { is_short or is_long } else { is_short and to != :x and to != :y }
}

// Whether two ideas are one step apart, be it short or long.
pub spec fn Problem.is_close(self, from: Idea, to: Idea) -> Bool { @allows_step(from, to, true) }

pub fn Problem.method(self, idea: Idea) -> read Method { @methods[Int(idea)] }

// A long step needs both ideas on the board. Any step to a mistake counts as long, since a wrong
// answer shows nothing until there's a right one to compare it with.
pub fn Problem.reach(self, from: Idea, to: Idea) -> Reach {
  is_short = joins(@short_steps, from, to)
  if not is_short and not joins(@long_steps, from, to) { return :too_far }
  if is_short and not to.is_mistake() { :short_step } else { :long_step }
}

// Returns the ideas from which `to` is reached in this way.
pub fn Problem.ways_to(self, to: Idea, reach: Reach) -> List<Idea> {
  Idea.all.filter(from => @reach(from, to) == reach)
}

// Returns what a child understands at the start, given what they wrote.
pub fn Problem.starting_idea(self, wrote: Idea) -> Idea { @method(wrote).grows_from else wrote }

fn joins(steps: [Step], from: Idea, to: Idea) -> Bool {
  steps.has((from, to)) or steps.has((to, from))
}
