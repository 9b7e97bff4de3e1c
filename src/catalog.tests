import ./problem { aim }
import ./roster

test "the methods are in order, and each mistake grows from a sound method" {
  each_problem = problems[each(0..problems.size)]
  expect each_problem.methods.map(method => method.idea) == Idea.all
  for idea in Idea.all {
    start = each_problem.starting_idea(idea)
    expect not start.is_mistake() and (start == idea) != idea.is_mistake()
  }
}

test "every mistake is one long step from the method that it grew from, in either direction" {
  each_problem = problems[each(0..problems.size)]
  mistake = each(Idea.x, Idea.y)
  origin = each_problem.starting_idea(mistake)
  expect each_problem.reach(origin, mistake) == :long_step
  expect each_problem.reach(mistake, origin) == :long_step
}

test "no step is listed twice, or leads nowhere" {
  each_problem = problems[each(0..problems.size)]
  steps = each_problem.short_steps + each_problem.long_steps
  both_ways = steps + steps.map(((from, to)) => (to, from))
  expect Set.of(both_ways).size == 2 * steps.size
}

// The claims allow any steps, so this is what keeps one mistake from explaining the other.
test "a mistake is only ever compared with a sound method" {
  expect problems[each(0..problems.size)].reach(:x, :y) == :too_far
}

test "the aim and both mistakes can be reached from every idea" {
  each_problem = problems[each(0..problems.size)]
  var reached: List<Idea> = [aim]
  for _ in Idea.all {
    reached = Idea.all.filter(idea => {
      reached.has(idea) or reached.any(to => each_problem.reach(idea, to) != :too_far)
    })
  }

  expect reached == Idea.all
}

test "every class has just one child who wrote the aim, as the plan says" (class_number: u32) {
  for each_problem in problems {
    dealt = roster.deal(each_problem, class_number)
    expect not dealt.is_over() and dealt.count_understanding(aim) == 1
  }
}
