// Who is in the class, and what each child brings to a lesson.
import random
import ./desks { Seat, class_size, seats }
import ./lesson { Lesson }
import ./problem { Idea, Method, Problem }
import ./record { Notebook }

const names: [Str; class_size] = [
  "Aoi", "Daiki", "Emi", "Goro", "Hana", "Itsuki", "Jun", "Ken",
  "Mei", "Nao", "Riku", "Sora", "Taro", "Umi", "Wataru", "Yui",
]

// How a child presents, compared with what their method usually takes.
table Manner | extra_minutes: Int | extra_panels: Int {
  usual      | 0                  | 0
  brisk      | -1                 | 0
  unhurried  | 1                  | 0
  large_hand | 0                  | 1
}

const manners: [Manner; 6] = [:usual, :usual, :usual, :brisk, :unhurried, :large_hand]

pub fn name(seat: Seat) -> Str { names[seat] }

// The same problem and class number always give the same notebooks, in the same order.
pub fn deal(take problem: Problem, class_number: Int) -> Lesson {
  var rng = random.stream(class_number, problem.grade)
  var ideas = copy Idea.all + rng.sample(problem.common_ideas, class_size - Idea.all.size)
  rng.shuffle(edit ideas)

  notebooks = ideas.map(idea => {
    notebook(problem.method(idea), manners[rng.below(manners.size)])
  })

  var pile = copy seats
  rng.shuffle(edit pile)
  Lesson.new(Frozen.of(problem), notebooks, pile)
}

fn notebook(method: Method, manner: Manner) -> Notebook {
  Notebook {
    idea: method.idea,
    minutes: method.minutes + manner.extra_minutes,
    panels: method.panels + manner.extra_panels,
  }
}
