// The adviser's closing comments, which sum up the lesson and suggest another order.
import ./desks { Seat, class_size, seats }
import ./lesson { Lesson }
import ./notes { Entry, Gain, Line }
import ./problem { Idea, aim }
import ./roster
import ./words

// `shortfall` is how many fewer children reached the aim than in the colleagues' best order.
fn verdict(shortfall: Int) -> Str {
  if shortfall <= 0 {
    return "A beautiful lesson. We tried other orders, and found none better."
  }

  match shortfall {
    1..=2 => "A fine lesson. You were very close to the best order that we found."
    3..=6 => "A good start, but some children needed one more stepping stone."
    else => "The steps were too steep today. We have all taught that lesson."
  }
}

// `rehearsed` is the best lesson that the colleagues found with the same notebooks.
pub fn closing(taught: Lesson, rehearsed: Lesson) -> List<Entry> {
  shortfall = rehearsed.count_understanding(aim) - taught.count_understanding(aim)
  var entries: List<Entry> = [outcome(taught, shortfall), mistakes(taught, notes.gains(taught))]
  if shortfall > 0 { entries.push(another_order(rehearsed)) }
  entries
}

fn outcome(taught: Lesson, shortfall: Int) -> Entry {
  minutes = taught.problem.minutes - taught.minutes_left()
  was_aim_shown = taught.activities.any(activity => taught.idea_of(activity.author) == aim)
  opening: Text = if was_aim_shown {
    verdict(shortfall)
  } else {
    "Nobody presented {aim.letter()}, so the class never had the chance to reach it."
  }

  var lines: List<Line> = [Line { tone: :plain, text: opening }]
  if not taught.activities.is_empty() {
    text = "{order(taught)} took {minutes} of your {taught.problem.minutes} minutes."
    lines.push(Line { tone: :plain, text })
  }

  short_of_aim = seats.filter(seat => not taught.child(seat).understands(aim))
  if not short_of_aim.is_empty() {
    lines.push(Line { tone: :loss, text: "Left behind: {words.names(short_of_aim)}." })
  }

  Entry {
    heading: "{taught.count_understanding(aim)} of {class_size} children reached the aim",
    lines,
  }
}

fn mistakes(taught: Lesson, gains: [Gain]) -> Entry {
  var lines = List<Line>()
  for step, activity in taught.activities {
    idea = taught.idea_of(activity.author)
    if not idea.is_mistake() { continue }

    helped = gains.count(gain => gain.step == step)
    work = "{roster.name(activity.author)}'s mistake, {idea.letter()},"
    showing = match activity.kind {
      :presentation => "At step {step + 1}, {work}"
      :talk => "At step {step + 1}, the talk about {work}"
    }

    lines.push(
      if helped == 0 {
        Line { tone: :loss, text: "{showing} helped nobody." }
      } else {
        Line { tone: :gain, text: "{showing} helped {helped.with_noun("child", "children")}." }
      }
    )
  }

  for mistake in Idea.all {
    believers = seats.filter(
      seat => taught.idea_of(seat) == mistake and taught.child(seat).believes_mistake()
    )
    if not believers.is_empty() {
      lines.push(Line {
        tone: :loss,
        text: "{words.names(believers)} went home believing {mistake.letter()}.",
      })
    }
  }

  Entry { heading: "The mistakes", lines }
}

fn another_order(rehearsed: Lesson) -> Entry {
  reached = rehearsed.count_understanding(aim)

  // The colleagues never change partners, which only matters in a talk.
  has_talk = rehearsed.activities.any(activity => activity.kind is :talk)
  condition = if has_talk { ", with partners side by side throughout" } else { "" }
  summary: List<Text> = [
    "{order(rehearsed)} would have brought {reached} to the aim{condition}.",
    "That's {words.names(rehearsed.presenters())}.",
  ]

  Entry {
    heading: "Another order, with hindsight: the best that we found",
    lines: (summary + instructions(rehearsed)).map(text => Line { tone: :plain, text }),
  }
}

// Returns a sentence for each talk, and for each presenter who had work erased to make room.
fn instructions(taught: Lesson) -> List<Text> {
  var sentences = List<Text>(), board = List<Seat>()
  for step, activity in taught.activities {
    match activity.kind {
      :presentation => {
        erased =
          board.filter(work => not activity.beside.has(work)).map(work => label(taught, work))
        if not erased.is_empty() {
          sentences.push("For {roster.name(activity.author)}, erase {words.series(erased)}.")
        }

        board = activity.beside + [activity.author]
      }
      :talk => {
        previous = taught.activities[step - 1]
        moment: Text = match previous.kind {
          :presentation => "After {roster.name(previous.author)} presents,"
          :talk => "Then"
        }

        sentences.push("{moment} talk over {label(taught, activity.author)}.")
      }
    }
  }

  sentences
}

fn label(taught: Lesson, work: Seat) -> Text {
  "{roster.name(work)}'s {taught.idea_of(work).letter()}"
}

fn order(taught: Lesson) -> Text {
  steps = taught.activities.map(activity => {
    letter = taught.idea_of(activity.author).letter()
    if activity.kind is :talk { "talk about {letter}" } else { letter }
  })

  steps.join(" → ")
}
