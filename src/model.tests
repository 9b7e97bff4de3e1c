// Plays random lessons beside a plain model, which is written from the rules in NOTES.md and
// README.md. It reads a problem's data, and calls none of the game's logic.
import random
import ./child { Obstacle, Response }
import ./comments
import ./desks { Pairing, Seat, seats }
import ./lesson { Lesson }
import ./notes { Entry, Gain, Line }
import ./problem { Idea, Problem }
import ./record { Activity, Notebook }
import ./rehearsal
import ./roster
import ./samples { any_lesson }

type Model {
  problem: Problem,
  notebooks: List<Notebook>,
  pile: List<Seat>,
  minutes: Int,
  // Each child's ideas, in the order that they learned them.
  known: List<List<Idea>>,
  saved: List<Seat> = [],
  board: List<Seat> = [],
  pairing: Pairing = :side_by_side,
  steps: List<Activity> = [],
  presented_at: Map<Seat, Size> = Map(),
  talked_over: List<Seat> = [],
  gains: List<Gain> = [],
}

fn Model.new(dealt: Lesson) -> Model {
  known = dealt.notebooks.map(notebook => {
    method = dealt.problem.methods.first_where(each => each.idea == notebook.idea)
    List.filled(1, method?.grows_from else notebook.idea)
  })

  Model {
    problem: dealt.problem.value,
    notebooks: dealt.notebooks,
    pile: dealt.pile,
    minutes: dealt.problem.minutes,
    known,
  }
}

// Each move returns whether it was allowed.
fn Model.save(edit self) -> Bool {
  if @pile.is_empty() or @saved.size == 3 { return false }
  @saved.push(@pile.remove(0))
  true
}

fn Model.hand_back(edit self, seat: Seat) -> Bool {
  if @pile.first() != seat and not @saved.has(seat) { return false }
  @pile.retain(other => other != seat)
  @saved.retain(other => other != seat)
  true
}

fn Model.invite(edit self, seat: Seat, erasing: [Seat]) -> Bool {
  shown = @notebooks[seat]
  kept = @board.filter(work => not erasing.has(work))
  panels = kept.sum(work => Int(@notebooks[work].panels)) + shown.panels
  if panels > 7 or shown.minutes > @minutes or not @hand_back(seat) { return false }

  responses = seats.map(pupil => @response(pupil, shown.idea, kept))
  @board = kept + [seat]
  @minutes -= shown.minutes
  @presented_at[seat] = @steps.size
  @record(Activity {
    kind: :presentation,
    author: seat,
    beside: kept,
    pairing: @pairing,
    responses,
  })

  true
}

fn Model.talk_over(edit self, work: Seat) -> Bool {
  if not @board.has(work) or @talked_over.has(work) or @minutes == 0 { return false }

  others = @board.filter(other => other != work)
  responses = seats.map(pupil => @response_in_talk(pupil, @notebooks[work].idea, others))
  @minutes -= 1
  @talked_over.push(work)
  @record(Activity { kind: :talk, author: work, beside: others, pairing: @pairing, responses })

  true
}

fn Model.change_partners(edit self) -> Bool {
  @pairing = if @pairing is :front_and_back { :side_by_side } else { :front_and_back }
  true
}

fn Model.is_over(self) -> Bool {
  var turned = copy self
  _ = turned.change_partners()
  (@pile + @saved).all(seat => @notebooks[seat].minutes > @minutes) and seats.all(work => {
    not @would_gain_from_talk(work) and not turned.would_gain_from_talk(work)
  })
}

fn Model.would_gain_from_talk(self, work: Seat) -> Bool {
  var tried = copy self
  tried.talk_over(work) and tried.known != @known
}

fn Model.record(edit self, take activity: Activity) {
  (to, presentation) = (@notebooks[activity.author].idea, @presented_at[activity.author])
  for pupil in seats {
    if activity.responses[pupil] is :followed(from) | :helped(from) {
      partner = if activity.responses[pupil] is :helped(_) {
        some(neighbor(pupil, @pairing))
      } else {
        none
      }

      @known[pupil].push(to)
      @gains.push(Gain { seat: pupil, from, to, step: @steps.size, presentation, partner })
    }
  }

  @steps.push(activity)
}

const across: [Seat; 16] = [1, 0, 3, 2, 5, 4, 7, 6, 9, 8, 11, 10, 13, 12, 15, 14]
const ahead_or_behind: [Seat; 16] = [4, 5, 6, 7, 0, 1, 2, 3, 12, 13, 14, 15, 8, 9, 10, 11]

fn neighbor(pupil: Seat, pairing: Pairing) -> Seat {
  if pairing is :side_by_side { across[pupil] } else { ahead_or_behind[pupil] }
}

fn Model.response_in_talk(self, pupil: Seat, shown: Idea, board: [Seat]) -> Response {
  can_help = @known[neighbor(pupil, @pairing)].has(shown) and shown is not :x | :y
  if can_help
      and not @known[pupil].has(shown)
      and @attempt(pupil, shown, board) is :left_behind(:not_on_board(from)) {
    return :helped(from)
  }

  @response(pupil, shown, board)
}

fn Model.response(self, pupil: Seat, shown: Idea, board: [Seat]) -> Response {
  if @known[pupil].has(shown) { return :already_knew }

  attempt = @attempt(pupil, shown, board)
  if attempt is not :followed(_) and @known[pupil].has(:g) { :at_aim } else { attempt }
}

fn Model.attempt(self, pupil: Seat, shown: Idea, board: [Seat]) -> Response {
  // An idea is close if it would do with every child's work on the board.
  close = @known[pupil].filter(from => @can_step(from, shown, seats))
  latest = close.last() else return :left_behind(:nothing_close)
  if shown == :g and @is_mistaken(pupil) { return :left_behind(:own_mistake) }

  usable = close.filter(from => @can_step(from, shown, board))
  if usable.last() is some(from) { :followed(from) } else { :left_behind(:not_on_board(latest)) }
}

fn Model.is_mistaken(self, pupil: Seat) -> Bool {
  wrote = @notebooks[pupil].idea
  wrote is :x | :y and not @known[pupil].has(wrote)
}

fn Model.can_step(self, from: Idea, to: Idea, board: [Seat]) -> Bool {
  is_short = @problem.short_steps.any(step => Set.of([step.0, step.1]) == Set.of([from, to]))
  is_long = @problem.long_steps.any(step => Set.of([step.0, step.1]) == Set.of([from, to]))
  is_up = board.any(work => @notebooks[work].idea == from)
  (is_short and to is not :x | :y) or ((is_short or is_long) and is_up)
}

// Makes one random move in both. It's usually with a notebook in hand, or with work that's on the
// board, so that lessons get far.
fn move_in_both(edit rng: random.Rng, edit real: Lesson, edit model: Model) {
  in_hand = copy model.pile.first_items(1) + model.saved
  seat = (if rng.below(8) > 0 { rng.choice(in_hand) } else { none }) else Seat(rng.below(16))
  erasing = model.board.filter(_ => rng.below(3) == 0)

  work = (if rng.below(8) > 0 { rng.choice(model.board) } else { none }) else Seat(rng.below(16))

  kind = rng.below(6)
  var succeeded = true
  match kind {
    0 => real.save()
    1 => real.hand_back(seat)
    2 => real.talk_over(work)
    3 => real.change_partners()
    else => real.invite(seat, erasing)
  } catch _ {
    succeeded = false
  }

  expect succeeded == match kind {
    0 => model.save()
    1 => model.hand_back(seat)
    2 => model.talk_over(work)
    3 => model.change_partners()
    else => model.invite(seat, erasing)
  }
}

test "a lesson and its notes agree with the model after every move" (seed: u32) {
  var rng = random.new(seed)
  dealt = any_lesson(seed)
  var real = copy dealt, model = Model.new(dealt)
  for _ in 0..60 {
    move_in_both(edit rng, edit real, edit model)
    expect (real.pile, real.saved, real.board) == (model.pile, model.saved, model.board)
    expect real.pairing == model.pairing
    expect real.minutes_left() == model.minutes
    expect real.is_over() == model.is_over()
    expect real.activities == model.steps
    for seat in seats { expect real.child(seat).understood == model.known[seat] }
  }

  expect notes.gains(real) == model.gains
  expect_steps_written_down(model, notes.step_by_step(real))
  expect_children_written_down(model, notes.child_by_child(real))
  expect_summed_up(model, comments.closing(real, real))
  expect_summed_up(model, comments.closing(real, rehearsal.best_lesson(dealt)))
}

fn wording(obstacle: Obstacle) -> Text {
  match obstacle {
    :nothing_close => "understood nothing close to it."
    :own_mistake => "still believed their own mistake."
    :not_on_board(idea) => "needed {idea.letter()} on the board beside it."
  }
}

// Each step names a child once if they followed or were left behind, and otherwise only as a
// helper.
fn expect_steps_written_down(model: Model, entries: [Entry]) {
  expect entries.size == max(model.steps.size, 1)
  for step, activity in model.steps {
    (author, shown) = (roster.name(activity.author), model.notebooks[activity.author].idea)
    entry = entries[step]
    event = match activity.kind {
      :presentation => "{author} showed"
      :talk => "Partners talked over {author}'s"
    }

    expect entry.heading.starts_with("Step {step + 1}: {event} {shown.letter()}")

    setting = entry.heading.cut_text("), beside ").1 else ""
    expect setting.replace(" and ", ", ")
      == activity.beside.map(work => model.notebooks[work].idea.letter()).join(", ")

    for pupil in seats {
      partner = neighbor(pupil, activity.pairing)
      as_helper = "with {roster.name(pupil)}'s help."
      expect entry.lines.any(line => line.text.ends_with(as_helper))
        == (activity.responses[partner] is :helped(_))

      mentions =
        entry.lines.filter(line => line.text.trim_suffix(as_helper).contains(roster.name(pupil)))
      expect match activity.responses[pupil] {
        :already_knew | :at_aim => mentions.is_empty()
        :followed(from) => is_one_line(mentions, :gain, "followed from {from.letter()}.")
        :helped(from) => is_one_line(
          mentions,
          :gain,
          "followed from {from.letter()} with {roster.name(partner)}'s help.",
        )
        :left_behind(obstacle) => is_one_line(mentions, :loss, wording(obstacle))
      }
    }
  }
}

fn is_one_line(lines: [Line], tone: notes.Tone, ending: Str) -> Bool {
  lines is [line] and line.tone == tone and line.text.ends_with(ending)
}

fn expect_children_written_down(model: Model, entries: [Entry]) {
  for pupil in seats {
    own = entries.filter(entry => entry.heading.starts_with(roster.name(pupil)))
    expect own.map(entry => entry.lines) == [model.lines_about(pupil)]
  }
}

fn Model.lines_about(self, pupil: Seat) -> List<Line> {
  var lines = @gains.filter(gain => gain.seat == pupil).map(gain => {
    (from, to) = (gain.from.letter(), gain.to.letter())
    presenter = roster.name(@steps[gain.step].author)
    talk = "in the talk about what {presenter} presented at step {gain.presentation + 1}"
    cause = "at step {gain.step + 1}, "
      + if gain.partner is some(partner) {
        "{talk}, with {roster.name(partner)} as their partner."
      } else if gain.presentation < gain.step {
        "{talk}."
      } else {
        "when {presenter} presented."
      }

    text = match gain.to {
      :x | :y => "Saw through {to} using {from} {cause}"
      else => "Got to {to} from {from} {cause}"
    }

    Line { tone: :gain, text }
  })

  if lines.is_empty() {
    lines.push(Line { tone: :plain, text: "Learned nothing new today." })
  }

  if @known[pupil].has(:g) { return lines }

  var why = "nobody presented G."
  for step, activity in @steps {
    if @notebooks[activity.author].idea == :g
        and activity.responses[pupil] is :left_behind(obstacle) {
      why = "at step {step + 1}, {wording(obstacle)}"
    }
  }

  lines + [Line { tone: :loss, text: "Didn't reach the aim: {why}" }]
}

// The adviser names just the children who fell short, and counts those that each mistake helped.
fn expect_summed_up(model: Model, entries: [Entry]) {
  texts = entries.flat_map(entry => entry.lines.map(line => line.text))
  short_of_aim = seats.filter(pupil => not model.known[pupil].has(:g))
  expect entries[0].heading == "{16 - short_of_aim.size} of 16 children reached the aim"
  expect named_with(texts, "Left behind:") == short_of_aim

  spent = " took {model.problem.minutes - model.minutes} of your {model.problem.minutes} minutes."
  order = model.steps.map(activity => {
    (if activity.kind is :talk { "talk about " } else { "" })
      + model.notebooks[activity.author].idea.letter()
  })

  expect texts.has(order.join(" → ") + spent) == not model.steps.is_empty()

  // Without the aim, no steps could have brought anyone there, so they get no blame or praise.
  was_aim_shown = model.steps.any(activity => model.notebooks[activity.author].idea == :g)
  expect texts[0].starts_with("Nobody presented G") == not was_aim_shown

  for idea in Idea.all {
    expect named_with(texts, "went home believing {idea.letter()}.")
      == seats.filter(pupil => model.notebooks[pupil].idea == idea and model.is_mistaken(pupil))
  }

  for step, activity in model.steps {
    remark = texts.first_where(text => text.starts_with("At step {step + 1},"))
    expect (remark is not none) == (model.notebooks[activity.author].idea is :x | :y)
    if remark is some(text) {
      expect text.contains("the talk about") == (activity.kind is :talk)
      helped = model.gains.count(gain => gain.step == step)
      expect text.contains(if helped == 0 { "helped nobody" } else { "helped {helped} child" })
    }
  }
}

fn named_with(texts: [Text], phrase: Str) -> List<Seat> {
  seats.filter(
    pupil => texts.any(text => text.contains(phrase) and text.contains(roster.name(pupil)))
  )
}
