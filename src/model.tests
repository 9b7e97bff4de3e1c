// Plays random lessons beside a plain model, which is written from the rules in NOTES.md and
// README.md. It reads a problem's data, and calls none of the game's logic.
import random
import ./catalog
import ./lesson { Lesson, Notebook, Seat }
import ./notes { Gain }
import ./problem { Idea, Problem }
import ./roster

type Model {
  problem: Problem,
  notebooks: List<Notebook>,
  pile: List<Seat>,
  minutes: Int,
  known: List<Set<Idea>>,
  saved: List<Seat> = [],
  board: List<Seat> = [],
  steps: Size = 0,
  // Who learned what, at which step, and each idea that they could have come from.
  gains: List<(Int, Idea, Size, List<Idea>)> = [],
}

fn Model.new(dealt: Lesson) -> Model {
  known = dealt.notebooks.map(notebook => {
    method = dealt.problem.methods.first_where(each => each.idea == notebook.idea)
    Set.of([method?.grows_from else notebook.idea])
  })

  Model {
    problem: dealt.problem.value,
    notebooks: dealt.notebooks,
    pile: dealt.pile,
    minutes: dealt.problem.minutes,
    known,
  }
}

// Each move returns whether it was allowed.
fn Model.save(edit self) -> Bool {
  if @pile.is_empty() or @saved.size == 3 { return false }
  @saved.push(@pile.remove(0))
  true
}

fn Model.hand_back(edit self, seat: Seat) -> Bool {
  if @pile.first() != seat and not @saved.has(seat) { return false }
  @pile.retain(other => other != seat)
  @saved.retain(other => other != seat)
  true
}

fn Model.invite(edit self, seat: Seat, erasing: [Seat]) -> Bool {
  shown = @notebooks[seat]
  kept = @board.filter(work => not erasing.has(work))
  panels = kept.sum(work => Int(@notebooks[work].panels)) + shown.panels
  if panels > 7 or shown.minutes > @minutes or not @hand_back(seat) { return false }

  for pupil in 0..16 {
    wrote = @notebooks[pupil].idea
    is_mistaken = wrote is :x | :y and not @known[pupil].has(wrote)
    if @known[pupil].has(shown.idea) or (is_mistaken and shown.idea == :g) { continue }

    sources = @known[pupil].filter(from => @can_step(from, shown.idea, kept)).map(from => from)
    if not sources.is_empty() {
      @known[pupil].add(shown.idea)
      @gains.push((pupil, shown.idea, @steps, sources))
    }
  }

  @board = kept + [seat]
  @minutes -= shown.minutes
  @steps += 1
  true
}

fn Model.can_step(self, from: Idea, to: Idea, board: [Seat]) -> Bool {
  is_short = @problem.short_steps.any(step => Set.of([step.0, step.1]) == Set.of([from, to]))
  is_long = @problem.long_steps.any(step => Set.of([step.0, step.1]) == Set.of([from, to]))
  is_up = board.any(work => @notebooks[work].idea == from)
  (is_short and to is not :x | :y) or ((is_short or is_long) and is_up)
}

// Makes one random move in both. It's usually with a notebook in hand, so that lessons get far.
fn move_in_both(edit rng: random.Rng, edit real: Lesson, edit model: Model) {
  in_hand = copy model.pile.first_items(1) + model.saved
  seat = (if rng.below(8) > 0 { rng.choice(in_hand) } else { none }) else Seat(rng.below(16))
  erasing = model.board.filter(_ => rng.below(3) == 0)

  kind = rng.below(4)
  var succeeded = true
  match kind {
    0 => real.save()
    1 => real.hand_back(seat)
    else => real.invite(seat, erasing)
  } catch _ {
    succeeded = false
  }

  expect succeeded == match kind {
    0 => model.save()
    1 => model.hand_back(seat)
    else => model.invite(seat, erasing)
  }
}

test "a lesson and its notes agree with the model after every move" (seed: u32) {
  var rng = random.new(seed)
  chosen = catalog.problems[rng.below(catalog.problems.size)]
  var real = roster.deal(Frozen.of(chosen), seed), model = Model.new(real)
  for _ in 0..40 {
    move_in_both(edit rng, edit real, edit model)
    expect (real.pile, real.saved, real.board) == (model.pile, model.saved, model.board)
    expect real.minutes_left() == model.minutes
    expect real.is_over()
      == (model.pile + model.saved).all(seat => model.notebooks[seat].minutes > model.minutes)
    for seat in 0..16 {
      expect Set.of(real.child(seat).understood) == model.known[seat]
    }
  }

  gains = notes.gains(real)
  expect gains.size == model.gains.size
  for position, (pupil, idea, step, sources) in model.gains {
    gain = gains[position]
    expect (Int(gain.seat), gain.to, gain.step) == (pupil, idea, step) and sources.has(gain.from)
    expect_written_down(real, gain)
  }

  written = notes.child_by_child(real).sum(entry => entry.lines.count(line => line.tone == :gain))
  expect written == model.gains.size
}

// Both colleagues wrote the gain down, with its step and its presenter.
fn expect_written_down(real: Lesson, gain: Gain) {
  pupil = roster.name(gain.seat)
  presenter = roster.name(real.presentations[gain.step].presenter)

  step = notes.step_by_step(real)[gain.step]
  expect step.heading.starts_with("Step {gain.step + 1}: {presenter} showed {gain.to.letter()}")
  expect step.lines.any(
    line => line.text.contains(pupil) and line.text.ends_with("followed from {gain.from.letter()}.")
  )

  own = notes.child_by_child(real).first_where(entry => entry.heading.starts_with(pupil))
    else panic("there's no entry for {pupil}")
  expect own.lines.any(line => {
    line.text.contains(" {gain.to.letter()} ")
      and line.text.ends_with(
        "{gain.from.letter()} at step {gain.step + 1}, when {presenter} presented."
      )
  })
}
