// The state of the interface, and what the player can do to it.
import ./catalog
import ./desks { Seat }
import ./erasing
import ./lesson { Lesson, Refusal }
import ./record { Activity }
import ./rehearsal
import ./roster

// Each colleague kept a page of notes.
pub table Page | title: Str         | observer: Str {
  comments     | "Closing comments" | "Professor Takeda has the last word."
  steps        | "Step by step"     | "Ms. Sato watched the board."
  children     | "Child by child"   | "Mr. Mori watched the children."
}

pub type Stage =
  | choosing_problem
  | reading_plan
  | choosing
  // The selected child is waiting while the player marks what to erase.
  | making_room(List<Seat>)
  // The player is choosing what partners will talk over, and this work is selected.
  | calling_talk(Seat)
  // The class is taking in the latest presentation or talk.
  | listening
  | confirming_end
  // `rehearsed` is the best lesson that the colleagues found.
  | reviewing(page: Page, rehearsed: Frozen<Lesson>)

// Whether any notebook that's left, even one still to come, fits in the minutes. If none does, the
// lesson is only going on because a talk would help.
pub type NotebooksLeft = some_fit | none_fit | none_left

pub data App {
  class_number: u32,
  // A position in the catalog.
  problem_number: Size,
  // The lesson as it was before the first move.
  dealt: Lesson,
  lesson: Lesson,
  stage: Stage = :choosing_problem,
  // A position in the lesson's hand.
  selected: Size = 0,
  // Why the last key did nothing.
  notice: Text = "",
}

table explain(refusal: Refusal) -> Str {
  :not_in_hand  => panic("only a notebook in hand can be selected")
  :no_time      => "There aren't enough minutes left for that one."
  :no_room      => "There still isn't room. Mark more to erase."
  :hands_full   => "Your hands are full. Select a saved notebook, and press m to hand it back."
  :not_on_board => panic("only work on the board can be selected")
  :talked_over  => "That work has been talked over already."
}

pub fn App.new(class_number: u32, problem_number: Size = 0) -> App {
  dealt = roster.deal(catalog.problems[problem_number], class_number)
  App { class_number, problem_number, lesson: copy dealt, dealt }
}

pub fn App.turn_problem(edit self, rows: Int) {
  self = App.new(@class_number, (@problem_number + rows).floor_mod(catalog.problems.size))
}

// The last class is followed by the first.
pub fn App.next_class(edit self) { self = App.new(@class_number +% 1, @problem_number) }

pub fn App.notebooks_left(self) -> NotebooksLeft {
  if @lesson.has_time_for_a_notebook() { return :some_fit }
  if @lesson.hand().is_empty() { :none_left } else { :none_fit }
}

pub fn App.selected_seat(self) -> Seat { @lesson.hand()[@selected] }

pub fn App.move_selection(edit self, rows: Int) {
  @selected = (@selected + rows).floor_mod(@lesson.hand().size)
  @notice.clear()
}

// Returns the work that would be erased if the selected child presented now.
fn App.to_erase(self) -> List<Seat> {
  if @stage is :making_room(marked) {
    marked
  } else {
    erasing.suggestion(@lesson, @selected_seat())
  }
}

// Returns what would happen if the selected child presented now. Every screen's forecast of a
// presentation is this.
pub fn App.forecast(self) -> Activity { @lesson.forecast(@selected_seat(), @to_erase()) }

// Nothing is erased until the player has seen what's marked, and invited the child again.
pub fn App.invite(edit self) {
  // The lesson only changes if the class is shown listening, and then just as was forecast.
  claim @stage is :listening or identical(@lesson, old @lesson)
  claim if (old self).forecast() returns expected {
    identical(@lesson, old @lesson) or @lesson.activities == (old @lesson).activities + [expected]
  }

  // If the marks make room and there's time, the child does present.
  claim if (old @stage) is :making_room(chosen)
      and (old self).selected_seat() returns seat
      and (old @lesson).has_room_for(seat, chosen)
      and (old @lesson).has_time_for(seat) {
    @stage is :listening and @lesson.board.last() == seat
  }

  // Work only leaves the board if it was marked on the erasing screen.
  claim every work in (old @lesson).board {
    @lesson.board.has(work) or ((old @stage) is :making_room(chosen) and chosen.has(work))
  }

  marked = if @stage is :making_room(chosen) { chosen } else { [] }
  prove if @lesson.has_room_for(@selected_seat(), marked) { @to_erase() == marked }
  @lesson.invite(@selected_seat(), marked) catch refusal {
    if refusal is :no_room and @stage is :choosing { return @go_to(:making_room(@to_erase())) }
    return @refuse(refusal)
  }

  @go_to(:listening)
}

pub fn App.toggle_mark(edit self, work: Seat) {
  :making_room(marked) = @stage else panic("work is only marked on the erasing screen")
  @go_to(:making_room(@lesson.board.filter(seat => marked.has(seat) != (seat == work))))
}

pub fn App.call_talk(edit self) {
  claim identical(@lesson, old @lesson)

  newest = @lesson.board.last() else {
    @notice = "There's no work on the board to talk over yet."
    return
  }

  @go_to(:calling_talk(newest))
}

pub fn App.change_partners(edit self) {
  // The same work stays selected.
  claim identical(@stage, old @stage)

  @lesson.change_partners()
  @notice.clear()
}

fn App.selected_work(self) -> Seat {
  :calling_talk(work) = @stage else panic("work is only selected while a talk is being called")
  work
}

// Returns what a talk about the selected work would do, or none if it would be refused.
pub fn App.talk_forecast(self) -> Activity? {
  work = @selected_work()
  if @lesson.talk_refusal(work) is none {
    @lesson.talk_forecast(work, @lesson.pairing)
  } else {
    none
  }
}

pub fn App.hold_talk(edit self) {
  // A talk that was forecast is held, just as it was forecast. Any other costs nothing.
  claim if (old self).talk_forecast() returns forecast {
    match forecast {
      some(expected) =>
        @stage is :listening and @lesson.activities == (old @lesson).activities + [expected]
      none => identical(@lesson, old @lesson)
    }
  }

  @lesson.talk_over(@selected_work()) catch refusal { return @refuse(refusal) }
  @go_to(:listening)
}

pub fn App.go_to(edit self, take stage: Stage) {
  @stage = stage
  @notice.clear()
}

pub fn App.save(edit self) {
  if @lesson.saved.has(@selected_seat()) {
    @notice = "That notebook is saved already."
    return
  }

  @lesson.save() catch refusal { return @refuse(refusal) }
  @carry_on()
}

pub fn App.move_on(edit self) {
  @lesson.hand_back(@selected_seat()) catch refusal { return @refuse(refusal) }
  @carry_on()
}

fn App.refuse(edit self, refusal: Refusal) { @notice = explain(refusal) }

pub fn App.carry_on(edit self) {
  @selected = 0
  if @lesson.is_over() { @end_lesson() } else { @go_to(:choosing) }
}

pub fn App.end_lesson(edit self) {
  @go_to(:reviewing(:comments, Frozen.of(rehearsal.best_lesson(@dealt))))
}

// Teaches the same class again, with the notebooks in the same order.
pub fn App.teach_again(edit self) {
  @lesson = @dealt
  @carry_on()
}
