// The state of the interface, and what the player can do to it.
import ./lesson { Lesson, Refusal, Seat }

pub type Stage = choosing | over

pub data App {
  lesson: Lesson,
  stage: Stage = :choosing,
  // A position in the lesson's hand.
  selected: Size = 0,
  // Why the last key did nothing.
  notice: Text = "",
}

table explain(refusal: Refusal) -> Str {
  :not_in_hand => "That notebook has been handed back."
  :no_time     => "There aren't enough minutes left for that one."
  :no_room     => "There isn't enough room on the board."
  :hands_full  => "Your hands are full. Select a saved notebook, and press m to hand it back."
}

pub fn App.selected_seat(self) -> Seat { @lesson.hand()[@selected] }

pub fn App.move_selection(edit self, rows: Int) {
  @selected = (@selected + rows).floor_mod(@lesson.hand().size)
  @notice.clear()
}

pub fn App.invite(edit self) {
  @lesson.invite(@selected_seat(), []) catch refusal { return @refuse(refusal) }
  @carry_on()
}

pub fn App.save(edit self) {
  if @lesson.saved.has(@selected_seat()) {
    @notice = "That notebook is saved already."
    return
  }

  @lesson.save() catch refusal { return @refuse(refusal) }
  @carry_on()
}

pub fn App.move_on(edit self) {
  @lesson.hand_back(@selected_seat()) catch refusal { return @refuse(refusal) }
  @carry_on()
}

fn App.refuse(edit self, refusal: Refusal) { @notice = explain(refusal) }

fn App.carry_on(edit self) {
  @selected = 0
  @notice.clear()
  @stage = if @lesson.is_over() { :over } else { :choosing }
}
