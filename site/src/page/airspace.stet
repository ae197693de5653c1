// The airspace that aircraft fly, and its steps of Undo and Redo.
import extra/undo
import ../air/layout { Layout }
import ../air/saved { SavedSteps }
import ./editor
import ./saving

const most_steps = 100

pub var layout = Layout.first()
pub var history = undo.History<Layout>.new(most_steps)

// Makes a change as one step, and saves it.
pub fn change_to(take next: Layout) {
  if change_without_saving(next) { saving.save_change() }
}

// Returns false if that changes nothing, and so isn't a step.
pub fn change_without_saving(take next: Layout) -> ignorable Bool {
  editor.abandon_gesture()
  if next == @layout { return false }
  @history.record(replace(edit @layout, next))
  true
}

pub fn step_back() {
  editor.abandon_gesture()
  if @history.undo(edit @layout) { saving.save_change() }
}

pub fn step_forward() {
  editor.abandon_gesture()
  if @history.redo(edit @layout) { saving.save_change() }
}

pub fn steps_to_save() -> SavedSteps { SavedSteps(edit @history, @layout) }

pub fn replay(steps: SavedSteps) { steps.replay(edit @history, edit @layout) }
