// Keeps the airspace and its steps in the browser, for a later visit and for other tabs.
import json
import page { StorageArea }
import storage
import widgets/toasts
import ../air/layout { Layout }
import ../air/saved { SavedLayout, SavedSteps }
import ./airspace

live slot = storage.slot(
  "airspace",
  SavedLayout(Layout.first()),
  shows_notice: false,
  on.outside_change: adopt_saved_airspace(),
)

// Each tab keeps its own steps in `:session`, for a reload. `:local` has those of the tab that made
// the last change, for a new tab.
const steps_key = "steps"

// Saves the airspace and its steps after a change in this tab. The airspace has the first claim on
// the room, so the old steps go before it's saved.
pub fn save_change() {
  _ = Storage.set(:local, steps_key, none)
  @slot.set(SavedLayout(airspace.layout))
  write_steps([:session, :local])
}

// What an earlier visit or another tab has saved comes as a step, so Undo still has what was here.
fn adopt_saved_airspace() {
  airspace.change_without_saving(@slot.value.layout())
  write_steps([:session])
}

// Where there's no room for the steps, older ones mustn't be left to pass for them.
fn write_steps(areas: [StorageArea]) {
  text = json.encode(airspace.steps_to_save())
  for area in areas {
    if not Storage.set(area, steps_key, text) { _ = Storage.set(area, steps_key, none) }
  }
}

fn read_steps(area: StorageArea) -> SavedSteps? {
  json.try_decode<SavedSteps>(try Storage.get(area, steps_key))
}

task resume_last_visit {
  if (read_steps(:session) else read_steps(:local)) is some(steps) { airspace.replay(steps) }
  adopt_saved_airspace()
}

// The slot's own notice would cover the toolbar after every change.
task warn_of_failure {
  run while @slot.has_failed

  toasts.show("This browser won't save the airspace, so it will be lost when you leave.")
}
