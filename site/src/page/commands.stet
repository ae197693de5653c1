// Everything that a key or the menu can do.
import widgets/shortcuts
import ../air/layout { Layout }
import ./airspace
import ./editor { Tool }
import ./picking
import ./state

pub type Action =
  | choose(Tool)
  | undo
  | redo
  | pause
  | pick_next
  | pick_previous
  | let_go
  | skip_ahead
  | new_flower
  | blank_sky
  | clear_trails
  | hide_panels
  | help

pub type Command = shortcuts.Command<Action>

pub const in_menu: List<Command> = [
  Command { id: :skip_ahead, label: "Skip four hours", keys: "s" },
  Command { id: :new_flower, label: "Grow a new flower", keys: "n" },
  Command { id: :blank_sky, label: "Start from a blank sky", keys: "b" },
  Command { id: :clear_trails, label: "Clear the trails", keys: "c" },
  Command { id: :hide_panels, label: "Hide or show the panels", keys: "h" },
  Command { id: :help, label: "How it works", keys: "?" },
]

pub const all: List<Command> = [
  Command { id: :choose(:route), label: "Draw a route", keys: "1" },
  Command { id: :choose(:hold), label: "Draw a loop", keys: "2" },
  Command { id: :choose(:runway), label: "Draw a runway", keys: "3" },
  Command { id: :choose(:shape), label: "Shape", keys: "4" },
  Command { id: :choose(:erase), label: "Erase", keys: "5" },
  Command { id: :undo, label: "Undo", keys: "mod+z" },
  Command { id: :redo, label: "Redo", keys: "mod+shift+z" },
  Command { id: :pause, label: "Pause or play", keys: "p" },
  Command { id: :pick_next, label: "Pick the next in line", keys: "]" },
  Command { id: :pick_previous, label: "Pick the one before", keys: "[" },
  Command { id: :let_go, label: "Let go of the aircraft", keys: "escape" },
] + in_menu

pub var shows_panels = true
pub var shows_help = false
var listener = shortcuts.Listener()

// A key that's held down acts once, or it could soon push a drawing out of Undo's reach.
pub fn press(event: KeyEvent) {
  id = @listener.press(event, all) else return
  if not event.repeat or id is :undo | :redo { run(id) }
}

pub fn run(id: Action) {
  match id {
    :choose(tool) => editor.choose(tool)
    :undo => airspace.step_back()
    :redo => airspace.step_forward()
    :pause => state.toggle_pause()
    :pick_next => picking.step(1)
    :pick_previous => picking.step(-1)
    :let_go => picking.let_go()
    :skip_ahead => state.skip_ahead(4 * 3600)
    :new_flower => grow_new_flower()
    :blank_sky => {
      airspace.change_to(Layout.blank(state.world.tower.approach.runway))
      state.clear_trails()
    }
    :clear_trails => state.clear_trails()
    :hide_panels => @shows_panels = not @shows_panels
    :help => @shows_help = true
  }
}

pub fn close_help() { @shows_help = false }

fn grow_new_flower() {
  airspace.change_to(Layout.random_flower(Random.below(1_000_000)))
  state.clear_trails()
  state.skip_ahead(6 * 3600)
}
