// An airspace, and its steps of Undo and Redo, as they're saved between visits. Saved text may have
// been changed by hand, so these types take only what the tower can fly.
import json { Json }
import shading { Vec2, vec2 }
import extra/undo { History }
import ./hold { Hold }
import ./layout { Layout }
import ./path { Path }
import ./runway { Runway }

// This many steps are saved each way.
const saved_steps = 10

type Mile = F32 where -10_000 <= it <= 10_000
type Point = (Mile, Mile)

data SavedRoute { points: List<Point> } where points.size > 0
data SavedHold { fix: Point, outward: F32, length: F32 } where 10 <= length <= 26
data SavedRunway { from: Point, to: Point } where (from.0 - to.0).abs() + (from.1 - to.1).abs() > 1

pub type SavedLayout {
  routes: List<SavedRoute>,
  holds: List<SavedHold>,
  runways: List<SavedRunway>,
} where runways.size > 0

pub SavedLayout is Json

pub fn SavedLayout.new(layout: Layout) -> SavedLayout {
  SavedLayout {
    routes: layout.routes.map(route => SavedRoute { points: route.points.map(point_of) }),
    holds: layout.holds.map(hold => {
      SavedHold { fix: point_of(hold.fix), outward: hold.outward, length: hold.length }
    }),
    runways: layout.runways.map(runway => {
      SavedRunway { from: point_of(runway.from), to: point_of(runway.to) }
    }),
  }
}

pub fn SavedLayout.layout(self) -> Layout {
  Layout {
    routes: @routes.map(route => Path(route.points.map(place_of))),
    holds: @holds.map(hold => {
      Hold { fix: place_of(hold.fix), outward: hold.outward, length: hold.length }
    }),
    runways: @runways.map(runway => Runway {
      from: place_of(runway.from),
      to: place_of(runway.to),
    }),
  }
}

fn point_of(place: Vec2) -> Point { (place.x, place.y) }

fn place_of(point: Point) -> Vec2 { vec2(point.0, point.1) }

// ## Undo and Redo

// Each list starts with the step that's nearest to `shown`.
pub type SavedSteps { behind: List<SavedLayout>, shown: SavedLayout, ahead: List<SavedLayout> }

pub SavedSteps is Json { is_saved = true }

// A history only tells what it holds by being stepped through, and this leaves it as it was.
pub fn SavedSteps.new(edit history: History<Layout>, shown: Layout) -> SavedSteps {
  var layout = copy shown, steps = SavedSteps { behind: [], shown: SavedLayout(shown), ahead: [] }
  while steps.behind.size < saved_steps and history.undo(edit layout) {
    steps.behind.push(SavedLayout(layout))
  }

  for _ in steps.behind { history.redo(edit layout) }
  while steps.ahead.size < saved_steps and history.redo(edit layout) {
    steps.ahead.push(SavedLayout(layout))
  }

  for _ in steps.ahead { history.undo(edit layout) }
  steps
}

// Takes these steps again from `layout`, which Undo will then reach behind the oldest of them.
pub fn SavedSteps.replay(self, edit history: History<Layout>, edit layout: Layout) {
  for step in @behind.reversed() + [@shown] + @ahead {
    history.change(edit layout, it => it = step.layout())
  }

  for _ in @ahead { history.undo(edit layout) }
}
