// An airspace as it's saved between visits. Saved text may have been changed by hand, so these
// types take only what the tower can fly.
import json { Json }
import shading { Vec2, vec2 }
import ./hold { Hold }
import ./layout { Layout }
import ./path { Path }
import ./runway { Runway }

type Mile = F32 where -10_000 <= it <= 10_000
type Point = (Mile, Mile)

data SavedRoute { points: List<Point> } where points.size > 0
data SavedHold { fix: Point, outward: F32, length: F32 } where 10 <= length <= 26
data SavedRunway { from: Point, to: Point } where (from.0 - to.0).abs() + (from.1 - to.1).abs() > 1

pub type SavedLayout {
  routes: List<SavedRoute>,
  holds: List<SavedHold>,
  runways: List<SavedRunway>,
} where runways.size > 0

pub SavedLayout is Json

pub fn SavedLayout.new(layout: Layout) -> SavedLayout {
  SavedLayout {
    routes: layout.routes.map(route => SavedRoute { points: route.points.map(point_of) }),
    holds: layout.holds.map(hold => {
      SavedHold { fix: point_of(hold.fix), outward: hold.outward, length: hold.length }
    }),
    runways: layout.runways.map(runway => {
      SavedRunway { from: point_of(runway.from), to: point_of(runway.to) }
    }),
  }
}

pub fn SavedLayout.layout(self) -> Layout {
  Layout {
    routes: @routes.map(route => Path(route.points.map(place_of))),
    holds: @holds.map(hold => {
      Hold { fix: place_of(hold.fix), outward: hold.outward, length: hold.length }
    }),
    runways: @runways.map(runway => Runway {
      from: place_of(runway.from),
      to: place_of(runway.to),
    }),
  }
}

fn point_of(place: Vec2) -> Point { (place.x, place.y) }

fn place_of(point: Point) -> Vec2 { vec2(point.0, point.1) }
