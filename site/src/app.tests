import shading { Vec2, vec2 }
import test_tabs { BrowserTab, TestColor, css, open_tab, wait }
import ./air/layout { Layout }
import ./air/path { Path }
import ./air/world { World }
import ./helpers/clock { clock_seconds, open_world, play_for, world_shown }
import ./helpers/edits { saved_layout }
import ./helpers/on_map { color_on_map, place_of, start_stroke, take_picture }
import ./helpers/panels { called, card, picked, wind_and_runway }
import ./picture/aircraft
import ./picture/spotter
import ./rules/wake { Weight }

with test_tabs

// An aircraft that's in plain view, and whose landing light doesn't yet outshine it.
fn distant(world: World, weight: Weight) -> Vec2 {
  flights = world.tower.flights.values().filter(flight => flight.weight == weight)
  places = flights.map(flight => place_of(flight, world))
  places.first_where(at => 32 < at.length() < 45) else panic("none is in view")
}

test "a browser with no GPU is told what it needs" {
  expect open_tab("/").is_visible("This page needs a browser that has WebGPU.")
}

test "the first visit goes as README.md says" {
  set_time_limit(8m)
  tab = open_world(has_touch_screen: false)
  play_for(tab, 7s)
  expect clock_seconds(tab) >= 8 * 3600
  world = world_shown(tab)

  start_stroke(tab, [vec2(0, -48), vec2(6, -43), vec2(14, -38)])
  tab.pointer_up()
  expect saved_layout(tab).routes.size == 7

  expect wind_and_runway(tab)[1] == "24"
  tab.point_at(css("#dial"), -35.0, 20.0)
  tab.pointer_down()
  tab.point_at(css("#dial"), 35.0, -20.0)
  tab.pointer_up()
  expect wind_and_runway(tab) == ["060°", "06"] and tab.screen().contains("Changing over")

  heavy = world.tower.flights.values().filter(flight => flight.weight == :heavy)
  inbound = heavy.filter(flight => flight.leg.stage is :inbound(_))
  places = inbound.map(flight => place_of(flight, world))
  start_stroke(tab, [places.last_where(at => at.length() < 48) else panic("none is in view")])
  tab.pointer_up()
  before = card(tab)
  tab.click("Call in")
  expect before.stage == "inbound" and card(tab).lands < before.lands
  expect tab.has_text(css("#card"), "The call made it land")

  play_for(tab, 1s)
  expect clock_seconds(tab) > world.now() and called(tab) == picked(tab)
}

test "the page opens on the city, the sea and the runways" {
  set_time_limit(8m)
  tab = open_world()
  take_picture(tab)
  (sea, fields) = (color_on_map(tab, vec2(-80, 40)), color_on_map(tab, vec2(60, -45)))
  expect sea.b > sea.r > sea.g and sea.b > 45
  expect 10 < fields.b < 40

  // The runway is green where aircraft touch down, and red at its far end.
  touchdown = world_shown(tab).tower.approach.threshold
  aside = touchdown.forward().perpendicular() * 0.56
  threshold = color_on_map(tab, touchdown.at + aside)
  far_end = color_on_map(tab, touchdown.ahead(7).at + aside)
  expect threshold.g > threshold.r + 20 and far_end.r > far_end.g + 20

  idle_runway = color_on_map(tab, vec2(0.34, 3))
  expect idle_runway.b > 120 and idle_runway.b > idle_runway.r + 50
  downtown = mean_color(tab, Path([vec2(-20, 6), vec2(-12, 8)]))
  expect downtown.r > fields.r + 25 and downtown.r > downtown.b
}

test "wisps blow across the map, even while the traffic is paused" {
  set_time_limit(8m)
  tab = open_world()
  take_picture(tab)
  before = reds_along(tab, vec2(55, -45), vec2(55, 35))
  wait(2s)
  take_picture(tab)
  after = reds_along(tab, vec2(55, -45), vec2(55, 35))
  changed = List.filled_by(before.size, k => (before[k] - after[k]).abs()).count(by => by > 8)
  expect 0 < changed < before.size / 4
}

test "the world carries on when a lost GPU comes back" {
  set_time_limit(8m)
  tab = open_world()
  play_for(tab, 1s)
  seconds = clock_seconds(tab)
  tab.lose_gpu(missing_for: 1s)
  wait(5s)
  take_picture(tab)
  expect clock_seconds(tab) == seconds
  expect_pearls(tab, world_shown(tab))
}

test "eight hours bloom into a flower, with aircraft flying through it, until it's cleared" {
  set_time_limit(15m)
  tab = open_world()
  play_for(tab, 7s)
  take_picture(tab)
  expect 8 * 3600 <= clock_seconds(tab) < 8 * 3600 + 120
  world = world_shown(tab)
  expect_aircraft(tab, world)
  expect_pearls(tab, world)
  expect_wake(tab, world)
  expect_view_from_fence(tab, world)
  expect_flower(tab)

  tab.press("c")
  take_picture(tab)
  expect mean_color(tab, Layout.first().holds[0].oval(0).part(15, 21)).r < 90
  expect_dashes(tab, world)
}

fn expect_aircraft(tab: BrowserTab, world: World) {
  heavy = color_on_map(tab, distant(world, :heavy))
  light = color_on_map(tab, distant(world, :light))
  expect heavy.r > 200 and heavy.r > heavy.b + 60
  expect light.b > 200 and light.b > light.r + 40
}

// Each aircraft on final has a landing light at its nose, which is too bright to have much color.
fn expect_pearls(tab: BrowserTab, world: World) {
  on_final = world.tower.flights.values().filter(flight => flight.leg.stage == :on_final)
  expect on_final.size >= 5
  for flight in on_final {
    nose = place_of(flight, world) + flight.approach.threshold.forward() * 0.55
    expect is_white(color_on_map(tab, nose))
  }
}

// A wake is a line from each wingtip, which is far brighter than what's beside it.
fn expect_wake(tab: BrowserTab, world: World) {
  all = aircraft.all_at(F64(world.now()) + 0.5, world.tower)
  leader = all.max_by(seen => seen.wake) else panic("the sky is empty")
  (behind, aside) = (leader.at - leader.forward * 1.6, leader.forward.perpendicular())
  in_wake = reds_along(tab, behind + aside * 0.3, behind + aside * 0.8)
  beside = reds_along(tab, behind + aside * 1.0, behind + aside * 1.3)
  expect (in_wake.max() else 0) > (beside.min() else 255) + 60
}

// The arc that an aircraft has been given is dashed ahead of it, with a dash for every 12 seconds
// from when the trails were cleared.
fn expect_dashes(tab: BrowserTab, world: World) {
  arcs = world.tower.flights.values().map(flight => flight.leg).filter(leg => leg.stage == :fanning)
  arc = arcs.max_by(leg => leg.ends_at) else panic("nobody is on an arc")
  var dashes = 0
  for second in world.now() + 60..world.now() + 240 by 12 {
    (on, off) = (arc.pose_at(F64(second + 2)).at, arc.pose_at(F64(second + 8)).at)
    if color_on_map(tab, on).r > color_on_map(tab, off).r + 20 { dashes += 1 }
  }

  expect dashes >= 10
}

fn is_white(color: TestColor) -> Bool { min(color.r, min(color.g, color.b)) > 215 }

fn expect_view_from_fence(tab: BrowserTab, world: World) {
  lit = spotter.sightings(world.tower, F64(world.now()) + 0.5).filter(seen => seen.presence == 1)
  expect lit.size >= 5
  for seen in lit {
    expect is_white(color_in_inset(tab, seen.at + vec2(0, seen.span * 0.08)))
  }

  // The nearest one that's still against the sky has a dark wing.
  near = lit.last_where(seen => seen.at.y < 68) else panic("none is in the sky")
  across_wing = List.filled_by(9, k => near.at + vec2(near.span * 0.55, F32(k) * 0.3 - 1.2))
  reds = across_wing.map(at => color_in_inset(tab, at).r)
  expect (reds.min() else 255) < min(reds[0], reds[8]) - 15

  (zenith, low_sky) = (color_in_inset(tab, vec2(30, 4)), color_in_inset(tab, vec2(110, 66)))
  onlooker = color_in_inset(tab, vec2(143, 68))
  expect zenith.b > zenith.r + 25 and low_sky.r > low_sky.b and onlooker.r < low_sky.r - 70
}

fn color_in_inset(tab: BrowserTab, at: Vec2) -> TestColor {
  scale = tab.bounding_box(css("#spotter")).width / 160
  tab.color_at(css("#spotter"), F64(at.x) * scale, F64(at.y) * scale)
}

// Laps leave rose ovals, routes leave blue ribbons, and the latest fans are gold. Those are all
// made of fine lines, so each is judged by its mean color along a short stretch.
fn expect_flower(tab: BrowserTab) {
  layout = Layout.first()
  oval = mean_color(tab, layout.holds[0].oval(0).part(15, 21))
  route = mean_color(tab, Path(layout.routes[0].part(27, 33).points.map(at => at + vec2(0.6, 0))))
  fan = mean_color(tab, Path([vec2(3, -26), vec2(6, -32)]))
  ground = mean_color(tab, Path([vec2(52, -22), vec2(58, -22)]))
  expect oval.r > 130 and oval.r > oval.g + 50
  expect route.b > ground.b + 50 and route.b > route.r + 40
  expect fan.r > ground.r + 70 and fan.r > fan.b + 20
}

// The red of each pixel on a line.
fn reds_along(tab: BrowserTab, from: Vec2, to: Vec2) -> List<Int> {
  Path([from, to]).resampled(0.14).map(at => color_on_map(tab, at).r)
}

fn mean_color(tab: BrowserTab, along: Path) -> TestColor {
  colors = along.resampled(0.8).map(at => color_on_map(tab, at))
  TestColor {
    r: colors.sum(color => color.r) / colors.size,
    g: colors.sum(color => color.g) / colors.size,
    b: colors.sum(color => color.b) / colors.size,
  }
}
