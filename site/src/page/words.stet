// How times and figures are written.

// As in 8:05:09.
pub fn clock(seconds: Int) -> Text {
  "{seconds / 3600}:{(seconds / 60 % 60).zero_pad(2)}:{(seconds % 60).zero_pad(2)}"
}

expect clock(8 * 3600 + 5 * 60 + 9) == "8:05:09"

// As in 2:52, or 75:00 for an hour and a quarter.
pub fn minutes_and_seconds(seconds: Int) -> Text { "{seconds / 60}:{(seconds % 60).zero_pad(2)}" }

test minutes_and_seconds {
  0    => "0:00"
  172  => "2:52"
  4500 => "75:00"
}

// As in "+2" for an aircraft that has been moved up two places.
pub fn signed(places: Int) -> Text {
  if places > 0 { "+{places}" } else if places < 0 { "−{-places}" } else { "0" }
}

pub data Figure { label: Text, minutes: Int }

// `saved` is the count of seconds that reordering has saved, which may be below zero.
pub fn runway_time(saved: Int) -> Figure {
  claim result.label == (if saved <= -60 { "Runway time spent" } else { "Runway time saved" })
  claim 0 <= result.minutes * 60 <= saved.abs() < (result.minutes + 1) * 60

  minutes = saved / 60
  label = if minutes < 0 { "Runway time spent" } else { "Runway time saved" }
  Figure { label, minutes: minutes.abs() }
}

test runway_time {
  -150 => Figure { label: "Runway time spent", minutes: 2 }
  -60  => Figure { label: "Runway time spent", minutes: 1 }
  -59  => Figure { label: "Runway time saved", minutes: 0 }
  220  => Figure { label: "Runway time saved", minutes: 3 }
}
