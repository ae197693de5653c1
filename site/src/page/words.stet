// How times are written.

// As in 8:05:09.
pub fn clock(seconds: Int) -> Text {
  "{seconds / 3600}:{(seconds / 60 % 60).zero_pad(2)}:{(seconds % 60).zero_pad(2)}"
}

expect clock(8 * 3600 + 5 * 60 + 9) == "8:05:09"
