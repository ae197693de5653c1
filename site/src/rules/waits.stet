// How long the latest aircraft to land had to wait, in seconds.

const landings_counted = 20

pub type Waits { latest: List<Int> = [] }
  claim @latest.size <= 20

pub fn Waits.new() -> Waits { Waits {} }

pub fn Waits.note_landing(edit self, wait: Int) {
  claim @latest == (old @latest)[max(old @latest.size - 19, 0)..] + [wait]

  if @latest.size == landings_counted { _ = @latest.remove(0) }
  @latest.push(wait)
}

// This is rounded down, and is none before the first landing.
pub fn Waits.mean(self) -> Int? {
  claim (result is none) == @latest.is_empty()
  claim if result is some(mean) {
    mean * @latest.size <= @latest.sum() < (mean + 1) * @latest.size
  }

  if @latest.is_empty() { return none }
  @latest.sum().floor_div(@latest.size)
}
