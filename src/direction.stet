// Which way a curve goes. A base that's titrated with an acid has a falling one.
import ./curve { Reading }
import ./kept_jumps { has_jump_from_start, rises_in }
import ./points { exact_phs, Point }
import ./units { Ph }

pub type Direction = rising | falling

// Turns a falling curve upside down, and returns the way that it went.
pub fn make_rising(edit points: [Point]) -> Direction {
  if not is_falling(exact_phs(points)) { return :rising }
  for edit point in points {
    point = Point { ..point, ph: -point.ph, stray: -point.stray }
  }

  :falling
}

// A jump that the curve keeps shows which way it goes, however long the pH then sinks. Otherwise
// this compares the two halves, since the first or the last reading alone may be a glitch.
fn is_falling(phs: [Ph]) -> Bool {
  jumps_down = has_jump_from_start(phs.map(ph => -ph))
  if jumps_down != has_jump_from_start(phs) { return jumps_down }
  half = phs.size / 2
  phs.last_items(half).sum(ph => ph.units) < phs.first_items(half).sum(ph => ph.units)
}

// The points that meet the rule for a kept jump in the readings as they were sent, before the
// curve's direction is known.
pub type SentJumps { up: List<Int>, down: List<Int> }

// `searched` has the readings that the points are made from. A slow meter's repeats aren't among
// them, but count toward the rule, so that a jump near either end isn't lost with them.
pub fn SentJumps.new(sent: [Reading], searched: [Reading]) -> SentJumps {
  SentJumps {
    up: rises_in(sent.map(it => it.ph)).map(at => index_in(searched, sent[at])),
    down: rises_in(sent.map(it => -it.ph)).map(at => index_in(searched, sent[at])),
  }
}

pub fn SentJumps.either_way(self) -> List<Int> { @up + @down }

pub fn SentJumps.going(self, direction: Direction) -> [Int] {
  match direction {
    :rising => @up
    :falling => @down
  }
}

fn index_in(readings: [Reading], reading: Reading) -> Int {
  readings.partition_point(it => it.volume < reading.volume)
}
