// Titration curves that are worked out from charge balance, so their true endpoints are known.
import random
import ./curve { Curve, Reading }
import ./units { Milliliters, PhUnits }

// 50 mL of this is titrated with 0.1 mol/L of a strong base.
pub data Sample { strong_mmol: F64 = 0.0, weak_mmol: F64 = 0.0, pkas: List<F64> = [] }

pub const hydrochloric = Sample { strong_mmol: 2.013 }
pub const acetic = Sample { weak_mmol: 2.013, pkas: [4.76] }
pub const phosphoric = Sample { weak_mmol: 1.013, pkas: [2.15, 7.2, 12.35] }
pub const phthalic = Sample { weak_mmol: 1.013, pkas: [2.95, 5.41] }
pub const citric = Sample { weak_mmol: 0.813, pkas: [3.13, 4.76, 6.4] }

// The volume that brings the sample to `ph`, which has to be under 13.
pub fn Sample.volume_at(self, ph: F64) -> F64 {
  hydrogen = F64(10).pow(-ph)
  var share = 1.0, shares = 1.0, protons_lost = 0.0
  for i, pka in @pkas {
    share *= F64(10).pow(ph - pka)
    shares += share
    protons_lost += F64(i + 1) * share
  }

  excess = hydrogen - 1e-14 / hydrogen
  (@strong_mmol + @weak_mmol * protons_lost / shares - 50.0 * excess) / (0.1 + excess)
}

pub fn Sample.ph_at(self, volume: F64) -> F64 {
  var low = 0.0, high = 13.0
  for _ in 0..24 {
    middle = (low + high) / 2.0
    if @volume_at(middle) < volume { low = middle } else { high = middle }
  }

  low
}

pub fn even_steps(step: F64, last: F64) -> List<F64> {
  count = (last / step).round().to_int() else panic("the step is positive")
  List.filled_by(count + 1, i => F64(i) * step)
}

// A titrator's dynamic dosing, which aims to move the pH by 0.25 with each step.
pub fn Sample.dynamic_steps(self, last: F64) -> List<F64> {
  var volumes = List<F64>(), volume = 0.0
  while volume < last {
    volumes.push(volume)
    volume += (@volume_at(@ph_at(volume) + 0.25) - volume).clamp(0.01, 1.0)
  }

  volumes
}

// A pH meter, whose readings have normal noise and are rounded to `places`. `memory` is the
// correlation between one reading's error and the next's, which makes the readings wander.
pub data Meter { noise: F64 = 0.0, memory: F64 = 0.0, places: Int = 3, seed: u64 = 1 }

pub fn Meter.measure(self, volumes: [F64], true_ph: fn(F64) -> F64) -> Curve {
  var rng = random.new(@seed), readings = List<Reading>(), deviation = 0.0
  scale = F64(10).powi(@places)
  for i, volume in volumes {
    deviation = @memory * deviation + (1.0 - @memory * @memory).sqrt() * @noise * rng.normal()
    ph = ((true_ph(volume) + deviation) * scale).round() / scale
    readings.push(Reading {
      row: i + 2,
      volume: Milliliters.from_float(volume, :half_even) else panic("a volume is finite"),
      ph: PhUnits.from_float(ph, :half_even) else panic("a pH is finite"),
    })
  }

  Curve(readings)
}
