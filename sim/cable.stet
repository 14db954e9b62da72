// What can go wrong between the probe and the chip.

import random

pub type Probability = F64 where 0.0 <= it <= 1.0

pub data Cable {
  // A bit that's sampled sooner than this after the clock falls may be wrong. The chance grows from
  // nothing, for a bit that's just early, to one in five.
  settle_ns: Size = 0,
  noise: Probability = 0.0,  // The chance that any bit is wrong, however slow the clock is.
  seed: Int = 0,
}

pub type Mishap =
  | flip   // The data pin has the wrong level for one pulse.
  | reset  // The chip is reset. Its memory and FIFOs keep their contents.
  | unplug
  | plug_in

data Scheduled { pulse: Int, mishap: Mishap }

pub type Schedule { latest_first: List<Scheduled> }

pub fn Schedule.new() -> Schedule { Schedule { latest_first: [] } }

// Mishaps for the same pulse happen in the order that they were added.
pub fn Schedule.add(edit self, pulse: Int, mishap: Mishap) {
  at = @latest_first.partition_point(other => other.pulse > pulse)
  @latest_first.insert(at, Scheduled { pulse, mishap })
}

pub fn Schedule.take_due(edit self, pulse: Int) -> Mishap? {
  if (try @latest_first.last()).pulse > pulse { return none }
  @latest_first.pop()?.mishap
}

pub type Noise { cable: Cable, rng: random.Rng }

pub fn Noise.new(cable: Cable) -> Noise { Noise { cable, rng: random.new(cable.seed) } }

// Whether to flip a bit that's sampled this long after the clock fell.
pub fn Noise.flips(edit self, age_ns: Int) -> Bool {
  if @cable.noise > 0.0 and @rng.chance(@cable.noise) { return true }
  age_ns < @cable.settle_ns and @rng.chance(0.2 * (1.0 - F64(age_ns) / F64(@cable.settle_ns)))
}
