// The steps, 0.1 m apart up each leg, that the searches try and that a drag or a key stops at.
// Every conversion between a height and a step is here.
import ./antenna { Arm, Mount }
import ./tower { Height, Leg, Tower }
import ./units { Metres }

// A mount at a whole number of tenths of a metre.
pub type Step = Mount where it.height.units % 10 == 0

pub spec fn is_whole_tenths(length: Metres) -> Bool { length.units % 10 == 0 }

pub spec fn is_step(mount: Mount) -> Bool { is_whole_tenths(mount.height) }

pub const levels_per_metre = 10

// This is the top of the tallest tower.
pub const top_level = 1500

// A step's height, as a count of steps from the ground.
pub type Level = Int where 0 <= it <= top_level

pub fn height_of(level: Level) -> Height {
  claim result.units == 10 * level

  Metres.units(level * 10)
}

pub fn mount_at(leg: Leg, level: Level) -> Mount {
  claim result.leg == leg and result.height.units == 10 * level

  Mount { leg, height: height_of(level) }
}

// The highest level that isn't above a height.
pub fn level_under(height: Height) -> Level {
  claim 10 * result <= height.units < 10 * (result + 1)

  height.units / 10
}

// The nearest level, or the higher of two that are as near.
pub fn level_of(height: Height) -> Level { (height.units + 5) / 10 }

// The same for a height in a drawing, which may be off either end of the tower.
pub fn level_near(height: F64) -> Level {
  (height * F64(levels_per_metre)).round().to_int_clamped(0, top_level)
}

// In a drawing, each level stands for the tenth of a metre round it.
pub fn lower_edge(level: Level) -> F64 { (F64(level) - 0.5) / F64(levels_per_metre) }
pub fn upper_edge(level: Level) -> F64 { (F64(level) + 0.5) / F64(levels_per_metre) }

pub fn has_step_between(lowest: Height, highest: Height) -> Bool {
  claim result == any mount: Mount { is_step(mount) and lowest <= mount.height <= highest }

  lowest <= mount_at(:a, level_under(highest)).height
}

// The step on each leg at one level.
pub fn steps_at(tower: Tower, level: Level) -> List<Mount> {
  claim every mount: Mount {
    result.has(mount) == (tower.has(mount.leg) and mount.height == height_of(level))
  }

  tower.legs().map(leg => mount_at(leg, level))
}

// Every step of every leg, from the ground up.
pub fn steps_of(tower: Tower) -> List<Mount> {
  claim every mount: Mount {
    result.has(mount) == (is_step(mount) and tower.has(mount.leg) and mount.height <= tower.height)
  }

  var steps = List<Mount>()
  for level in 0..level_under(tower.height) + 1 {
    invariant every mount: Mount {
      steps.has(mount)
        == (is_step(mount) and tower.has(mount.leg) and level_under(mount.height) < level)
    }

    steps.append(steps_at(tower, level))
  }

  steps
}

// The search for another arm goes by 0.1 m too, from 0.2 to 3 m.
pub fn stepped_arms() -> List<Arm> {
  claim every arm: Arm { result.has(arm) == is_whole_tenths(arm) }

  List.filled_by(29, index => Arm.units(20 + 10 * index))
}
