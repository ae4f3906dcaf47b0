// The egg's damage, and the cracks that record where it came from.
import ./motion { Vector }

// A catch is gentle if the egg's speed, as the catcher sees it, is no more than this.
pub const gentle_speed = 2000

// Above that, each step of this size costs one point, and so does a part of a step.
const speed_per_point = 150
pub const breaking_damage = 100

// One clumsy catch, and how far from the start it happened.
pub data Crack { distance: Int, damage: Size }

pub type Shell { pub readonly damage: Size = 0, pub readonly cracks: List<Crack> = [] }
  // The cracks account for all of the damage.
  claim @damage == @cracks.sum(crack => crack.damage)
  claim every crack in @cracks { crack.damage > 0 }
  // Damage never falls, and a crack never heals.
  claim every method {
    @damage >= old @damage and (old @cracks).is_prefix_of(@cracks)
  }

pub fn Shell.new() -> Shell { Shell {} }

pub fn Shell.is_broken(self) -> Bool { @damage >= breaking_damage }

pub fn catch_damage(speed_difference: Size) -> Size {
  claim (result == 0) == (speed_difference <= gentle_speed)

  // Each 0.15 m/s above 2 m/s costs a point, and so does a part of that.
  claim if result > 0 {
    2000 + 150 * (result - 1) < speed_difference <= 2000 + 150 * result
  }

  max(speed_difference - gentle_speed, 0).ceil_div(speed_per_point)
}

// A better match never costs more, and one that's clearly worse always does, unless it's gentle
// too.
pub proof fn damage_rises_with_the_difference(better: Size, worse: Size) {
  require better <= worse

  claim catch_damage(better) <= catch_damage(worse)
  claim if worse > gentle_speed and worse >= better + speed_per_point {
    catch_damage(better) < catch_damage(worse)
  }
}

// Returns the square of the egg's speed as the catcher sees it.
spec fn squared_slip(egg: Vector, catcher: Vector) -> Int {
  (egg.x - catcher.x) * (egg.x - catcher.x) + (egg.y - catcher.y) * (egg.y - catcher.y)
}

// This says the same of the velocities themselves. A part of a millimeter per second isn't counted.
pub proof fn direction_counts(egg: Vector, better: Vector, worse: Vector) {
  require squared_slip(egg, better) <= squared_slip(egg, worse)

  claim catch_damage(egg.distance(better)) <= catch_damage(egg.distance(worse))
  claim (catch_damage(egg.distance(better)) == 0) == (squared_slip(egg, better) < 2001 * 2001)
}

pub fn Shell.absorb_catch(edit self, speed_difference: Size, distance: Int) {
  claim @damage == old @damage + catch_damage(speed_difference)
  claim if speed_difference <= gentle_speed {
    @cracks == old @cracks
  } else {
    @cracks == old @cracks + [Crack { distance, damage: catch_damage(speed_difference) }]
  }

  damage = catch_damage(speed_difference)
  if damage == 0 { return }
  @cracks.push(Crack { distance, damage })
  @damage += damage
}
