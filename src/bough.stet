// A tree's branch, which works as a damped spring. Only the words that a player reads say "branch".
import ./motion { Vector, meter, per_tick }

// The spring's pull for each millimeter of bend. A lower one dips further and swings more slowly.
pub type Stiffness = Int where 14 <= it <= 22

const damping = 3

// It bends no further than this, which keeps the lowest bough off the ground.
pub const deepest_sag = 2250

pub data Bough {
  // The end nearest the trunk of the part that a monkey can stand on, when nothing bends it.
  root: Vector,
  length: Int where it >= meter,
  stiffness: Stiffness,
  // How far it's bent below its root, measured under its monkey.
  sag: Int = 0,
  // How fast that spot is moving upward.
  rise: Int = 0,
}

pub fn Bough.tip_x(self) -> Int { @root.x + @length }

pub fn Bough.height(self) -> Int { @root.y - @sag }

// Returns a load as the spring feels it, which doubles between the root and the tip.
pub fn Bough.leverage(self, load: Int, x: Int) -> Int { load + load * (x - @root.x) / @length }

// Lets it come to rest under a load.
pub fn Bough.settle(edit self, load: Int) { (@sag, @rise) = (load / @stiffness, 0) }

pub fn Bough.tick(edit self, load: Int) {
  @rise += per_tick(@sag * @stiffness - load - @rise * damping)
  @sag -= per_tick(@rise)
  if @sag > deepest_sag { (@sag, @rise) = (deepest_sag, 0) }
}
