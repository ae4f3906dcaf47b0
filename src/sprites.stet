// The art. picture.stet says which color each letter is.

// A monkey is put together from a head, a body, an arm and legs.
pub const head_right: [Str] = [".ddd.", "ddfkf", ".ffff"]
pub const head_left: [Str] = [".ddd.", "fkfdd", "ffff."]
pub const body: [Str] = ["bb.....", "b.b....", "b....ff", ".b..bbb", "..bbbbb"]
pub const arm_raised: [Str] = ["..b", "bb.", "..."]
pub const arm_lowered: [Str] = ["...", "b..", ".b."]
pub const legs_standing: [Str] = [".b.b.", ".b.bb"]
pub const legs_apart: [Str] = [".b.bb", "b...b"]
pub const legs_together: [Str] = ["..bb.", ".bb.."]
pub const legs_crouching: [Str] = ["bb.bb"]

pub const pointer: [Str] = ["yyyyy", ".yyy.", "..y.."]
pub const leaves: [Str] = ["..gg", "ggg.", ".ggg"]

pub const egg: [Str] = [".ww.", "wwww", "wwww", "wwws", ".ss."]
pub const broken_egg: [Str] = ["w.....w", "ww.y.ws", ".syyys.", "...y..."]

// A flying egg is drawn from this many pixels below its place.
pub const egg_underside = 2

// Its outline is also where cracks can go.
pub const egg_close_up: [Str] = [
  "....www....",
  "...wwwww...",
  "..wwwwwww..",
  ".wwwwwwwws.",
  ".wwwwwwwws.",
  "wwwwwwwwwws",
  "wwwwwwwwwws",
  "wwwwwwwwwws",
  "wwwwwwwwwss",
  "wwwwwwwwwss",
  "swwwwwwwsss",
  ".sswwwssss.",
  "..sssssss..",
  "...sssss...",
]

// The tip of her beak is at the right edge, three rows up.
pub const bird_wings_up: [Str] = [
  "..mm...........",
  "..mmmm...m.m...",
  "...mmmm..rrr...",
  "....mmmmrrkkr..",
  "m....mmrrrwkyy.",
  "mmrrrrrrrrrr.yy",
  "m..rrrrrrrryy..",
  "......y.y......",
  "...............",
]

pub const bird_wings_down: [Str] = [
  "...............",
  ".........m.m...",
  ".........rrr...",
  "........rrkkr..",
  "m...rrrrrrwkyy.",
  "mmrrmmmmrrrryyy",
  "m..mmmmrrrr....",
  "..mmmm..y......",
  "..mm...........",
]
