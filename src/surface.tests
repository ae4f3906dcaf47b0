import ./facts { is_clear_crack, is_inside_rim, joined_to }

test "a pixel is inside the rim just if it's deeper than six" {
  expect sound_shell.all(pixel => is_inside_rim(pixel) == (depth_of(pixel) > 6))
}

test "each crack shows, and leaves the earlier ones alone, up to the most that a run can have" {
  damage = each(1, 7, 30)
  cracks = List.filled_by(100.ceil_div(damage), index => Crack { distance: index * 7000, damage })
  for count in 1..=cracks.size {
    (before, after) = (Surface.of(cracks[..count - 1]).cracked, Surface.of(cracks[..count]).cracked)
    expect after.strip_prefix(before) is not none and after.size > before.size
  }
}

type Cost = Int where 1 <= it <= 150
type Catches = List<(u16, Cost)> where it.size <= 6
type Chips = Int where 0 <= it <= 99

// A run's small cracks can leave the shell in pieces, and then the large ones have to find room.
test "any crack has its own dots, which are joined up and off the rim if there's room" (
  start: Int,
  chips: Chips,
  catches: Catches,
) {
  set_time_limit(120s)
  var cracks = List.filled_by(each(0, chips), at => Crack { distance: start +% at, damage: 1 })
  for (distance, damage) in catches { cracks.push(Crack { distance, damage }) }

  var earlier = List<(Int, Int)>()
  for at, crack in cracks {
    intact = sound_shell.keys().filter(dot => not earlier.has(dot))
    all = Surface.of(cracks[..=at]).cracked
    dots = all.strip_prefix(earlier) else panic("an earlier crack moved")
    length = min((crack.damage + 2) / 3, intact.size)
    expect dots.size == length and Set.of(dots).size == length and dots.all(dot => intact.has(dot))
    if not is_clear_crack(dots) {
      expect not intact.any(dot => is_inside_rim(dot) and joined_to(dot, intact).size >= length)
    }

    earlier = all
  }
}
