// Judges the reason for a crack, and the shape of one, without the code that chose them.
import ./motion { Vector }
import ./surface { is_on_shell }

// Says whether the words after a crack are true, given how the egg and its catcher were moving.
pub fn is_true_of(words: Str, egg: Vector, catcher: Vector) -> Bool {
  facts = [
    ("It was going faster", egg.x > catcher.x.abs()),
    ("It flew backward", -egg.x > catcher.x.abs()),
    ("It was climbing", egg.y > catcher.y.abs()),
    ("It fell hard", -egg.y > catcher.y.abs()),
    ("You were outrunning it", catcher.x >= egg.x.abs()),
    ("You ran back too fast", -catcher.x >= egg.x.abs()),
    ("You rose too fast", catcher.y >= egg.y.abs()),
    ("You fell too fast", -catcher.y >= egg.y.abs()),
  ]

  facts.any(((phrase, is_so)) => words.contains(phrase) and is_so)
}

// Returns the dots that can be reached from `start`, through sides or corners.
pub fn joined_to(start: (Int, Int), dots: [(Int, Int)]) -> List<(Int, Int)> {
  var reached: List<(Int, Int)> = [start], at = 0
  while at < reached.size {
    (x, y) = reached[at]
    for dot in dots {
      if (dot.0 - x).abs() <= 1 and (dot.1 - y).abs() <= 1 { reached.push_unique(dot) }
    }

    at += 1
  }

  reached
}

pub fn is_inside_rim(dot: (Int, Int)) -> Bool {
  [(-1, 0), (1, 0), (0, -1), (0, 1)].all(((x, y)) => is_on_shell(dot.0 + x, dot.1 + y))
}

pub fn is_clear_crack(dots: [(Int, Int)]) -> Bool {
  dots.any(dot => is_inside_rim(dot)) and joined_to(dots[0], dots).size == dots.size
}
