// Judges the screen's words by what really happened, without the code that chose them.
import ./motion { Vector }

// Says whether the words after a crack are true, given how the egg and its catcher were moving.
pub fn is_true_of(words: Str, egg: Vector, catcher: Vector) -> Bool {
  facts = [
    ("It was going faster", egg.x > catcher.x.abs()),
    ("It flew backward", -egg.x > catcher.x.abs()),
    ("It was climbing", egg.y > catcher.y.abs()),
    ("It fell hard", -egg.y > catcher.y.abs()),
    ("You were outrunning it", catcher.x >= egg.x.abs()),
    ("You ran back too fast", -catcher.x >= egg.x.abs()),
    ("You rose too fast", catcher.y >= egg.y.abs()),
    ("You fell too fast", -catcher.y >= egg.y.abs()),
  ]

  facts.any(((phrase, is_so)) => words.contains(phrase) and is_so)
}
