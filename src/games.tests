// Generated games, for the tests of the coach to start from.
import ./arrow { Arrow }
import ./flight { Aim }
import ./players { set_aim }
import ./relay { set_hasty_arrow }
import ./screen { Passes, Screen }

type BirdGap = Int where 100 <= it <= 3000

// A game in which the egg is held. Its boughs may be bouncing, or the bird may have been let close.
pub data Game { seed: Int, passes: Passes, bird_gap: BirdGap?, aim: Aim, hasty_arrow: Arrow? }

pub fn Game.screen(self, size: (Int, Int) = (80, 24)) -> Screen {
  var screen = Screen(size, @seed)
  for pass in @passes { screen.play(pass) }
  edit relay = screen.app.relay
  if @bird_gap is some(gap) and relay.has_started {
    while relay.bird.gap_to(relay.egg_position()) > gap { relay.tick() }
  }

  set_aim(edit relay, @aim)
  set_hasty_arrow(edit relay, @hasty_arrow)
  screen
}
