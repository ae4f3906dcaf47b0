// What the last catch cost, and the reason for its crack.
import ./relay { Catch }

// The gist always fits, and a wide line has the rest of the sentence too.
table Reason           | gist: Str                 | rest: Str {
  stopped_at_tip       | "You ran out of branch"   | ""
  egg_was_faster       | "It was going faster"     | " than you ran"
  ran_back             | "You ran back too fast"   | ""
  egg_flew_back        | "It flew backward: run ←" | " with it"
  outran_egg           | "You were outrunning it"  | ""
  egg_climbed          | "It was climbing: leap ↑" | " with it"
  fell                 | "You fell too fast"       | ""
  egg_fell             | "It fell hard: dip ↓"     | " just as it lands"
  egg_fell_despite_dip | "It fell hard"            | ", even with a good dip"
  rose                 | "You rose too fast"       | ""
}

// The way that the egg mostly moved, as its catcher saw it.
type Slip = forward | backward | upward | downward

// Takes whether the egg was the faster of the two along the line of the slip.
table cause(slip: Slip, was_egg_faster: Bool) -> Reason {
  :forward  | true  => :egg_was_faster
  :forward  | false => :ran_back
  :backward | true  => :egg_flew_back
  :backward | false => :outran_egg
  :upward   | true  => :egg_climbed
  :upward   | false => :fell
  :downward | true  => :egg_fell
  :downward | false => :rose
}

// Names the tip of the bough or else the larger part of the mismatch, so that the player knows what
// to try next.
fn reason_for(last: Catch) -> Reason {
  if last.was_stopped_at_tip { return :stopped_at_tip }
  slip = last.egg.minus(last.catcher)
  if slip.x.abs() >= slip.y.abs() {
    cause(if slip.x > 0 { :forward } else { :backward }, last.egg.x.abs() > last.catcher.x.abs())
  } else {
    cause(if slip.y > 0 { :upward } else { :downward }, last.egg.y.abs() > last.catcher.y.abs())
  }
}

// A free catch has no reason.
pub type Verdict { pub readonly damage: Size, reason: Reason? = none }

// Takes whether the ↓ cue of that flight was `good`, since the player isn't then told to dip.
pub fn Verdict.of(last: Catch, had_good_dip: Bool) -> Verdict {
  if last.damage == 0 { return Verdict { damage: 0 } }
  var reason = reason_for(last)
  if reason is :egg_fell and had_good_dip { reason = :egg_fell_despite_dip }
  Verdict { damage: last.damage, reason }
}

pub fn Verdict.without_reason(self) -> Verdict { Verdict { damage: @damage } }

pub fn Verdict.words(self, is_narrow: Bool) -> Text {
  cost = if @damage == 0 { "A gentle catch!" } else { "Crack! +{@damage}." }
  reason = @reason else return cost
  if is_narrow { "{cost} {reason.gist}." } else { "{cost} {reason.gist}{reason.rest}." }
}
