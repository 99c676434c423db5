// Chooses the figures that state a size's limits in another unit.
import ./length { Length, Places, Unit, is_exact, max_places, twelfth_place }

// The smallest and the largest that a part may be.
pub data Limits { low: Length, high: Length } where low <= high

pub fn Limits.tolerance(self) -> Length { @high - @low }

pub fn Limits.contains(self, inner: Limits) -> Bool { @low <= inner.low and inner.high <= @high }

// A share of a tolerance, in hundredths of a percent. All of it would leave no part to make.
pub type Loss = Int where 0 <= it < 10_000

// Limits that can be written in `unit` with `places` places, with no rounding.
pub data RoundedLimits { limits: Limits, unit: Unit, places: Places }
  where unit.states_exactly(limits.low, places) and unit.states_exactly(limits.high, places)

pub fn RoundedLimits.text(self) -> Text { @unit.range(@limits.low, @limits.high, @places) }

// Whether these two figures would do in place of the drawn limits.
spec fn is_acceptable(low: Int, high: Int, drawn: Limits, allowed: Loss) -> Bool {
  drawn.low <= low <= high <= drawn.high
    and (high - low) * 10_000 >= (drawn.high - drawn.low) * (10_000 - allowed)
}

// Whether any two figures with this many places would do, however they were chosen.
spec fn has_acceptable(drawn: Limits, unit: Unit, places: Places, allowed: Loss) -> Bool {
  any low: Length, high: Length {
    is_exact(low, unit, places)
      and is_exact(high, unit, places)
      and is_acceptable(low, high, drawn, allowed)
  }
}

// Whether no figures with fewer places would do.
pub spec fn is_shortest(rounded: RoundedLimits, drawn: Limits, allowed: Loss) -> Bool {
  every places: Places {
    if has_acceptable(drawn, rounded.unit, places, allowed) { rounded.places <= places }
  }
}

// Whether no figure with as many places lies between these and the drawn limits.
pub spec fn is_widest(rounded: RoundedLimits, drawn: Limits) -> Bool {
  every other: Length {
    if is_exact(other, rounded.unit, rounded.places) and drawn.low <= other <= drawn.high {
      rounded.limits.low <= other <= rounded.limits.high
    }
  }
}

// Returns the widest limits inside the drawn ones that are multiples of `step`, if there are any.
fn round_inward(drawn: Limits, step: Length) -> Limits? {
  require step > 0
  claim if result is some(inner) {
    drawn.contains(inner) and inner.low % step == 0 and inner.high % step == 0
  }

  claim every figure: Length {
    if figure % step == 0 and drawn.low <= figure <= drawn.high {
      result is some(inner) and inner.low <= figure <= inner.high
    }
  }

  low = (drawn.low + step - 1) / step * step
  high = drawn.high / step * step
  if low > high { return none }
  Limits { low, high }
}

// Returns the share of the drawn tolerance that was given up, in hundredths of a percent. It's
// rounded up, so that it never understates.
pub fn share_lost(drawn: Limits, converted: Limits) -> Int {
  require drawn.contains(converted)
  claim every allowed: Loss {
    (result <= allowed) == is_acceptable(converted.low, converted.high, drawn, allowed)
  }

  lost = drawn.tolerance() - converted.tolerance()
  if lost == 0 { return 0 }
  Int((lost * 10_000 + drawn.tolerance() - 1) / drawn.tolerance())
}

// Returns the shortest figures in `unit` that give up no more tolerance than is allowed.
pub fn convert(drawn: Limits, unit: Unit, allowed: Loss) -> RoundedLimits? {
  claim if result is some(rounded) {
    rounded.unit == unit and is_acceptable(rounded.limits.low, rounded.limits.high, drawn, allowed)
  }

  // No shorter figures would do, and it only gives up if none would.
  claim every places: Places {
    if has_acceptable(drawn, unit, places, allowed) {
      result is some(rounded) and rounded.places <= places
    }
  }

  claim if result is some(rounded) { is_widest(rounded, drawn) }

  // If any loss is allowed, it converts every tolerance of 10^-12 mm or more.
  claim if allowed > 0 and drawn.high - drawn.low >= twelfth_place(:millimeter) {
    result is not none
  }

  // Even with no loss allowed, it converts limits that have exact figures.
  claim if is_exact(drawn.low, unit, 18) and is_exact(drawn.high, unit, 18) { result is not none }

  // The shop can't make a part that the drawing rejects, and is always left some tolerance.
  claim if result is some(rounded) {
    every part: Length {
      if rounded.limits.low <= part <= rounded.limits.high { drawn.low <= part <= drawn.high }
    }
  }

  claim if result is some(rounded) and drawn.low < drawn.high {
    rounded.limits.low < rounded.limits.high
  }

  for places in 0..=max_places {
    limits = round_inward(drawn, unit.step(places)) else continue
    if share_lost(drawn, limits) <= allowed { return RoundedLimits { limits, unit, places } }
  }

  none
}
