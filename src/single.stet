// Converts a size that has a single figure and no tolerance: a MAX, a MIN or a reference.
import ./conversion { Loss }
import ./length { Length, Places, Unit, is_exact, max_places, reads_as, twelfth_place }

pub table Kind | word: Str {
  maximum      | "MAX"
  minimum      | "MIN"
  reference    | "REF"
}

// With no tolerance to go by, its allowance is a share of `last_place`.
pub data Single { kind: Kind, length: Length, last_place: Length } where last_place > 0

// A length that can be written in `unit` with `places` places, with no more rounding.
pub data RoundedFigure { length: Length, unit: Unit, places: Places }
  where unit.states_exactly(length, places)

pub spec fn distance(one: Int, other: Int) -> Int {
  if one < other { other - one } else { one - other }
}

// Whether this figure would do in place of the drawn one.
pub spec fn is_acceptable(figure: Int, drawn: Single, allowed: Loss) -> Bool {
  distance(figure, drawn.length) * 10_000 <= drawn.last_place * allowed and match drawn.kind {
    :maximum => 0 < figure <= drawn.length
    :minimum => figure >= drawn.length
    :reference => true
  }
}

// Whether no figure with fewer places would do.
pub spec fn is_shortest(rounded: RoundedFigure, drawn: Single, allowed: Loss) -> Bool {
  every places: Places, other: Length {
    if is_exact(other, rounded.unit, places) and is_acceptable(other, drawn, allowed) {
      rounded.places <= places
    }
  }
}

// Whether it's the drawn figure rounded the way that its kind asks, to the last place.
pub spec fn is_rounded_rightly(rounded: RoundedFigure, drawn: Single) -> Bool {
  step = rounded.unit.step(rounded.places)
  moved = rounded.length - drawn.length
  match drawn.kind {
    :maximum => -step < moved <= 0
    :minimum => 0 <= moved < step
    :reference => -step < 2 * moved <= step
  }
}

// Returns how far the figure moved, in hundredths of a percent of its last place. It's rounded up,
// so that it never understates.
pub fn share_lost(drawn: Single, converted: Length) -> i128 {
  claim every allowed: Loss {
    (result <= allowed)
      == (distance(converted, drawn.length) * 10_000 <= drawn.last_place * allowed)
  }

  ((converted - drawn.length).abs() * 10_000 + drawn.last_place - 1) / drawn.last_place
}

// Returns the shortest figure in `unit` that moves no further than is allowed.
pub fn convert(drawn: Single, unit: Unit, allowed: Loss) -> RoundedFigure? {
  claim if result is some(rounded) {
    rounded.unit == unit
      and is_acceptable(rounded.length, drawn, allowed)
      and is_rounded_rightly(rounded, drawn)
  }

  // No shorter figure would do, and it only gives up if none would.
  claim every places: Places, other: Length {
    if is_exact(other, unit, places) and is_acceptable(other, drawn, allowed) {
      result is some(rounded) and rounded.places <= places
    }
  }

  // If any loss is allowed, it converts every figure of up to 12 places but a MAX of zero.
  claim if allowed > 0
      and drawn.last_place >= twelfth_place(:millimeter)
      and (drawn.kind != :maximum or drawn.length >= twelfth_place(:millimeter)) {
    result is not none
  }

  // With no loss allowed, it converts just the lengths that have exact figures.
  claim if allowed == 0 and (drawn.kind != :maximum or drawn.length > 0) {
    (result is not none) == is_exact(drawn.length, unit, 18)
  }

  // The shop can't make a part that the drawing rejects, and can always make one under a MAX.
  claim if result is some(rounded) {
    every part: Length {
      match drawn.kind {
        :maximum => rounded.length > 0 and (part > rounded.length or part <= drawn.length)
        :minimum => part < rounded.length or part >= drawn.length
        :reference => true
      }
    }
  }

  for places in 0..=max_places {
    length = match drawn.kind {
      :maximum => unit.round_down(drawn.length, places)
      :minimum => unit.round_up(drawn.length, places)
      :reference => unit.round_nearest(drawn.length, places)
    }

    // No other figure with this many places is a better choice.
    prove every other: Length {
      if is_exact(other, unit, places) and is_acceptable(other, drawn, allowed) {
        is_acceptable(length, drawn, allowed)
      }
    } by {
      cases places
    }

    if drawn.kind == :maximum and length == 0 { continue }
    if share_lost(drawn, length) <= allowed { return RoundedFigure { length, unit, places } }
  }

  none
}

// Whether `text` is a figure that reads as this length, and then the word for its kind.
pub spec fn reads_as_single(
  text: [u8],
  kind: Kind,
  length: Int,
  unit: Unit,
  places: Places,
) -> Bool {
  word: [u8] = match kind {
    :maximum => " MAX"
    :minimum => " MIN"
    :reference => " REF"
  }

  text.ends_with(word) and reads_as(text[..text.size - 4], length, unit, places)
}

// Writes it in the unit that it was drawn in, with no trailing zeros, as in 0.03 MAX.
pub fn Single.text(self, unit: Unit) -> Text {
  claim any places: Places { reads_as_single(result, @kind, @length, unit, places) }

  "{unit.shortest(@length)} {@kind.word}"
}

pub fn RoundedFigure.text(self, kind: Kind) -> Text {
  claim reads_as_single(result, kind, @length, @unit, @places)

  "{@unit.figure(@length, @places)} {kind.word}"
}
