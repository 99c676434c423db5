// A drawing with each of its sizes converted to the other system.
import ./conversion { Limits, Loss, RoundedLimits, is_shortest, is_widest }
import ./drawing { Dimension, Drawing, Extent, Pair }
import ./fit { Clearance }
import ./length { Places, Unit, is_exact }
import ./lines { Mistake }
import ./single { RoundedFigure, Single }

const usual_loss: Loss = 1000  // 10%

// What was drawn, and what it became.
pub type Change = narrowed(Limits, RoundedLimits) | rounded(Single, RoundedFigure)

pub type ConvertedSize {
  pub readonly drawn: Dimension,
  pub readonly allowed: Loss,
  pub readonly change: Change,
}
  claim match @change {
    :narrowed(limits, _) => @drawn.extent is :limits(drawn, _) and drawn == limits
    :rounded(size, _) => @drawn.extent == :single(size)
  }

  // A report can only be given converted limits that lie inside the drawn ones.
  claim if @change is :narrowed(limits, rounded) {
    limits.low <= rounded.limits.low and rounded.limits.high <= limits.high
  }

  // And they keep as much of the tolerance as the report says that they must.
  claim if @change is :narrowed(limits, rounded) {
    (rounded.limits.high - rounded.limits.low) * 10_000
      >= (limits.high - limits.low) * (10_000 - @allowed)
  }

  // They have no more places than that takes, and give up no more than those places force them to.
  claim if @change is :narrowed(limits, rounded) { is_shortest(rounded, limits, @allowed) }
  claim if @change is :narrowed(limits, rounded) { is_widest(rounded, limits) }

  // The same goes for a MAX or a MIN, and a reference is the nearest figure.
  claim if @change is :rounded(size, rounded) {
    single.is_acceptable(rounded.length, size, @allowed)
      and single.is_shortest(rounded, size, @allowed)
      and single.is_rounded_rightly(rounded, size)
  }

spec fn ConvertedSize.unit(self) -> Unit {
  match @change {
    :narrowed(_, rounded) => rounded.unit
    :rounded(_, rounded) => rounded.unit
  }
}

pub fn ConvertedSize.places(self) -> Places {
  match @change {
    :narrowed(_, rounded) => rounded.places
    :rounded(_, rounded) => rounded.places
  }
}

pub type Fit {
  pub readonly pair: Pair,
  pub readonly drawn: Clearance,
  pub readonly converted: Clearance,
}
  // Converting never makes a fit tighter or looser than the drawing allowed.
  claim @drawn.least <= @converted.least <= @converted.most <= @drawn.most

  // Nor does it leave just one clearance, which could make a press fit one whose parts only touch.
  claim if @drawn.least < @drawn.most { @converted.least < @converted.most }

pub data Sheet { drawn_in: Unit, sizes: Map<Text, ConvertedSize>, fits: List<Fit> }

spec fn allowance(dimension: Dimension, source: Drawing, requested: Loss?) -> Int {
  dimension.max_loss else requested else source.max_loss else 1000
}

spec fn is_refused(dimension: Dimension, source: Drawing, requested: Loss?) -> Bool {
  source.unit == :millimeter
    and allowance(dimension, source, requested) == 0
    and not has_exact_inches(dimension.extent)
}

spec fn has_exact_inches(extent: Extent) -> Bool {
  match extent {
    :limits(limits, _) => is_exact(limits.low, :inch, 18) and is_exact(limits.high, :inch, 18)
    :single(size) => is_exact(size.length, :inch, 18)
  }
}

spec fn is_worked_out(mating: Fit, hole: ConvertedSize, shaft: ConvertedSize) -> Bool {
  hole.change is :narrowed(drawn_hole, new_hole)
    and shaft.change is :narrowed(drawn_shaft, new_shaft)
    and mating.drawn == fit.clearance(drawn_hole, drawn_shaft)
    and mating.converted == fit.clearance(new_hole.limits, new_shaft.limits)
}

spec fn keeps_its_fit(hole: ConvertedSize, shaft: ConvertedSize) -> Bool {
  :narrowed(drawn_hole, new_hole) = hole.change else return false
  :narrowed(drawn_shaft, new_shaft) = shaft.change else return false
  drawn = fit.kind_of_parts(drawn_hole, drawn_shaft)
  drawn == :transition or fit.kind_of_parts(new_hole.limits, new_shaft.limits) == drawn
}

// `requested` replaces the drawing's allowance, but not one that a size has for itself.
pub fn convert(source: Drawing, requested: Loss?) -> Sheet {
  // It refuses only a size that may lose nothing and has no exact inches, and gives its line.
  claim never panics
  claim fails == any _, dimension in source.dimensions { is_refused(dimension, source, requested) }
  claim if fails Mistake { line, .. } {
    any _, dimension in source.dimensions {
      dimension.line == line and is_refused(dimension, source, requested)
    }
  }

  // Every size is converted to the other unit, under its own allowance if it has one.
  claim if succeeds {
    every name, dimension in source.dimensions {
      result.sizes.get(name) is some(size)
        and size.drawn == dimension
        and size.unit() != source.unit
        and size.allowed == allowance(dimension, source, requested)
    }
  }

  claim if succeeds {
    result.drawn_in == source.unit and result.sizes.keys() == source.dimensions.keys()
  }

  // Every fit is kept, in order, and is worked out from the hole and the shaft that it names.
  claim if succeeds {
    result.fits.size == source.pairs.size and every at, pair in source.pairs {
      result.fits[at].pair == pair
        and result.sizes.get(pair.hole) is some(hole)
        and result.sizes.get(pair.shaft) is some(shaft)
        and is_worked_out(result.fits[at], hole, shaft)
    }
  }

  // Whichever parts the shop makes, a clearance fit never grips and a press fit is never loose.
  claim if succeeds {
    every pair in source.pairs {
      result.sizes.get(pair.hole) is some(hole)
        and result.sizes.get(pair.shaft) is some(shaft)
        and keeps_its_fit(hole, shaft)
    }
  }

  general = requested else source.max_loss else usual_loss
  var sizes = Map<Text, ConvertedSize>()
  for name, dimension in source.dimensions {
    sizes[name] = convert_size(dimension, source.unit.other(), dimension.max_loss else general)
  }

  fits = source.pairs.map(pair => {
    hole = sizes.get(pair.hole) else panic("a pair names the drawing's sizes")
    shaft = sizes.get(pair.shaft) else panic("a pair names the drawing's sizes")
    mate(hole, shaft)
  })

  Sheet { drawn_in: source.unit, sizes, fits }
}

fn convert_size(drawn: Dimension, unit: Unit, allowed: Loss) -> ConvertedSize {
  proved require drawing.is_coarse_enough(drawn.extent, unit.other())
  claim fails == (unit == :inch and allowed == 0 and not has_exact_inches(drawn.extent))

  // Any loss above zero is enough for the finest size that a drawing can state.
  change = convert_extent(drawn.extent, unit, allowed) else fail Mistake {
    line: drawn.line,
    message: "`{drawn.name}` has no exact figures in {unit.plural}, so its max-loss can't be 0%",
  }

  ConvertedSize { drawn, allowed, change }
}

fn convert_extent(extent: Extent, unit: Unit, allowed: Loss) -> Change? {
  match extent {
    :limits(limits, _) => :narrowed(limits, try conversion.convert(limits, unit, allowed))
    :single(size) => :rounded(size, try single.convert(size, unit, allowed))
  }
}

fn mate(hole: ConvertedSize, shaft: ConvertedSize) -> Fit {
  proved require hole.drawn.can_mate() and shaft.drawn.can_mate()
  claim is_worked_out(result, hole, shaft)

  :narrowed(drawn_hole, new_hole) = hole.change else panic("a fit's sizes have two limits")
  :narrowed(drawn_shaft, new_shaft) = shaft.change else panic("a fit's sizes have two limits")
  Fit {
    pair: Pair { shaft: shaft.drawn.name, hole: hole.drawn.name },
    drawn: fit.clearance(drawn_hole, drawn_shaft),
    converted: fit.clearance(new_hole.limits, new_shaft.limits),
  }
}
