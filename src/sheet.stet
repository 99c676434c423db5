// A drawing with each of its sizes converted to the other system.
import ./conversion { Figures, Limits, Loss, is_shortest, is_widest }
import ./drawing { Dimension, Drawing, Pair }
import ./fit { Clearance }
import ./length { Unit, is_exact }
import ./lines { Mistake }

const usual_loss: Loss = 1000  // 10%

pub type Converted {
  pub readonly drawn: Dimension,
  pub readonly allowed: Loss,
  pub readonly figures: Figures,
}
  // A report can only be given converted limits that lie inside the drawn ones.
  claim @drawn.limits.low <= @figures.limits.low and @figures.limits.high <= @drawn.limits.high

  // And they keep as much of the tolerance as the report says that they must.
  claim (@figures.limits.high - @figures.limits.low) * 10_000
    >= (@drawn.limits.high - @drawn.limits.low) * (10_000 - @allowed)

  // They have no more places than that takes, and give up no more than those places force them to.
  claim is_shortest(@figures, @drawn.limits, @allowed)
  claim is_widest(@figures, @drawn.limits)

pub type Fit {
  pub readonly pair: Pair,
  pub readonly drawn: Clearance,
  pub readonly converted: Clearance,
}
  // Converting never makes a fit tighter or looser than the drawing allowed.
  claim @drawn.least <= @converted.least <= @converted.most <= @drawn.most

  // Nor does it leave just one clearance, which could make a press fit one whose parts only touch.
  claim if @drawn.least < @drawn.most { @converted.least < @converted.most }

pub data Sheet { drawn_in: Unit, sizes: Map<Text, Converted>, fits: List<Fit> }

spec fn allowance(dimension: Dimension, source: Drawing, requested: Loss?) -> Int {
  dimension.max_loss else requested else source.max_loss else 1000
}

spec fn is_refused(dimension: Dimension, source: Drawing, requested: Loss?) -> Bool {
  source.unit == :millimeter
    and allowance(dimension, source, requested) == 0
    and not has_exact_inches(dimension.limits)
}

spec fn has_exact_inches(limits: Limits) -> Bool {
  is_exact(limits.low, :inch, 18) and is_exact(limits.high, :inch, 18)
}

spec fn keeps_its_fit(hole: Converted, shaft: Converted) -> Bool {
  drawn = fit.kind_of_parts(hole.drawn.limits, shaft.drawn.limits)
  drawn == :transition or fit.kind_of_parts(hole.figures.limits, shaft.figures.limits) == drawn
}

// `requested` replaces the drawing's allowance, but not one that a size has for itself.
pub fn convert(source: Drawing, requested: Loss?) -> Sheet {
  // It refuses only a size that may lose nothing and has no exact inches, and gives its line.
  claim never panics
  claim fails == any _, dimension in source.dimensions { is_refused(dimension, source, requested) }
  claim if fails Mistake { line, .. } {
    any _, dimension in source.dimensions {
      dimension.line == line and is_refused(dimension, source, requested)
    }
  }

  // Every size is converted to the other unit, under its own allowance if it has one.
  claim if succeeds {
    every name, dimension in source.dimensions {
      result.sizes.get(name) is some(size)
        and size.drawn == dimension
        and size.figures.unit != source.unit
        and size.allowed == allowance(dimension, source, requested)
    }
  }

  claim if succeeds {
    result.drawn_in == source.unit and result.sizes.keys() == source.dimensions.keys()
  }

  // Every fit is kept, in order, and is worked out from the hole and the shaft that it names.
  claim if succeeds {
    result.fits.size == source.pairs.size and every at, pair in source.pairs {
      result.fits[at].pair == pair
        and result.sizes.get(pair.hole) is some(hole)
        and result.sizes.get(pair.shaft) is some(shaft)
        and result.fits[at].drawn == fit.clearance(hole.drawn.limits, shaft.drawn.limits)
        and result.fits[at].converted == fit.clearance(hole.figures.limits, shaft.figures.limits)
    }
  }

  // Whichever parts the shop makes, a clearance fit never grips and a press fit is never loose.
  claim if succeeds {
    every pair in source.pairs {
      result.sizes.get(pair.hole) is some(hole)
        and result.sizes.get(pair.shaft) is some(shaft)
        and keeps_its_fit(hole, shaft)
    }
  }

  general = requested else source.max_loss else usual_loss
  var sizes = Map<Text, Converted>()
  for name, dimension in source.dimensions {
    sizes[name] = convert_size(dimension, source.unit.other(), dimension.max_loss else general)
  }

  fits = source.pairs.map(pair => {
    hole = sizes.get(pair.hole) else panic("a pair names the drawing's sizes")
    shaft = sizes.get(pair.shaft) else panic("a pair names the drawing's sizes")
    mate(hole, shaft)
  })

  Sheet { drawn_in: source.unit, sizes, fits }
}

fn convert_size(drawn: Dimension, unit: Unit, allowed: Loss) -> Converted {
  proved require drawing.is_drawable(drawn.limits, unit.other())
  claim fails == (unit == :inch and allowed == 0 and not has_exact_inches(drawn.limits))

  // Any loss above zero is enough for the finest tolerance that a drawing can state.
  figures = conversion.convert(drawn.limits, unit, allowed) else fail Mistake {
    line: drawn.line,
    message: "`{drawn.name}` has no exact figures in {unit.plural}, so its max-loss can't be 0%",
  }

  Converted { drawn, allowed, figures }
}

fn mate(hole: Converted, shaft: Converted) -> Fit {
  claim result.drawn == fit.clearance(hole.drawn.limits, shaft.drawn.limits)
  claim result.converted == fit.clearance(hole.figures.limits, shaft.figures.limits)

  // Parts that always went together freely still do, and parts that always gripped still grip.
  claim if hole.drawn.limits.low > shaft.drawn.limits.high { result.converted.least > 0 }
  claim if hole.drawn.limits.high < shaft.drawn.limits.low { result.converted.most < 0 }

  Fit {
    pair: Pair { shaft: shaft.drawn.name, hole: hole.drawn.name },
    drawn: fit.clearance(hole.drawn.limits, shaft.drawn.limits),
    converted: fit.clearance(hole.figures.limits, shaft.figures.limits),
  }
}
