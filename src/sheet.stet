// A drawing with each of its sizes converted to the other system.
import ./conversion { Figures, Loss }
import ./drawing { Dimension, Drawing }
import ./length { Unit }
import ./lines { Mistake }

const usual_loss: Loss = 1000  // 10%

pub type Converted {
  pub readonly drawn: Dimension,
  pub readonly allowed: Loss,
  pub readonly figures: Figures,
}
  // A report can only be given converted limits that lie inside the drawn ones.
  claim @drawn.limits.low <= @figures.limits.low and @figures.limits.high <= @drawn.limits.high

pub data Sheet { drawn_in: Unit, sizes: List<Converted> }

// `requested` replaces the drawing's allowance, but not one that a size has for itself.
pub fn convert(source: Drawing, requested: Loss?) -> Sheet {
  general = requested else source.max_loss else usual_loss
  var sizes = List<Converted>()
  for _, dimension in source.dimensions {
    sizes.push(convert_size(dimension, source.unit.other(), dimension.max_loss else general))
  }

  Sheet { drawn_in: source.unit, sizes }
}

fn convert_size(drawn: Dimension, unit: Unit, allowed: Loss) -> Converted {
  // Any loss above zero is enough for the finest tolerance that a drawing can state.
  figures = conversion.convert(drawn.limits, unit, allowed) else fail Mistake {
    line: drawn.line,
    message: "`{drawn.name}` has no exact figures in {unit.plural}, so its max-loss can't be 0%",
  }

  Converted { drawn, allowed, figures }
}
