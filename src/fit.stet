// The room between a hole and the shaft that goes in it.
import ./conversion { Limits }
import ./length { Length }

// The hole's size less the shaft's, at the tightest and the loosest. Below zero, they interfere.
pub data Clearance { least: i128, most: i128 }

pub type Kind = clearance | transition | interference

pub fn clearance(hole: Limits, shaft: Limits) -> Clearance {
  // It covers every pair of good parts, and some pair reaches each end.
  claim every bore: Length, pin: Length {
    if hole.low <= bore <= hole.high and shaft.low <= pin <= shaft.high {
      result.least <= bore - pin <= result.most
    }
  }

  claim result.least == hole.low - shaft.high and result.most == hole.high - shaft.low

  Clearance { least: hole.low - shaft.high, most: hole.high - shaft.low }
}

// As in ISO 286, parts that just touch at one extreme don't make a fit transitional.
pub fn Clearance.kind(self) -> Kind {
  if @least >= 0 { :clearance } else if @most <= 0 { :interference } else { :transition }
}

// The kind of fit, going by what can happen when any good hole meets any good shaft.
pub spec fn kind_of_parts(hole: Limits, shaft: Limits) -> Kind {
  can_grip = any bore: Length, pin: Length {
    hole.low <= bore <= hole.high and shaft.low <= pin <= shaft.high and pin > bore
  }

  can_slide = any bore: Length, pin: Length {
    hole.low <= bore <= hole.high and shaft.low <= pin <= shaft.high and pin < bore
  }

  if not can_grip { :clearance } else if can_slide { :transition } else { :interference }
}

pub proof fn kind_describes_the_parts(hole: Limits, shaft: Limits) {
  claim clearance(hole, shaft).kind() == kind_of_parts(hole, shaft)
}
