// Why a size that was read is never too fine to convert.
part of drawing

// What reading a callout leaves true of its figures.
spec fn has_written_figures(stated: Stated, unit: Unit) -> Bool {
  match stated {
    :single(size) => is_coarse_enough(:single(size), unit)
    :ranged(:toleranced(limits, _)) => {
      is_exact_in_12_places(limits.low, unit) and is_exact_in_12_places(limits.high, unit)
    }
    :ranged(:alone(figure)) => {
      is_exact_in_12_places(figure.length, unit) and figure.form is :fraction | :decimal(0..=12)
    }
  }
}

proof fn implied_limits_leave_room(
  tolerances: Tolerances,
  figure: Figure,
  deviation: Length,
  unit: Unit,
) {
  require is_exact_in_12_places(figure.length, unit), figure.form is :fraction | :decimal(0..=12)
  require every _, stated in tolerances.stated { is_exact_in_12_places(stated, unit) }
  require tolerances.deviation(figure.form, unit) == deviation
  claim every limits: Limits {
    if deviation > 0
        and limits.low == figure.length - deviation
        and limits.high == figure.length + deviation {
      leaves_room_to_round(limits, unit)
    }
  }

  prove is_exact_in_12_places(2 * deviation, unit)
}
