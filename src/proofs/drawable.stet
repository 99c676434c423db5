// Why a size that was read is never too fine to convert.
part of drawing

proof fn written_limits_are_drawable(limits: Limits, unit: Unit) {
  require is_writable(limits.low, unit), is_writable(limits.high, unit)
  claim limits.low == limits.high or is_drawable(limits, unit)
}

proof fn implied_limits_are_drawable(
  tolerances: Tolerances,
  figure: Figure,
  deviation: Length,
  unit: Unit,
) {
  require is_writable(figure.length, unit), figure.form is :fraction | :decimal(0..=12)
  require every _, stated in tolerances.stated { is_writable(stated, unit) }
  require tolerances.deviation(figure.form, unit) == deviation
  claim every limits: Limits {
    if deviation > 0
        and limits.low == figure.length - deviation
        and limits.high == figure.length + deviation {
      is_drawable(limits, unit)
    }
  }

  prove is_writable(2 * deviation, unit)
}
