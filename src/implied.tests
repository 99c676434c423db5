test "the names of forms" {
  expect parse_form(each("X", "x.", "XX")) == :decimal(0)
  expect parse_form(each(".XX", "X.XX", ".xx")) == :decimal(2)
  expect parse_form(each("fraction", "fractions")) == :fraction
  expect parse_form(each("", ".", ".00", ".X.X", "angle")) is none
}

test "a form's name reads back" (form: Form) { expect parse_form(form_name(form)) == form }
