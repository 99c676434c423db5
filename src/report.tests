import ./helpers { sample_drawing, sample_stock }

test "a drawing with any one byte changed is reported or refused, without a panic" {
  var damaged = copy sample_drawing
  damaged[each(0..sample_drawing.size)] = each('0', '9', '.', '/', '-', ':', ',', ' ', '\n')
  source = damaged.utf8_lossy()
  converted_sheet = sheet.convert(drawing.parse(source), none) catch mistake {
    expect 1 <= mistake.line <= source.lines().size
    return
  }

  expect text(converted_sheet, stock.parse(sample_stock.utf8_lossy())).starts_with("Sizes")
}
