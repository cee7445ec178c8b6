test "each riff of each instrument has a color of its own, which isn't a warning's" {
  var colors: List<Color> = [red, gray, backdrop.color, backdrop.background]
  for instrument in Instrument.all {
    own = [1, 2, 3].map(riff => part_color(Part { instrument, riff }))
    expect own.has(instrument_color(instrument))
    colors += own
  }

  expect colors.all(color => colors.count(other => other == color) == 1)
}
