test "arranged things stay in bounds, and never overlap" (seed: Int) {
  widths: List<F32> = [30, 10, 45]
  var dice = Dice(seed, 0)
  middles = dice.arrange(widths, 5, 100)
  for k, middle in middles {
    expect 5 + widths[k] / 2 <= middle <= 100 - widths[k] / 2
    for other in 0..k {
      expect (middle - middles[other]).abs() >= (widths[k] + widths[other]) / 2
    }
  }
}
