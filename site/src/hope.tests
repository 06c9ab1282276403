import ./seeds { sample_seeds }

test "every seed gives every hope its own dice, for its shapes and for its paint" {
  var rolls = List<Int>()
  for seed in sample_seeds() {
    for clue in Clue.all {
      var hope = Hope.from(clue, seed, (edit _) => {})
      rolls.extend([hope.dice.count(0, 1 << 50), hope.paint.dice.count(0, 1 << 50)])
    }
  }

  expect Set.of(rolls).size == 24 * Clue.all.size * 2
}
