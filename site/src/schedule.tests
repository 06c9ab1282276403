const plan = Plan { spoonfuls: [9000, 5000, 2, 0, 3000, 1000] }

test "the first spoonfuls go one at a time, and each lands a second later" {
  start = first_scoop(0)
  expect [549, 550, 1100, 1650].map(wait => plan.thrown(start + wait)) == [0, 1, 2, 3]
  expect [1549, 1550, 2100].map(wait => plan.landed(start + wait)) == [0, 1, 2]
}

test "each hope is all thrown by the time that he meets the next clue" {
  expect [1, 2, 3, 4, 5].map(hope => plan.thrown(meeting(hope)))
    == [9000, 14000, 14002, 14002, 17002]
  expect plan.thrown(last_spoonful) == 18002
}

test "the acts come in the story's order" {
  var acts = List<Act>()
  for time in 0..=ending by 100 {
    act = beat_at(time).act
    if acts.last() != act { acts.push(act) }
  }

  expect acts.size == 17
  expect acts[..4] == [:arriving, :noticing(0), :digging(0), :noticing(1)]
  expect acts[12..] == [:digging(5), :pushing, :staring, :sighing, :leaving]
}

test "the ink arrives evenly after the breakthrough" {
  expect [0, 100, 4000, 9000].map(wait => inked(60, breakthrough + wait)) == [0, 750, 30000, 60000]
}
