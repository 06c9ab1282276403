const plan = Plan { spoonfuls: [9000, 5000, 2, 0, 3000, 1000] }

test "the first spoonfuls go one at a time, and each lands a second later" {
  start = first_scoop(0)
  expect [549, 550, 1100, 1650].map(wait => plan.thrown(start + wait)) == [0, 1, 2, 3]
  expect [1549, 1550, 2100].map(wait => plan.landed(start + wait)) == [0, 1, 2]
}

test "each hope is all thrown by the time that he meets the next clue" {
  expect [1, 2, 3, 4, 5].map(hope => plan.thrown(meeting(hope)))
    == [9000, 14000, 14002, 14002, 17002]
  expect plan.thrown(last_spoonful) == 18002
}

test "the acts come in the story's order" {
  var acts = List<Act>()
  for time in 0..=ending by 100 {
    act = beat_at(time).act
    if acts.last() != act { acts.push(act) }
  }

  expect acts.size == 17
  expect acts[..4] == [:arriving, :noticing(0), :digging(0), :noticing(1)]
  expect acts[12..] == [:digging(5), :pushing, :staring, :sighing, :leaving]
}

test "the ink arrives evenly over each turn" {
  steps = [0, 500, 5000, 9999]
  expect steps.map(step => ink_time(0, step, 10_000)) == [72_001, 72_101, 73_001, 74_000]
  expect steps.map(step => ink_time(5, step, 10_000)) == [82_001, 82_101, 83_001, 84_000]
  expect steps.map(step => ink_time(sign_turn, step, 10_000)) == [84_001, 84_051, 84_501, 85_000]
}

test "he stares until 88000, sighs for four seconds, and leaves in six" {
  expect beat_at(87_999).act == :staring
  expect beat_at(88_000) == Beat { act: :sighing, from: 88_000, to: 92_000 }
  expect beat_at(92_000) == Beat { act: :leaving, from: 92_000, to: 98_000 }
}
