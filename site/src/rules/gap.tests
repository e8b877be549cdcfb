import ../helpers/samples { door_at, spot_at }

const bold = Build { girth: 50, pace: 180, nerve: 100 }
const timid = Build { girth: 50, pace: 180, nerve: 0 }
const slow = Build { girth: 50, pace: 90, nerve: 100 }

test "a mouth with no wing in it is 84 degrees of a two-meter circle" {
  expect width_seen(door_at(45), spot_at(230, 270)) == 293
}

test "a wing splits the mouth, and each person sees only their own part" {
  expect width_seen(door_at(60), spot_at(230, 50)) == 41
  expect width_seen(door_at(60), spot_at(230, 70)) == 251
}

test "there's no opening through the curved glass" {
  expect width_seen(door_at(45), spot_at(230, 47)) == 0
}

test "at a still door, only girth and nerve count" {
  expect [bold, timid, slow].map(build => width_needed(build, 0)) == [50, 120, 50]
}

test "at 12 rpm either way, the tips do 251 cm a second, and the slow need more room" {
  turn = door_at(0, rpm: each(12, -12)).turn
  expect [bold, timid, slow].map(build => width_needed(build, turn)) == [133, 203, 217]
}

test "a gap of 181 cm tempts only the bold and quick" {
  door = door_at(80, rpm: 12)
  verdicts = [bold, timid, slow].map(build => looks_wide_enough(door, spot_at(230, 100), build))
  expect verdicts == [true, false, false]
}
