test "an edge can't miss a digit or repeat one" {
  expect Edge.of([9, 8, 7, 6, 5, 4, 3, 2, 1, 0]) is not none
  expect Edge.of([0, 1, 2, 3, 4, 5, 6, 7, 8, 8]) is none
  expect Edge.of([0, 1, 2, 3, 4, 5, 6, 7, 8]) is none
}

// Each count should be near 200, and five standard deviations is 70.
test "no square is more likely than another to get a pair of digits" {
  (home_digit, away_digit) = each((0, 0), (7, 0), (9, 3))
  var counts = List.filled(100, 0)
  for seed in 0..20_000 {
    drawn = shuffled(u64(seed))
    (column, row) = (drawn.home.find(home_digit) else never, drawn.away.find(away_digit) else never)
    counts[row * 10 + column] += 1
  }

  expect counts.all(count => 130 <= count <= 270)
}

test "the home team's last digit picks the column, and the away team's the row" {
  drawn = Draw { home: [3, 1, 4, 0, 5, 9, 2, 6, 8, 7], away: [2, 7, 1, 8, 0, 3, 4, 5, 9, 6] }
  expect drawn.square_for(Score { home: 0, away: 0 }) == 44
  expect drawn.square_for(Score { home: 17, away: 3 }) == 60
  expect drawn.square_for(Score { home: 3, away: 117 }) == 11
}

// If only a few bits counted, there would be few enough draws to list them all beforehand.
test "every bit of the seed changes both edges" {
  seed: u64 = 0x5eed_0123_4567_89ab
  for bit in 0..64 {
    other = shuffled(seed ^ (u64(1) << bit))
    expect other.home != shuffled(seed).home and other.away != shuffled(seed).away
  }
}
