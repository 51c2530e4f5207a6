test "losses of less than a fish a day add up" {
  var tally = Tally.new(100)
  for _ in 0..100 { tally.lose(whole / 1000) }
  expect (tally.alive, tally.lost) == (90, 10)
}

test "a total loss leaves nothing to harvest" (stocked: Count, earlier: Share) {
  var tally = Tally.new(stocked)
  tally.lose(earlier)
  tally.lose(whole)
  tally.harvest()
  expect (tally.alive, tally.lost, tally.harvested) == (0, stocked, 0)
}

test "harvested fish can't be lost afterward" {
  var tally = Tally.new(1000)
  tally.lose(whole / 10)
  tally.harvest()
  tally.lose(whole / 2)
  expect (tally.alive, tally.lost, tally.harvested) == (0, 100, 900)
}
