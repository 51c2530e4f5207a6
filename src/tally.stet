// Counts a pen's fish. Only this module can change a count, so no fish can go missing elsewhere.

pub type Count = Int where 0 <= it <= 1_000_000_000

// A share of a pen's fish, in billionths.
pub type Share = Int where 0 <= it <= whole
pub const whole = 1_000_000_000

pub type Tally {
  pub readonly stocked: Count,
  pub readonly alive: Count,
  pub readonly lost: Count = 0,
  pub readonly harvested: Count = 0,
  // The part of a fish that earlier losses left over, so that small daily losses add up.
  // It starts at a half, which rounds the total to the nearest fish.
  carried: Int where 0 <= it < whole = whole / 2,
}
  claim @stocked == @alive + @lost + @harvested

pub fn Tally.new(stocked: Count) -> Tally {
  claim result.stocked == stocked and result.alive == stocked

  Tally { stocked, alive: stocked }
}

pub fn Tally.lose(edit self, share: Share) {
  claim @stocked == old @stocked and @harvested == old @harvested

  // The loss is within one fish of the exact share.
  claim ((@lost - old @lost) * whole - old @alive * share).abs() < whole

  due = @alive * share + @carried
  dead = due / whole
  @carried = due % whole
  @alive -= dead
  @lost += dead
}

pub fn Tally.harvest(edit self) {
  claim @stocked == old @stocked and @lost == old @lost and @alive == 0

  @harvest_up_to(@alive)
}

pub fn Tally.harvest_up_to(edit self, fish: Int) {
  require fish >= 0
  claim @stocked == old @stocked and @lost == old @lost
  claim @harvested == old @harvested + min(fish, old @alive)

  taken = min(fish, @alive)
  @harvested += taken
  @alive -= taken
}
