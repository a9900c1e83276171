// How many gaps each of a product's combinations would fill if it were built next.

// A gain never rises, so the search for the greatest goes on from where the last one was found, and
// only starts again when none is that great. That's rare, since it takes builds of 2,000 different
// gains, and so two million gaps, to make it happen 2,000 times.
pub type Gains { pub readonly amounts: List<Int>, ceiling: Int, cursor: Size }
  claim every amount in @amounts { amount <= @ceiling }
  claim every at, amount in @amounts { at >= @cursor or amount < @ceiling }

pub fn Gains.new(take amounts: List<Int>) -> Gains {
  claim result.amounts == old amounts

  Gains { amounts, ceiling: Int.max_value(), cursor: 0 }
}

pub fn Gains.lower(edit self, at: Size, gaps: Size) { @amounts[at] -= gaps }

// The position of the first of the greatest gains, or none if there's nothing to gain.
pub fn Gains.best(edit self) -> Size? {
  claim @amounts == old @amounts
  claim (result is none) == @amounts.all(amount => amount <= 0)
  claim if result is some(best) {
    best < @amounts.size and every at, amount in @amounts {
      if at < best { amount < @amounts[best] } else { amount <= @amounts[best] }
    }
  }

  if @amounts[@cursor..].find(@ceiling) is some(ahead) {
    @cursor += ahead
  } else {
    @cursor = try @amounts.find_max_by(amount => amount)
    @ceiling = @amounts[@cursor]
  }

  if @ceiling > 0 { @cursor } else { none }
}
