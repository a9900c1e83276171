// These are small, so that there are many ties.
type Amount = Int where 0 <= it <= 5

test "the best is the first of the greatest, however the gains fall" (
  amounts: List<Amount>,
  drops: List<(u8, Amount)>,
) {
  var gains = Gains(amounts.map(amount => Int(amount)))
  for (place, drop) in drops {
    greatest = gains.amounts.filter(amount => amount > 0).max() else break
    expect gains.best() == gains.amounts.find(greatest)

    at = place % amounts.size
    gains.lower(at, min(drop, gains.amounts[at]))
  }

  for at in 0..amounts.size { gains.lower(at, gains.amounts[at]) }
  expect gains.best() is none
}
