import ./voyages { Ship }

fn accepting(get: LotPattern, pay: LotPattern, keep: Size = 0) -> Instruction {
  Instruction { from: none, action: :accept(get, pay, keep) }
}

// Decides on a ship from Vega, at a settlement that has 50 grain and knows genetics.
fn verdict(rules: [Instruction], gives: Lot, wants: Lot) -> Verdict? {
  decide(rules, :vega, Offer { gives, wants, ship: Ship { pace: 6 } }, Stock { grain: 50 }, [
    :genetics,
  ])
}

test "goods for goods is a rate, and the reserve is kept" {
  rules = [accepting(:lot(:goods(2, :ore)), :lot(:goods(3, :grain)), keep: 20)]
  expect verdict(rules, :goods(20, :ore), :goods(30, :grain)) == :accepted
  expect verdict(rules, :goods(1, :ore), :goods(1, :grain)) == :accepted
  expect verdict(rules, :goods(19, :ore), :goods(30, :grain)) is none
  expect verdict(rules, :goods(99, :ore), :goods(31, :grain)) is none
  expect verdict(rules, :goods(20, :ice), :goods(30, :grain)) is none
}

test "against an invention, an amount is a limit" {
  buying = [accepting(:any_invention, :lot(:goods(40, :grain)))]
  expect verdict(buying, :invention(:fusion), :goods(40, :grain)) == :accepted
  expect verdict(buying, :invention(:fusion), :goods(41, :grain)) is none
  expect verdict(buying, :invention(:genetics), :goods(1, :grain)) is none

  selling = [accepting(:lot(:goods(10, :ice)), :lot(:invention(:genetics)))]
  expect verdict(selling, :goods(10, :ice), :invention(:genetics)) == :accepted
  expect verdict(selling, :goods(9, :ice), :invention(:genetics)) is none
}

test "the first instruction that applies decides" {
  swap = accepting(:any_invention, :any_invention)
  (from, expected) = each((Star.vega, Verdict.declined), (Star.sol, Verdict.accepted))
  ban = Instruction { from, action: :decline }
  expect verdict([ban, swap], :invention(:fusion), :invention(:genetics)) == expected
  expect verdict([swap, ban], :invention(:fusion), :invention(:genetics)) == :accepted
  expect verdict([], :invention(:fusion), :invention(:genetics)) is none
}
