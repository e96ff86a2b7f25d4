// Standing instructions, which answer offers for an owner. They're given one offer, and what's in
// their own settlement, and can see nothing else.
import bytes { Bytes }
import ./goods { Invention, Stock }
import ./offers { Lot, Offer, Verdict }
import ./stars { Star }

// One side of an instruction, which the lot on that side of an offer has to match.
pub type LotPattern = any_invention | lot(Lot)

// `keep` is how much of the good that's paid has to be left afterward, with any that the ship
// brings.
pub type Action = accept(get: LotPattern, pay: LotPattern, keep: Size) | decline

// With no star, it applies to offers from anywhere.
pub data Instruction { from: Star?, action: Action }

pub Instruction is Bytes

// The first instruction that applies decides. If none does, the offer goes on waiting.
pub fn decide(
  instructions: [Instruction],
  sender: Star,
  offer: Offer,
  stock: Stock,
  known: [Invention],
) -> Verdict? {
  // An offer is accepted only on terms that the owner set for its sender.
  claim if result == :accepted {
    any rule in instructions {
      covers_sender(rule, sender) and allows_terms_and_payment(rule, offer, stock)
    }
  }

  // Whatever the instructions, it never promises what it lacks, or pays for what it knows already.
  claim if result == :accepted {
    match offer.wants {
      :goods(quantity, good) => stock.amount(good) >= quantity
      :invention(invention) => known.has(invention)
    }
  }

  claim if result == :accepted and offer.gives is :invention(invention) { not known.has(invention) }

  // An offer is declined only if the owner said so, and there's no other answer.
  claim if result is some(verdict) and verdict is not :accepted {
    verdict is :declined
      and any rule in instructions { covers_sender(rule, sender) and rule.action is :decline }
  }

  // The first that applies decides. So a trade that one allows, and that can be made, never waits.
  spec is_possible = (if offer.wants is :invention(price) { known.has(price) })
    and (if offer.gives is :invention(offered) { not known.has(offered) })

  claim every at, rule in instructions {
    if would_decide(rule, sender, offer, stock, is_possible)
        and every earlier in instructions[..at] {
          not would_decide(earlier, sender, offer, stock, is_possible)
        } {
      result == if rule.action is :decline { Verdict.declined } else { Verdict.accepted }
    }
  }

  for rule in instructions {
    if rule.from is some(star) and star != sender { continue }
    :accept(get, pay, keep) = rule.action else return :declined
    is_news = not (offer.gives is :invention(invention) and known.has(invention))
    if is_news
        and meets_terms(offer.gives, offer.wants, get, pay)
        and can_spare(offer, keep, stock, known) {
      return :accepted
    }
  }

  none
}

// Whether a settlement would accept goods for goods, supposing that it could spare the price.
pub fn would_buy(instructions: [Instruction], sender: Star, gives: Lot, wants: Lot) -> Bool {
  claim result == would_buy_spec(instructions, sender, gives, wants)

  for rule in instructions {
    if rule.from is some(star) and star != sender { continue }
    :accept(get, pay, _) = rule.action else return false
    if meets_terms(gives, wants, get, pay) { return true }
  }

  false
}

// Goods for goods is a rate, for any amount. Against an invention, an amount is a limit.
fn meets_terms(gives: Lot, wants: Lot, get: LotPattern, pay: LotPattern) -> Bool {
  (got, get_at_least) = amounts(gives, get) else return false
  (paid, pay_at_most) = amounts(wants, pay) else return false
  got * pay_at_most >= get_at_least * paid
}

// Returns the amounts in a lot and in a pattern, if they're of the same thing. An invention counts
// as 1.
fn amounts(lot: Lot, pattern: LotPattern) -> (Int, Int)? {
  match (lot, pattern) {
    (:invention(_), :any_invention) => (1, 1)
    (:invention(offered), :lot(:invention(named))) if offered == named => (1, 1)
    (:goods(offered, good), :lot(:goods(named, kind))) if good == kind => (Int(offered), Int(named))
    else => none
  }
}

fn can_spare(offer: Offer, keep: Size, stock: Stock, known: [Invention]) -> Bool {
  match offer.wants {
    :invention(invention) => known.has(invention)
    :goods(price, good) => {
      left = stock.amount(good) - price
      brought = if offer.gives is :goods(cargo, kind) and kind == good { cargo } else { 0 }
      left >= 0 and left + brought >= keep
    }
  }
}

// ## What an instruction means, for the claims

spec fn covers_sender(rule: Instruction, sender: Star) -> Bool {
  rule.from is none or rule.from == sender
}

spec fn names(pattern: LotPattern, invention: Invention) -> Bool {
  pattern is :any_invention or (pattern is :lot(:invention(named)) and named == invention)
}

// Whether the instruction accepts this exchange, whoever offers it and whatever is in store.
spec fn allows_terms(rule: Instruction, gives: Lot, wants: Lot) -> Bool {
  :accept(get, pay, _) = rule.action else return false
  match (gives, wants) {
    (:invention(got), :invention(paid)) => names(get, got) and names(pay, paid)
    (:goods(got, good), :invention(paid)) =>
      names(pay, paid) and get is :lot(:goods(least, kind)) and kind == good and got >= least
    (:invention(got), :goods(paid, good)) =>
      names(get, got) and pay is :lot(:goods(most, kind)) and kind == good and paid <= most
    (:goods(got, bought), :goods(paid, sold)) => get is :lot(:goods(least, wanted))
      and wanted == bought
      and pay is :lot(:goods(most, spared))
      and spared == sold
      and got * most >= least * paid
  }
}

// The same, and any goods that it pays are in store, and the trade leaves its `keep`.
spec fn allows_terms_and_payment(rule: Instruction, offer: Offer, stock: Stock) -> Bool {
  :accept(_, _, keep) = rule.action else return false
  allows_terms(rule, offer.gives, offer.wants)
    and if offer.wants is :goods(paid, good) {
      stock.amount(good) >= paid and stock.amount(good) + offer.gain(good) >= keep
    }
}

// Whether the instruction applies, and so gives the verdict if no earlier one does. `is_possible`
// is whether any invention that's paid is known, and any that's offered is new.
spec fn would_decide(
  rule: Instruction,
  sender: Star,
  offer: Offer,
  stock: Stock,
  is_possible: Bool,
) -> Bool {
  covers_sender(rule, sender)
    and (rule.action is :decline or (is_possible and allows_terms_and_payment(rule, offer, stock)))
}

// ## What a whole list means

// Whether one of the instructions allows these terms, given stores as large as any `keep` needs.
pub spec fn any_allows_terms(instructions: [Instruction], sender: Star, offer: Offer) -> Bool {
  any rule in instructions {
    covers_sender(rule, sender) and allows_terms(rule, offer.gives, offer.wants)
  }
}

// What `would_buy` has to return: whether one of the instructions allows these terms, and no
// earlier one turns the sender away.
pub spec fn would_buy_spec(
  instructions: [Instruction],
  sender: Star,
  gives: Lot,
  wants: Lot,
) -> Bool {
  any at, rule in instructions {
    covers_sender(rule, sender)
      and allows_terms(rule, gives, wants)
      and every earlier in instructions[..at] {
        not (covers_sender(earlier, sender) and earlier.action is :decline)
      }
  }
}
