// Why a settlement won't carry out a command. Each reason is a fact about that settlement alone.
import ./goods { Good, Invention }
import ./offers { Lot }

pub type Refusal =
  | short_of(good: Good, needed: Size)
  | already_known(Invention)
  | foreign_invention(Invention)
  | cannot_pay(Lot)
  | no_such_offer
  | no_such_instruction
  | too_many_instructions
  | no_such_route
  | too_many_routes
  | no_ship
  | own_star
  | transmitter_spent
  | broadcast_too_soon(years: Size)

pub Refusal is Shown {
  fn text(self) -> Text {
    match self {
      :short_of(good, needed) => "that takes {needed} {good.name}, which you don't have"
      :already_known(invention) => "you already know {invention.name}"
      :foreign_invention(invention) =>
        "{invention.name} is only invented at {invention.good.name} stars, so trade for it"
      :cannot_pay(lot) => "you don't have {lot}"
      :no_such_offer => "no offer with that number is waiting; try `offers`"
      :no_such_instruction => "no instruction has that number; try `standing`"
      :too_many_instructions => "you have too many instructions; cancel one first"
      :no_such_route => "no route has that number; try `routes`"
      :too_many_routes => "you have too many routes; cancel one first"
      :no_ship => "all of your ships are away"
      :own_star => "that's your own star"
      :transmitter_spent => "the transmitter has to cool until next year"
      :broadcast_too_soon(years) => "you can broadcast again in {years.with_noun("year", "years")}"
    }
  }
}
