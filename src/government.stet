// The old colonies, which no player owns. Each has a government that's overthrown every century or
// so. Like a player, it knows only its own settlement and the letters that have reached it.
import random
import server/store
import ./goods { Good, Invention }
import ./instructions { Instruction, LotPattern }
import ./letters { Dispatch, Letter }
import ./offers { Quantity }
import ./settlement { Command, Settlement }
import ./stars { Star, Year }

// They're spread out, so that every star has one nearby.
pub const old_colonies: List<Star> = [
  :sol,
  :alcor,
  :alkaid,
  :antares,
  :arcturus,
  :atria,
  :canopus,
  :caph,
  :menkar,
  :mira,
  :regulus,
  :thuban,
]

const shortest_reign = 60
const longest_reign = 140
const reserve_before_inventing = 100
const envoys_per_upheaval = 3

table Regime | title: Str  | motto: Str {
  republic   | "Republic"  | "The assembly has voted, narrowly, to be delighted."
  guild      | "Guild"     | "Everything has a price. This greeting is a free sample."
  academy    | "Academy"   | "Your signal has been catalogued. What else do you know?"
  empire     | "Empire"    | "The throne acknowledges your tiny light."
  hermitage  | "Hermitage" | "We came a long way for some quiet."
  ruins      | "Ruins"     | "Is someone there? We found this machine in a cellar."
}

pub type Government {
  dice: random.Rng,  // Its own, so that nothing at another star can affect it.
  regime: Regime = :republic,
  craving: Good = :ore,
  falls: Year = 0,
  callers: List<Star> = [],  // Those that it has answered, with the latest last.
  unanswered: List<Star> = [],
}

pub Government is store.Row

pub fn Government.new(seed: u64) -> Government { Government { dice: random.new(seed) } }

// Takes a year's turn, and returns what to send.
pub fn Government.rule(
  edit self,
  edit home: Settlement,
  year: Year,
  arrivals: [Letter],
) -> List<Dispatch> {
  for letter in arrivals {
    if letter.content is :greeting(_, _) { @unanswered.push_unique(letter.from) }
  }

  plans = if year >= @falls {
    @overthrow(edit home, year)
  } else {
    @answer_a_caller(home) + @develop(home)
  }

  // It's refused as a player would be, and then does without.
  var outgoing = List<Dispatch>()
  for plan in plans {
    outgoing.append(home.obey(plan, year) catch _ { continue })
  }

  outgoing
}

fn Government.overthrow(edit self, edit home: Settlement, year: Year) -> List<Command> {
  @regime =
    @dice.choice(Regime.all.filter(next => next != @regime)) else panic("there are other regimes")
  @craving = @dice.choice(imports(home.star)) else panic("there are other goods")
  @falls = year + @dice.between(shortest_reign, longest_reign)
  if @regime is :ruins { home.collapse() } else { home.flourish() }

  var plans: List<Command> = [:rename("{@regime.title} of {home.star.title()}")]
  for _ in home.instructions { plans.push(:cancel_instruction(1)) }
  for instruction in @policy(home.star) { plans.push(:instruct(instruction)) }

  for caller in @callers.last_items(envoys_per_upheaval) {
    plans.push(:greet(caller, "The government that you knew has fallen. {@pitch(home.star)}"))
    if @regime is not :hermitage and caller.good != home.star.good {
      plans.push(:ship(caller, :goods(20, home.star.good), :goods(15, caller.good)))
    }
  }

  @callers.clear()
  plans
}

// Ruins make no progress.
fn Government.develop(self, home: Settlement) -> List<Command> {
  if @regime is :ruins { return [] }
  var plans: List<Command> = [:build]
  next = Invention.all.first_where(it => it.good == home.star.good and not home.inventions.has(it))
  if next is some(invention)
      and home.stock.amount(invention.good) >= invention.cost + reserve_before_inventing {
    plans.push(:invent(invention))
  }

  plans
}

fn imports(star: Star) -> List<Good> { Good.all.filter(good => good != star.good) }

fn goods_pattern(quantity: Quantity, good: Good) -> LotPattern { :lot(:goods(quantity, good)) }

fn accept(get: LotPattern, pay: LotPattern) -> Instruction {
  Instruction { from: none, action: :accept(get, pay, 0) }
}

fn Government.policy(self, star: Star) -> List<Instruction> {
  (craved, own) = (@craving, star.good)
  swap = accept(:any_invention, :any_invention)
  haggle = imports(star)
    .filter(good => good != craved)
    .map(good => accept(goods_pattern(3, good), goods_pattern(2, own)))
  match @regime {
    :republic => [accept(goods_pattern(1, craved), goods_pattern(1, own)), swap] + haggle
    :guild => [
      accept(goods_pattern(4, craved), goods_pattern(5, own)),
      accept(goods_pattern(60, craved), :any_invention),
    ] + haggle
    :academy => [
      swap,
      accept(goods_pattern(25, craved), :any_invention),
      accept(:any_invention, goods_pattern(40, own)),
    ]
    :empire => [accept(goods_pattern(1, craved), goods_pattern(2, own))] + haggle
    :hermitage => [Instruction { from: none, action: :decline }]
    :ruins => [
      accept(goods_pattern(1, craved), goods_pattern(3, own)),
      accept(:any_invention, goods_pattern(80, own)),
    ]
  }
}

fn Government.pitch(self, star: Star) -> Text {
  if @regime is :hermitage { return "Send no ships." }
  "We have {star.good.name}, and we long for {@craving.name}."
}

// It answers one a year, and proposes a swap to a star that it hasn't heard from before.
fn Government.answer_a_caller(edit self, home: Settlement) -> List<Command> {
  if @unanswered.is_empty() { return [] }
  caller = @unanswered.remove(0)

  // allow(slow-guard): It checks one short greeting a year.
  var plans: List<Command> = [:greet(caller, "{@regime.motto} {@pitch(home.star)}")]
  if not @callers.has(caller) and @regime is not :hermitage {
    gives = home.inventions.first_where(known => known.good != caller.good)
    wants = Invention.all.first_where(it => it.good == caller.good and not home.inventions.has(it))
    if (gives, wants) is (some(given), some(wanted)) { plans.push(:offer(caller, given, wanted)) }
  }

  @callers.retain(earlier => earlier != caller)
  @callers.push(caller)
  plans
}
