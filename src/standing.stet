// How a settlement keeps its standing instructions, and has them answer the offers that wait.
part of settlement

fn Settlement.add_instruction(edit self, instruction: Instruction) {
  if @instructions.size >= max_instructions { fail Refusal.too_many_instructions }
  @instructions.push(instruction)
}

fn Settlement.cancel_instruction(edit self, number: Int) {
  if not (1 <= number <= @instructions.size) { fail Refusal.no_such_instruction }
  _ = @instructions.remove(number - 1)
}

// A new instruction goes last, and a cancelled one is just the one with that number, counting from
// 1. No other command changes them.
spec fn Settlement.instructions_reflect(self, was: Settlement, command: Command) -> Bool {
  match command {
    :instruct(added) => identical(@instructions, was.instructions + [added])
    :cancel_instruction(number) => 1 <= number <= was.instructions.size
      and identical(@instructions, was.instructions[..number - 1] + was.instructions[number..])
    else => identical(@instructions, was.instructions)
  }
}

// ## Answering

// Goes through the offers, oldest first, so that each is judged by what the earlier ones have left.
fn Settlement.answer_waiting_offers(edit self, year: Year) -> List<Dispatch> {
  claim identical(@instructions, old @instructions)

  // Each answer is the one that this settlement's instructions give, with its stock and inventions
  // as they are at that moment.
  claim before Settlement.answer(home, at, verdict) {
    at < home.pending.size and home.is_standing_verdict(home.pending[at], year, verdict)
  }

  // Those answers are sent, and nothing else is.
  claim identical(result, Settlement.answer.calls.flat_map(call => call.result else []))

  // An offer goes on waiting only if the instructions were asked, and had no answer.
  claim every waiting in @pending {
    any Settlement.standing_verdict(_, asked, asked_in) returned none {
      identical(asked, waiting) and asked_in == year
    }
  }

  claim keeps_to(@instructions, result)
  claim @balances(old self, result)

  var outgoing = List<Dispatch>(), at = 0
  while at < @pending.size {
    // Each answer moves goods between the stores and a ship, and leaves the total as it was.
    invariant @balances(old self, outgoing)

    if @standing_verdict(@pending[at], year) is some(verdict) {
      outgoing.append(@answer(at, verdict))
    } else {
      at += 1
    }
  }

  outgoing
}

// No trade is accepted on worse terms than the owner set for that star.
pub spec fn keeps_to(rules: [Instruction], outgoing: [Dispatch]) -> Bool {
  every dispatch in outgoing {
    if dispatch.content is :answer(offer, :accepted) {
      dispatch.to is some(sender) and instructions.any_allows_terms(rules, sender, offer)
    }
  }
}

spec fn Settlement.is_standing_verdict(
  self,
  waiting: Pending,
  year: Year,
  verdict: Verdict?,
) -> Bool {
  if year >= waiting.lapses {
    verdict == :lapsed
  } else {
    verdict == decide(@instructions, waiting.from, waiting.offer, @stock, @inventions)
  }
}

fn Settlement.standing_verdict(self, waiting: Pending, year: Year) -> Verdict? {
  claim @is_standing_verdict(waiting, year, result)

  if year >= waiting.lapses { return :lapsed }
  decide(@instructions, waiting.from, waiting.offer, @stock, @inventions)
}
