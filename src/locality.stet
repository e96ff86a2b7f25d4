// Proves that nothing at a star depends on what's elsewhere, by comparing any two galaxies that
// agree at that star. Nothing calls this code.
part of galaxy

// All else may differ, including which other stars are settled and what letters are on their way.
spec fn agree_at(a: Galaxy, b: Galaxy, star: Star) -> Bool {
  a.year == b.year and same_at(a, b, star)
}

// They have the same settlement, government and journal at `star`.
spec fn same_at(a: Galaxy, b: Galaxy, star: Star) -> Bool {
  identical(a.settlements.row(star.name), b.settlements.row(star.name))
    and identical(a.governments.row(star.name), b.governments.row(star.name))
    and a.journals.size(star) == b.journals.size(star)
    and every number: Int {
      identical(a.journals.entry(star, number), b.journals.entry(star, number))
    }
}

spec fn sent_alike(a: Galaxy, was_a: Galaxy, b: Galaxy, was_b: Galaxy) -> Bool {
  every letter: Letter {
    a.space.copies(letter) - was_a.space.copies(letter)
      == b.space.copies(letter) - was_b.space.copies(letter)
  }
}

// A command gets the same reply or refusal, has the same effect, and sends the same letters.
pub fn commands_are_local(edit a: Galaxy, edit b: Galaxy, star: Star, command: Command) -> Bool
    fails nothing {
  proved require agree_at(a, b, star)
  claim result
  claim agree_at(a, b, star)
  claim sent_alike(a, old a, b, old b)

  play.carry_out(edit a, star, command) == play.carry_out(edit b, star, command)
}

// So does a year's turn, with its standing instructions, if the same letters arrive. If it has
// routes, the same light has to be arriving too.
pub fn turns_are_local(edit a: Galaxy, edit b: Galaxy, star: Star, arrivals: [Letter]) {
  proved require agree_at(a, b, star)
  proved require if a.settlements.row(star.name) is some(home) and not home.routes.is_empty() {
    look_alike(a, b, star)
  }

  claim agree_at(a, b, star)
  claim sent_alike(a, old a, b, old b)

  if a.settlements.has(star.name) {
    // This step shows the prover that the two turns are given the same sightings.
    surveys = (a.survey_for_routes(star), b.survey_for_routes(star))
    prove identical(surveys.0, surveys.1)
  }

  a.take_turn(star, arrivals)
  b.take_turn(star, arrivals)
}

// The same light is reaching `star` in both. Any that's still on its way may differ.
spec fn look_alike(a: Galaxy, b: Galaxy, star: Star) -> Bool {
  every other: Star {
    left = a.year - stars.distance(star, other)
    other == star or identical(a.sky.light(left, other), b.sky.light(left, other))
  }
}

// A proof can't tell that two reads of the disk agree, so the queries that read a journal are left
// to the claims of `talk.attend`.
spec fn reads_journal(query: Query, now: Year) -> Bool {
  query is :journal(_) or (query is :chart(_, asked) and (asked else now) <= now)
}

// A query gets the same report or refusal.
pub fn queries_are_local(a: Galaxy, b: Galaxy, star: Star, query: Query) -> Bool fails nothing {
  proved require agree_at(a, b, star) and look_alike(a, b, star)
  proved require not reads_journal(query, a.year)
  claim result

  if query is :survey | :scores | :routes {
    // This step shows the prover that the two surveys are the same list.
    surveys = (a.survey(star), b.survey(star))
    prove identical(surveys.0, surveys.1)
  }

  play.answer(a, star, query) == play.answer(b, star, query)
}
