// How a year passes: light leaves every star, and then each takes its turn.
part of galaxy

// Every letter takes at least a year, so the order in which the stars take their turns is
// immaterial.
pub fn Galaxy.begin_next_year(edit self) {
  claim @year == old @year + 1 and identical(@owners, old @owners)
  claim if (old self).is_valid() { @is_valid() }

  // A letter leaves space in the year that it's due, and no other. It's then received once, if
  // anyone lives at its star.
  claim if (old self).is_valid() { @has_delivered(old self, Star.all.size) }

  // Each star's light for the old year shows it as that year ended. Earlier light is unchanged
  // until it has passed every star.
  claim if (old self).is_valid() {
    every star: Star { (old self).is_shown_by(star, @sky.light(old @year, star)) }
  }

  claim every star: Star {
    every year in @year - max_distance..old @year {
      identical(@sky.light(year, star), (old @sky).light(year, star))
    }
  }

  // Nothing happens at a star but its own turn, which is given just the letters that land there.
  claim before Galaxy.take_turn(galaxy, star, arrivals) {
    same_at(galaxy, old self, star)
      and last Space.take_arrivals(_, year: galaxy.year, star: star) returned landed
      and identical(landed, arrivals)
  }

  claim every star: Star { @is_as_its_turn_left_it(star) }
  claim never uses Space.post except [Galaxy.take_turn]

  @record_light()
  @year += 1
  @sky.fade(@year)
  @take_turns()
}

// ## Light

fn Galaxy.record_light(edit self) {
  claim identical(self, Galaxy { ..old self, sky: @sky })
  claim @has_recorded(old @sky, Star.all.size)

  for done, star in Star.all {
    invariant @has_recorded(old @sky, done)

    proof stars.names_differ()
    if @settlements.get(star.name) is some(home) { @sky.record(@year, star, home.portrait()) }
  }
}

// This year's light has left the first `star_count` stars, and no other light has changed.
spec fn Galaxy.has_recorded(self, was: Sky, star_count: Int) -> Bool {
  (every star: Star {
    every year: Int {
      if year != @year { identical(@sky.light(year, star), was.light(year, star)) }
    }
  })
    and if was.ends_before(@year) {
      @sky.ends_before(@year + 1) and every star: Star {
        if Int(star) < star_count {
          @is_shown_by(star, @sky.light(@year, star))
        } else {
          @sky.light(@year, star) is none
        }
      }
    }
}

// Whether `light` shows a star as it is now.
spec fn Galaxy.is_shown_by(self, star: Star, light: Portrait?) -> Bool {
  match (@settlements.row(star.name), light) {
    (some(home), some(seen)) => seen.name == home.name
      and seen.cities == home.cities
      and identical(seen.inventions, home.inventions)
      and identical(seen.instructions, home.instructions)
    (none, none) => true
    else => false
  }
}

// ## Turns

fn Galaxy.take_turns(edit self) {
  claim @year == old @year and identical(@sky, old @sky) and identical(@owners, old @owners)
  claim if (old @space).is_in_order() {
    @space.is_in_order() and @has_delivered(old self, Star.all.size)
  }

  claim every star: Star { @is_as_its_turn_left_it(star) }

  for done, star in Star.all {
    invariant every it: Star {
      if Int(it) < done { @is_as_its_turn_left_it(it) } else { same_at(self, old self, it) }
    }

    invariant every it: Star { @is_settled(it) == (old self).is_settled(it) }

    // Each turn delivers one more star's letters, and leaves the others' alone.
    invariant if (old @space).is_in_order() {
      @space.is_in_order() and @has_delivered(old self, done)
    }

    @deliver(star)
  }
}

spec fn Galaxy.is_as_its_turn_left_it(self, star: Star) -> Bool {
  any Galaxy.take_turn(galaxy, whose, _) returned _ {
    whose == star and same_at(galaxy, self, star)
  }
}

fn Galaxy.deliver(edit self, star: Star) {
  claim @is_as_its_turn_left_it(star)
  claim every other: Star { other == star or same_at(self, old self, other) } by {
    stars.names_differ()
  }

  claim @year == old @year and identical(@sky, old @sky) and identical(@owners, old @owners)
  claim every it: Star { @is_settled(it) == (old self).is_settled(it) }
  claim if (old @space).is_in_order() { @space.is_in_order() }
  claim if (old @space).is_in_order() {
    every letter: Letter {
      @has_moved(old self, letter, letter.to == star and letter.due() == @year)
    }
  }

  arrivals = @space.take_arrivals(@year, star)
  @take_turn(star, arrivals)
}

// Says where a letter that left in an earlier year is now.
spec fn Galaxy.has_moved(self, was: Galaxy, letter: Letter, has_landed: Bool) -> Bool {
  landed = if has_landed { was.space.copies(letter) } else { 0 }
  heard = if was.is_settled(letter.to) { landed } else { 0 }
  if letter.left < @year {
    @space.copies(letter) == was.space.copies(letter) - landed
      and @journals.receipts(letter) == was.journals.receipts(letter) + heard
  }
}

// This year's letters have landed at the first `star_count` stars.
spec fn Galaxy.has_delivered(self, was: Galaxy, star_count: Int) -> Bool {
  every letter: Letter {
    @has_moved(was, letter, letter.due() == @year and Int(letter.to) < star_count)
  }
}

fn Galaxy.take_turn(edit self, star: Star, arrivals: [Letter]) {
  claim @only_acted_at(old self, star)
  claim every letter: Letter {
    if letter.left != @year { @space.copies(letter) == (old @space).copies(letter) }
  }

  // Whoever lives there finds each arrival in their journal once.
  claim if (old self).is_settled(star) {
    @journals.has_received(old @journals, star, arrivals)
      and @journals.counts_in(old @journals, arrivals)
  }

  // What becomes of a settlement and what it sends depend only on what's at its star, and on what
  // its telescope shows.
  claim if (old @settlements).row(star.name) is some(home) {
    ruler = (old @governments).row(star.name)
    seen = (old self).survey_for_routes(star)
    next = turn.live(home, ruler, @year, (old @journals).size(star), arrivals, seen)
    identical(@settlements.row(star.name), some(next.home))
      and identical(@governments.row(star.name), next.government)
      and @journals.has_sent(star, (old @journals).size(star) + arrivals.size, @year, next.outgoing)
      and @space.has_gained(old @space, star, @year, next.outgoing)
  }

  // An empty star stays empty, and only turns ships back.
  claim if not (old self).is_settled(star) {
    identical(self, Galaxy { ..old self, space: @space })
      and @space.has_gained(old @space, star, @year, letters.unanswered(arrivals))
  }

  home = @settlements.get(star.name) else return @post_all(star, letters.unanswered(arrivals))
  seen = @survey_for_routes(star)
  next = turn.live(home, @governments.get(star.name), @year, @journals.size(star), arrivals, seen)
  @journals.record_arrivals(star, arrivals)
  @settlements.put(star.name, next.home)
  if next.government is some(government) { @governments.put(star.name, government) }
  @send_all(star, next.outgoing)
}

// A survey costs more than the rest of a turn, and only routes use it.
fn Galaxy.survey_for_routes(self, star: Star) -> List<Sighting> {
  if @home(star).routes.is_empty() { [] } else { @survey(star) }
}

spec fn Galaxy.is_settled(self, star: Star) -> Bool { @settlements.row(star.name) is not none }

// Nothing has changed but at `star`, apart from the letters that it has sent this year.
spec fn Galaxy.only_acted_at(self, was: Galaxy, star: Star) -> Bool {
  @settlements.differs_only_at(was.settlements, star.name)
    and @governments.differs_only_at(was.governments, star.name)
    and @only_sent_from(
      Galaxy { ..was, settlements: @settlements, governments: @governments },
      star,
    )
}
