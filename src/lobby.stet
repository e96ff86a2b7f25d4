// How a connection comes to speak for a settlement.
import codec
import error
import net
import sha256
import server/auth_throttle
import server/rules
import ./galaxy { Galaxy, KeyHash, database }
import ./joins { Join, Joins }
import ./stars { Star }
import ./words { Name }

// Only this module can make one, so nothing is shown or done for a star without its key.
pub check Owner { pub star: Star }

pub type Denial = too_many_joins | no_free_star | wrong_key | try_later

pub Denial is Shown {
  fn text(self) -> Text {
    match self {
      :too_many_joins => "your address has founded enough settlements for today"
      :no_free_star => "every star is settled"
      :wrong_key => "that key opens nothing"
      :try_later => "too many wrong keys; try again later"
    }
  }
}

// Founds a settlement, and returns its key too. `source` stands for the client's address.
pub fn join(name: Name, source: u64, joins_per_day: Int) -> (Owner, Text) {
  claim if succeeds {
    any Galaxy.found(_, star, _, saved) returned _ {
      star == result.0.star and saved == sha256.sha256(result.1)
    }
  }

  // It's counted before it's saved, so that joins that come at once can't all pass the limit.
  attempt = Join { source, at: Clock.monotonic() }
  if not Joins.reserve(attempt, joins_per_day) { fail Denial.too_many_joins }

  key = codec.hex(Random.bytes(16))
  founded = database.change(rules.no_caller(), (state, _) => {
    free = state.free_stars()
    if free.is_empty() { fail Denial.no_free_star }

    // A choice of star could be used to probe a distant one, and a fixed order would tell how many
    // players have joined.
    star = free[Random.below(free.size)]
    state.found(star, name, hash(key))
    star
  }) catch e {
    may_be_saved = e is error.Error(failure) and not failure.had_no_effect()
    if not may_be_saved { Joins.release(attempt) }
    fail e
  }

  (Owner { star: founded }, key)
}

// No star is named here, so a refusal can't tell whether one is settled.
pub fn resume(socket: net.Conn, key: Str) -> Owner {
  claim if succeeds {
    any Galaxy.star_for_key(_, asked) returned some(star) {
      star == result.star and asked == sha256.sha256(key)
    }
  }

  source = auth_throttle.from_conn(socket).unless_long_token_text(key)
  match auth_throttle.attempt(source, () => database.state().star_for_key(hash(key))) {
    :valid(star) => Owner { star }
    :invalid => fail Denial.wrong_key
    :try_later => fail Denial.try_later
  }
}

fn hash(key: Str) -> KeyHash { sha256.sha256(key) }
