// The light that has left each settlement. It's the only way to see another star.
import server/store
import ./settlement { Portrait }
import ./stars { Star, Year, distance, max_distance }

// How a star looked as `year` ended. It has no portrait if nobody lived there then.
pub data Sighting { star: Star, year: Year, portrait: Portrait? }

pub type Sky { portraits: store.Table<(Year, Text), Portrait> = store.Table() }

pub Sky is store.Tables

pub fn Sky.new() -> Sky { Sky {} }

// How a star looked as a year ended, if anyone lived there and that light hasn't faded.
pub spec fn Sky.light(self, year: Int, star: Star) -> Portrait? {
  if Int.min_value() <= year <= Int.max_value() { @portraits.row((year, star.name)) } else { none }
}

// No light has yet left any star in `year` or later.
pub spec fn Sky.ends_before(self, year: Int) -> Bool {
  every key: (Year, Text) {
    if key.0 >= year { @portraits.row(key) is none }
  }
}

// Call this for each settlement as a year ends.
pub fn Sky.record(edit self, year: Year, star: Star, portrait: Portrait) {
  claim every key: (Year, Text) {
    identical(
      @portraits.row(key),
      if key.0 == year and key.1 == star.name { some(portrait) } else { (old @portraits).row(key) },
    )
  }

  @portraits.insert((year, star.name), portrait)
}

// Drops the light that has passed every star.
pub fn Sky.fade(edit self, now: Year) {
  claim every key: (Year, Text) {
    if key.0 >= now - max_distance { identical(@portraits.row(key), (old @portraits).row(key)) }
  }

  for key in @portraits.all().before(now - max_distance).keys() { @portraits.remove(key) }
}

pub fn Sky.observe(self, observer: Star, star: Star, now: Year) -> Sighting {
  // A star is seen by the light that left it as many years ago as it's distant.
  claim result.star == star and result.year == now - distance(observer, star)
  claim identical(result.portrait, @light(now - distance(observer, star), star))

  year = now - distance(observer, star)
  Sighting { star, year, portrait: @portraits.get((year, star.name)) }
}
