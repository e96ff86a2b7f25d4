// The stars, and how far apart they are. Everyone knows all of this from the start.
import ./goods { Good }

type Coordinate = Int where -20 <= it <= 20  // In light-years.

pub type Year = Int

pub const max_distance = 57  // From corner to corner of the coordinates' range.
pub type Distance = Int where 0 <= it <= max_distance

// A settlement harvests its star's good. The names are real, and the places are not.
pub table Star | x: Coordinate | y: Coordinate | good: Good {
  sol          | 0             | 0             | :grain
  achernar     | 0             | -11           | :ice
  adhara       | 5             | -17           | :ore
  albireo      | -14           | 3             | :spice
  alcor        | 12            | -7            | :ore
  aldebaran    | 7             | 6             | :spice
  algol        | -16           | -5            | :grain
  alhena       | 17            | 5             | :ice
  alkaid       | -12           | -2            | :ore
  almach       | 6             | -11           | :grain
  alnair       | 14            | -13           | :grain
  alphard      | 16            | -1            | :ice
  altair       | 15            | -9            | :ice
  ankaa        | -8            | 3             | :ice
  antares      | -7            | 11            | :spice
  arcturus     | 14            | 7             | :spice
  atria        | 0             | 9             | :ore
  avior        | 17            | 9             | :ore
  bellatrix    | 3             | -1            | :ore
  canopus      | -5            | -9            | :spice
  capella      | -5            | -15           | :ore
  caph         | 13            | 11            | :ice
  castor       | -2            | 18            | :ice
  deneb        | -11           | 11            | :spice
  diphda       | -3            | 10            | :ice
  dubhe        | 8             | -2            | :spice
  electra      | 4             | 2             | :ice
  elnath       | -7            | -2            | :ice
  enif         | -12           | -5            | :ice
  fomalhaut    | 11            | -15           | :spice
  gacrux       | -10           | 8             | :grain
  hadar        | 5             | 15            | :spice
  hamal        | -3            | -12           | :ore
  izar         | -3            | 6             | :grain
  kochab       | -15           | -9            | :ice
  maia         | 14            | 3             | :ore
  markab       | -17           | 9             | :grain
  menkar       | 5             | -14           | :ice
  merak        | -8            | -16           | :ice
  mimosa       | -7            | 8             | :ore
  mira         | -10           | -13           | :grain
  mirach       | 1             | 18            | :ore
  mizar        | -11           | 14            | :ore
  naos         | -4            | 2             | :spice
  nunki        | 9             | 10            | :ore
  polaris      | -1            | -15           | :grain
  pollux       | -4            | 13            | :grain
  procyon      | 3             | -10           | :spice
  rasalhague   | 2             | -6            | :ore
  regulus      | 14            | 14            | :grain
  rigel        | 2             | -19           | :spice
  sabik        | -19           | -3            | :spice
  sadr         | -8            | 18            | :grain
  saiph        | 10            | 2             | :grain
  shaula       | -15           | -13           | :spice
  sirius       | 5             | 9             | :grain
  spica        | -10           | -10           | :ore
  tarazed      | 9             | -11           | :spice
  thuban       | -14           | 13            | :ice
  vega         | -8            | -7            | :grain
}

pub fn Star.title(self) -> Text { @name[..1].upper_ascii() + @name[1..] }

// Tables are keyed by stars' names, so proofs need to know that no two stars share one.
pub proof fn names_differ() {
  claim every a: Star {
    every b: Star { a == b or a.name != b.name }
  }
}

// The years that light takes between two stars. Rounding up means that news is never early, and
// that passing it along through a third star is never quicker.
pub fn distance(from: Star, to: Star) -> Distance {
  claim result * result >= squared_distance(from, to)
  claim result == 0 or (result - 1) * (result - 1) < squared_distance(from, to)

  (across, down) = (from.x - to.x, from.y - to.y)
  square = across * across + down * down
  root = square.isqrt()
  if root * root == square { root } else { root + 1 }
}

pub fn nearest_first(from: Star) -> List<Star> { Star.all.sorted_by(star => distance(from, star)) }

spec fn squared_distance(a: Star, b: Star) -> Int {
  (a.x - b.x) * (a.x - b.x) + (a.y - b.y) * (a.y - b.y)
}

expect distance(:sol, :bellatrix) == 4
expect Star.vega.title() == "Vega"

test "distances are the same both ways, only 0 at home, and no detour is quicker" {
  for a in Star.all {
    for b in Star.all {
      expect distance(a, b) == distance(b, a)
      expect (distance(a, b) == 0) == (a == b)
      expect Star.all.all(via => distance(a, via) + distance(via, b) >= distance(a, b))
    }
  }
}
