// One settlement. Nothing here can see the rest of the galaxy.
import server/store
import ./stars { Star }
import ./words { Name }

pub type Settlement { pub readonly star: Star, pub readonly name: Name }

pub Settlement is store.Row

pub fn Settlement.new(star: Star, name: Name) -> Settlement { Settlement { star, name } }
