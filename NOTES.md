# Notes

## Open questions
None.

## Rules that must always hold
1. Nothing that I'm shown depends on an event whose light hasn't reached my star. That goes for every report, refusal and score. My telescope shows each star exactly as it was when the light left, and the notice on my return tells me nothing but the numbers of my own journal's entries.
2. Each message reaches me exactly once, in the year that its distance dictates, even if I'm away or the server crashes.
3. Every entry in my journal is pushed to a connection that I later type on, or is pushed or pointed out when I return.
4. My standing instructions act only on what my settlement knows, and never take worse terms than I set, pay what I don't have, or leave me under their `keep`.
5. My routes and autobuild do only what I could have done by hand that year, at the same cost, going by what my settlement holds and the light that has reached it. No telescope shows them, and a buyer can't tell a route's ship from any other. A route never has two ships away, and ships only on my terms, within its `keep` and `until`.
6. A trade never makes or loses goods. My ship comes home with its cargo or with the price that I asked.
7. `ships` accounts for exactly the ships that `status` counts as away, each once. One that's listed as homebound comes home in that year, with that load.
8. My chart says that two messages crossed exactly when each left before the other arrived.
9. Nobody can look through my telescope or act for my settlement without my key.
10. A command is refused only for a reason that the list below or `help` gives.

## Other rules
These are the ones that neither SPEC.md nor README.md gives.

### Why a command is refused
`Settlement.has_cause` and the tests' model, `Books`, are written from this list. A command is refused if:
- it would be the settlement's sixth greeting, offer or broadcast of the year, though answers and ships don't count toward those
- it broadcasts less than five years after the last broadcast
- it sends a ship while the whole fleet is away, which is three ships at first
- it would make more than 20 standing instructions, or more than ten routes
- it sends to its own star, or makes a route there
- it spends, offers, ships or pays what the settlement doesn't have, though making a route needs no stock
- it invents what's known already, or belongs to another good
- it names an offer that isn't waiting, or an instruction or a route that isn't there
- it makes a route with an invention, or with the same good on both sides
- it has a lot, a `keep` or an `until` that's under 1 or over a million
- it has a name of over 24 characters, a message of over 400, or one that's empty or unprintable
- it isn't written as `help` shows, as when a route's `until` comes before its `keep`
- it's `journal` or `chart`, and the journal can't be read from the disk
- the server can't save

### Time
- A new galaxy opens in year 400. Time stands still while the server is down or can't save, as when the disk is full, and damaged journals may stop it too.
- A year's letters arrive as it begins. Then comes the harvest, then lapses and standing instructions, oldest offer first, then autobuild, then routes, and then what owners do. A star's light for a year shows it as that year ended.

### Joining and connections
- A newcomer is at no star, and may be told that every star is settled, or that their address has founded its share. Only a join that founds a settlement, or may have, counts toward that share. Names needn't be unique.
- One person may hold two settlements. The rules above are about what the server tells each settlement, and not how quickly a busy server replies.
- Before signing in, a wrong key, a refused join, a line that isn't a command or five minutes' silence closes the connection. Half a line and then five minutes' silence always does.
- A line of over 2,048 bytes closes the connection, but still confirms entries, whether or not it has a newline. A shorter last line with no newline confirms nothing.
- An entry is pushed to each of its owner's connections. After a crash the last entries may be pushed again, under the same numbers. A push or a confirmation that can't be saved still counts until the server stops.
- Entries are read for pushing 100 at a time, so some that come before a damaged one may be held back with it. A command that itself meets a damaged file does nothing, and its connection is reset.

### Messages and trade
- A message goes to a star, not to a player. Whoever has settled there by then hears it. At an empty star it goes unheard, and a ship turns round and reports that by light.
- Teaching an invention doesn't lose it. An offer can't be withdrawn, and an invention that's paid goes by light, even for a ship's cargo.
- A standing instruction's `keep` counts what the ship brings, but the whole price has to be in store beforehand.
- A standing instruction that can't be afforded yet is tried again each year, until the offer lapses. A later `standing decline` that applies ends the wait.
- A full store stops the harvest, but never turns away a ship's goods.
- A telescope shows a settlement's name, cities, inventions and instructions, but not its stock or any ship.
- A chart draws the latest 12 letters.
- An old colony's government lasts 60 to 140 years, and answers one star's greeting a year. Its successor answers any that are still waiting. It also writes once to the last three stars that were answered, and may send them a ship.

### Routes, autobuild and the list of ships
- Two routes may have the same terms, and each waits for its own ship, whichever comes home first. A ship is unsold if it brings its cargo back, whether it was declined or lapsed.
- A route that's cancelled and made again is a new one: it has no ship away, and remembers no unsold voyage.
- `until` counts only what's in store, and not what ships are bringing. A route's `keep` holds back only that route.
- An old colony can be a buyer, but has no routes or autobuild of its own.
- Autobuild first builds in the year after it's turned on, and may spend what a route would have loaded.
- A ship that `ships` only counts is counted until it comes home. If no others are away, `Not listed: N` is the whole list.
