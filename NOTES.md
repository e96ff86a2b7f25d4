# Notes

## Open questions
None.

## Rules that must always hold
1. Nothing that I'm shown, whether a report, a refusal or a score, depends on an event whose light hasn't reached my star.
2. Each message reaches me exactly once, in the year that its distance dictates, even if I'm away or the server crashes.
3. My standing instructions act only on what my settlement knows, and never take worse terms than I set, pay what I don't have, or leave me under their `keep`.
4. A trade never makes or loses goods. My ship comes home with its cargo or with the price that I asked.
5. My telescope shows each star exactly as it was when the light left.
6. My chart says that two messages crossed exactly when each left before the other arrived.
7. Nobody can look through my telescope or act for my settlement without my key.
8. Every entry in my journal is pushed to a connection that I later type on, or is pushed or pointed out when I return.
9. The notice on my return tells me nothing but the numbers of my own journal's entries.
10. A command is refused only for a reason that these notes or `help` give.
11. My routes act only on what my settlement holds and on light that has reached it.
12. A route never has two ships away, and ships only on my terms, within its `keep` and `until`.
13. Routes and autobuild do only what I could have done by hand that year, at the same cost.
14. No telescope shows my routes or autobuild, and a buyer can't tell a route's ship from any other.
15. `ships` accounts for exactly the ships that `status` counts as away, each once.
16. A ship that's listed as homebound comes home in that year, with that load.

## Other rules
- A year's letters arrive as it begins. Then comes the harvest, then lapses and standing instructions, oldest offer first, then autobuild, then routes in number order, and then what owners do. A star's light for a year shows it as that year ended.
- Time stands still while the server is down or can't save. A new galaxy opens in year 400.
- Journals are kept for good, and time stops while the disk is full. Damaged journals may stop time for everyone.
- A newcomer is at no star, and may be told that every star is settled, or that their address has founded its share. They can't pick a star, and names needn't be unique.
- One person may hold two settlements. The rules above are about what the server tells each settlement, and not how quickly a busy server replies.
- A settlement lasts for good, even if its key is lost or never used, so a galaxy takes 48 players in all.
- A message goes to a star, not to a player. Whoever has settled there by then hears it. At an empty star it goes unheard, and a ship turns round and reports that by light.
- An entry's line is pushed to each of its owner's connections, or on their return. After a crash the last lines may be shown again, under the same numbers.
- A line confirms only what had been sent when it reached the server, so one that's piped in with `resume` confirms nothing, however long the script. Where the server can't tell which came first, the line doesn't confirm that entry. A line that's too long confirms like any other. A push or a confirmation that can't be saved still counts until the server stops.
- A settlement sends five greetings, offers or broadcasts a year, and broadcasts are five years apart. Answers and ships don't count toward those. It has three ships at first, and up to 20 standing instructions and ten routes. A name has up to 24 characters, a message 400, and a lot a million goods. A standing instruction's `keep` is from 1 to a million.
- A command is refused if it would go over those limits, or if:
  - it sends to its own star, or makes a route there
  - it spends, offers, ships or pays what the settlement doesn't have, though making a route needs no stock
  - it invents what's known already, or belongs to another good
  - it names an offer that isn't waiting, or an instruction or a route that isn't there
  - it makes a route with an invention, the same good on both sides, or a `keep` or `until` over a million
  - it isn't written as `help` shows, has an amount under 1, or has a name or a message that's empty or unprintable
  - the server can't save
- Teaching an invention doesn't lose it. An offer can't be withdrawn, and an invention that's paid goes by light, even for a ship's cargo.
- A standing instruction's `keep` counts what the ship brings, but the whole price has to be in store beforehand.
- A standing instruction that can't be afforded yet is tried again each year, until the offer lapses. A later `standing decline` that applies ends the wait.
- A route's `keep` comes before its `until`. Two routes may have the same terms.
- A route waits for its own ship, even if another with the same terms comes home first. Its ship is unsold if it brings its cargo back, whether it was declined or lapsed.
- A route that's cancelled and made again is a new one: it has no ship away, and remembers no unsold voyage.
- `until` counts only what's in store, and not what ships are bringing. A route's `keep` holds back only that route.
- An old colony can be a buyer, but has no routes or autobuild of its own.
- Autobuild first builds in the year after it's turned on, and may spend what a route would have loaded. Its owner can still `build` by hand in the same year.
- `ships` says `homebound` only once the answer has reached me, however long ago the ship turned.
- Ships that were away when a galaxy was upgraded to have `ships` are only counted, until each comes home. If no others are away, `Not listed: N` is the whole list.
- A full store stops the harvest, but never turns away a ship's goods.
- A telescope shows a settlement's name, cities, inventions and instructions, but not its stock or any ship.
- A chart draws the latest 12 letters. One that leaves in the year that another arrives hasn't crossed it.
- An old colony's government lasts 60 to 140 years, and answers one star's greeting a year. Its successor answers any that are still waiting. It also writes once to the last three stars that were answered, and may send them a ship.
- If a journal can't be read from the disk, `journal` and `chart` are refused. A command that itself meets a damaged file does nothing, and its connection is reset.
- If entries can't be read for pushing, my connection stays open, is told so once, and is pushed nothing more. They're read 100 at a time, so some that come before the damage may be held back too.
- Only a join that founds a settlement, or may have, counts toward its address's limit. The limit needn't outlast a restart or see through a tunnel.
- If I close my sending side partway through a line, signed in or not, that line isn't run and confirms nothing, and I'm told so. One that's already too long is treated as any such line is.
- Before signing in, a wrong key, a refused join, a line that isn't a command or five minutes' silence closes the connection. A line of over 2,048 bytes always does, and so does half a line and then five minutes' silence.
