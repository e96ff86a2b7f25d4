# Reviews

## 2027-01-07, second review, of f6732ef
One small bug, in an unusual kind of trade. I found no early news, lost letter or lost goods. The code hasn't changed since the review below, so its bug and its questions are still open.

### Bug: `keep` holds back a trade that would leave more than the reserve
It takes an instruction with the same good on both sides, which `standing` and `ship` both allow.
1. Ann and Bob are at ice stars. Wait until Ann's store is full, at 200 ice.
2. Ann types `standing accept 10 ice for 5 ice keep 200`.
3. Bob types `ship STAR 10 ice for 5 ice`, naming her star.

**The right answer** is that the offer is accepted as it arrives. `help` says that `keep 50` means "unless it would leave you under 50", and this trade would leave her 205 ice.

**The program** leaves the offer waiting for 30 years, until it lapses, and the ship takes its cargo home. With `keep 196` it lapses too. With `keep 195` it's accepted, and she has 205 ice. No goods are lost.

### For the owner to decide
NOTES.md gives none of these three, and each could be what you want.
- **Should a script's last line be dropped if it has no newline?** I sent `rename Cut` with no newline, and closed the sending side. Nothing was done, and there was no reply. That's safe for a line that was cut short, but only the missing `ok` tells the player.
- **Should half a line end a signed-in connection?** I sent `sta` and nothing more. Five minutes later came `bye: you were silent for too long`. NOTES.md has that limit only before signing in. A player who sent nothing at all stayed connected.
- **Should an instruction's `keep` stop at a million?** `standing accept 2 ice for 3 ore keep 1000001` gets `no: an amount is from 1 to 1000000`. Rule 10 allows only the refusals that are listed, and this limit is listed only for lots and routes.

### What I tried
All but the clock was on the built server.
- **Reports against a model of my own:** up to 24 players for 2,500 years. It checked 80,000 telescope views, 5,500 surveys and their scores, 4,000 charts, and the list of instructions through 4,000 additions and cancellations. All matched.
- **Old colonies:** in that game, they answered 4,000 greetings and sent 1,000 ships home. Each reign that I could time lasted 60 to 140 years.
- **Time:** restarts with a different `--year`, a paused process and, in a simulation, a clock that's set forward an hour, or back by up to a year. Time neither stalled nor raced to catch up. A restart after a long stop begins one year at once, as a test expects.
- **One player crowding the rest:** floods of commands and reports on 200 connections, 8,000 connections on one key, a full server, and a client that stops reading. Years kept their pace, and the slowest reply to another player took about a second. The client that was cut off got every entry on its return.
- **The data folder:** copies made while busy, and a backup restored over it, all opened. Missing, cut or mismatched files were refused at the start. When it was removed or replaced in use, commands got `no:`. A folder with someone else's files was refused, and they were kept.
- **Starting and stopping:** 40 signals around the first start, 25 stops amid eight players' commands, and a handover to a second server. At those stops, just the commands that got `ok` were saved.
- **Joining and odd input:** 60 joins at once from three addresses, 300 wrong keys, joined emoji, Unicode spaces, direction marks, and the server's own output typed back to it.

## 2027-01-07, of 9a64af1
One small bug, and two gaps for the owner to decide. I found no early news, lost letter or lost goods.

### Bug: a piped script of over 4,096 bytes clears the notice of missed entries
1. Send `join Ann` and then `greet sol hi`. Entry 1 is pushed. Close the connection without typing again.
2. On a new connection, send `resume KEY` and 580 lines of `status` in one write, before reading anything. That's 4,100 bytes, with LF endings.
3. On a third, send `resume KEY`.

**The right answer** in step 3 is ``Entry 1 was sent since you last typed a line. If you missed it, see `journal 1`.`` NOTES.md says that a line "confirms only what had been sent when it reached the server, so one that's piped in with `resume` confirms nothing".

**The program** gives no notice, and doesn't push the entry again. With 579 lines (4,093 bytes) the notice is there. A player whose script's output goes unread is never told to look, though the entries are still in `journal`.

It also happens to entries that are first pushed during step 2: with 600 lines, entries 2 to 29 were pushed there, and the next return had no notice. A few lines can be enough, too. Five greetings of 300 Japanese characters and `quit` left a notice of entries 4 to 5, where 1 to 5 was right.

### For the owner to decide
Both need a damaged disk, and NOTES.md can be read as allowing them.
- **Should one unreadable entry lock its owner out?** I zeroed 64 bytes of a file in data/store, among entries that were waiting for a player who was away. Each `resume` then ended with `bye: the server can't read your journal now` before any of her lines was run, even after a restart. She has no way to skip the entry, so she can't play again. Another player was unaffected.
- **Should damaged journals stop time for everyone?** I zeroed most of each file in data/store while a busy galaxy ran. The new year panicked, the log said `"new year" is stuck`, and the year stood still for the ten seconds (200 years' worth) that I watched. Players still got `ok`, with no word of it. NOTES.md says that time stops while the server can't save, but its line on unreadable journals doesn't mention this.

The open question in NOTES.md still stands. I agree with the program's choice, since the ticket's `homebound` would be early news.

### What I tried, on the built server
- **Random play:** 30 players for over 1,000 years, on a galaxy that was begun by the first build (c3bc434), carried on by the one with routes (00d0e95), and then killed or stopped a dozen times under this one. Letters sent matched letters received, and imported goods matched the journals. Some 44,000 replies to `ships` had the right count, and every `homebound` line came true.
- **The largest loads:** 7,000 offers waiting at one star, 48 players sending the longest messages for 1,400 years, a return to 64,000 entries (1.5 s), and a chart across 39 light-years. Memory stayed under 200 MB.
- **Odd lines:** extreme numbers, CRLF, tabs, invalid UTF-8, invisible names, lines of 2,048 and 2,049 bytes, a wrong key, HTTP, and a client that closes its sending side.
- **The disk:** writes that fail and then recover, a log cut short, a second server on the same folder through a link, and an older build on this one's data.
- **The proofs:** in a scratch copy, `stet prove` still passed with all eight of these slips at once. None is in the program. I ran the tests only on the second.
  - `standing accept` is read with its two sides swapped.
  - `standing cancel` always removes the first instruction. Plain `stet test` passes with this too, so it needs a test. By hand, the real command removed the right one.
  - A broadcast is allowed a year after the last.
  - `status` leaves out unlisted ships.
  - A settlement ignores the answers that reach it.
  - An old colony never sends its answers, or a visiting ship home.
  - An empty star keeps a ship that offers an invention.
  - The survey, which routes use too, leaves out a star.
