# Greetings at Light Speed
This is a trading game for up to 48 players, in a galaxy where news travels no faster than light. Each player has a settlement at a star, and grows it by greeting the neighbors, swapping inventions and sending slow ships. You see every other star as it was when its light left, so a colony may have changed its mind by the time your ship gets there.

The game is a TCP server, and a player needs only a line-by-line client such as `nc`.

## A first trade
Build the server and start it. A year usually takes five seconds, but this makes it one, so that you won't wait long.

    stet build
    tmp/main --listen 127.0.0.1:7000 --year 1s

Open two more terminals, one for Ann and one for Bo, and run `nc 127.0.0.1 7000` in each. Below, `>` marks a line that you type, without the `>`.

**Your stars, goods, keys and years will differ,** since each player gets a random star and time keeps passing. Where Ann's `ice` and Bo's `ore` and `hamal` appear, type the goods and the star that your own players were given. The trade works even if both have the same good.

Ann founds a settlement, and is shown its status. Her star yields ice.

    GREETINGS AT LIGHT SPEED
    A trading galaxy where all news is old news.
      join NAME     found a settlement
      resume KEY    return to yours
    > join Ann
    You have founded Ann at Achernar.
    Keep this line, which is your only way back: resume 3f9c0a7be1d24c58a6e07b91c4d8f265
    Type `help` to see what you can do.
    settlement   Ann at Achernar
    cities       1, and the next takes 10 of every good
    harvest      2 ice a year, up to 200
    stock        0 ore, 30 ice, 0 grain, 0 spice
    inventions   none
    ships        3 of 3 at home
    ships' pace  3 years a light-year
    offers       0 waiting
    ok, year 400

In the other terminal, type `join Bo`. He gets Hamal, which yields ore. He leaves a standing instruction to buy ice with it, one for one:

    > standing accept 1 ice for 1 ore
    ok, year 400

Ann sends him a ship, and checks where it is:

    > ship hamal 10 ice for 10 ore
    #1 year 400, to Hamal (due 412): your ship will offer 10 ice for 10 ore
    ok, year 400
    > ships
    Hamal 10 ice for 10 ore, left 400: outbound, due 412
    ok, year 400

Now wait. Hamal is only 4 light-years from Achernar, but between the farthest stars the round trip takes four minutes. When the ship lands, Bo sees his instruction answer it:

    #1 year 412, from Achernar (sent 400): their ship offers 10 ice for 10 ore (`accept 1`)
    #2 year 412, to Achernar (due 416): their offer of 10 ice for 10 ore is accepted
    #3 year 412, to Achernar (due 424): their ship leaves with 10 ore

The answer travels by light, so Ann hears of the sale before her ship is home:

    #2 year 416, from Hamal (sent 412): your offer of 10 ice for 10 ore is accepted
    #3 year 424, from Hamal (sent 412): your ship is home with 10 ore

Her `status` now has the 10 ore. She can leave with `quit`, and come back with the `resume` line that she was given.

## Playing
`help` lists the commands. Your star yields one of four goods, and you can invent only that good's three inventions. A city takes all four goods, so growing means trading.

You can also play alone. Twelve of the sixty stars hold old colonies, which answer greetings and trade, until a revolution changes their minds. `telescope` lists the stars with the nearest first, and `telescope sol` shows the terms that Sol would accept. Those are its standing instructions, which may be gone by the time your ship gets there.

Greetings, offers of inventions and all answers go by light. Goods go by ship, at a third of that speed until you learn better drives. An offer waits 30 years for `accept`, `decline` or a standing instruction. `chart STAR` shows which of your letters with that star passed each other:

    entry  left  due  time runs this way
        1     0    4  >>>>....            greeting  crossed #3
        3     3    7  ..<<<<..            greeting  crossed #1
        4     4    8  ....<<<<            greeting

A reply's last line begins with `ok` or `no:`. Journal entries begin with `#`, and are sent as they happen. End every line with a newline. If a script's last line has none, it may have been cut short, so it isn't run, and gets `no: that line had no newline, so nothing was done`.

### Where your ships are
`ships` lists each of your ships that's away, in the order that they left, whether you or a route sent it:

    Hamal 5 ice for 20 ore, left 400: homebound with 20 ore, due 424
    Polaris 10 ice for 10 grain, left 420: outbound, due 435

| The line ends | When |
|-|-|
| `outbound, due YEAR` | It hasn't reached the star. YEAR is when it will. |
| `awaiting an answer` | It has reached the star, and no answer has reached you. |
| `homebound with LOAD, due YEAR` | You've heard that it has turned for home, sold or unsold. YEAR is when it will be home. |

The answer comes by light, so a ship that's `awaiting an answer` may already have turned. It keeps the pace that it left with, and is off the list from the year that it comes home. Ships that left before the server had this command are counted in a last line, such as `Not listed: 2`.

### While you're away
A route sends ships for you, one at a time, to a star that your telescope shows buying. As with `ship`, what you give comes first. At a grain star, you might type these:

    route Atria 10 grain for 10 ore
    route any 30 grain for 20 ice keep 50 until 100
    routes
    route cancel 1

A buyer is another star whose standing instructions, as you see them this year, would accept those terms from you. Its stock can't be seen, so it may turn out unable to pay. A named route considers only its star, and `any` takes the nearest buyer, with ties in alphabetical order. Once a ship is home unsold, its route avoids that star for 50 years.

Each year, after your standing instructions and autobuild, your routes are tried in number order. `routes` gives the first thing that holds each one back, or else `ready`:

| `routes` says | When |
|-|-|
| `left for STAR in year Y` | This route's last ship isn't home. |
| `has enough` | You have at least `until` of the good that it buys. |
| `sees no buyer` | It has no buyer. |
| `waits for cargo` | You lack the cargo, or loading it would leave under `keep`. |
| `waits for a ship` | Your whole fleet is away. |

You can have ten routes, each trading one good for another. Making one needs no stock, and sends nothing that year. Its ships are ordinary ships of your fleet, and cancelling it doesn't affect one that's under way.

After `autobuild on`, your settlement builds one city, at the usual cost, in each year that it can afford one. No `keep` holds that back. `status` shows that it's on, and `autobuild off` ends it.

No telescope shows your routes or autobuild, and a buyer can't tell a route's ship from any other. Both work while you have no connection, and outlast restarts and crashes.

### What you may have missed
An entry is unconfirmed from when it's first pushed until you send a line on a connection that has already been sent that entry, or a notice that covers it. Any line will do, even an empty one, a typo or `quit`, but the `resume` that signs you in confirms nothing. If any entries are unconfirmed when you return, one notice comes straight after "Welcome back":

    Entries 1 to 3 were sent since you last typed a line. If you missed them, see `journal 1`.

Those entries aren't pushed again. Entries that were never pushed are pushed on your return, and aren't in the notice. This outlasts a restart. After a crash, the notice may cover entries that you had confirmed, but each unconfirmed one is covered or pushed again. If a confirmation can't be saved, your line is still answered. In a galaxy that was saved before there were notices, entries that had been pushed count as confirmed.

A line confirms only what had been sent when it reached the server, so a script that's piped in with `resume` confirms nothing, however long it is. That has these limits:
- If more than 2,048 bytes of yours are waiting when an entry is sent, the server may not be able to tell which lines came first. Then none of them confirms that entry. One that you type after the last reply does.
- The server knows when a line arrives, and not when you sent it. If a script pauses or the network is slow, the lines that arrive later confirm what was sent meanwhile.
- Replies have to be read. A script of megabytes stalls if you read nothing until it has all been sent, and is cut off after a minute.

If the server can't read the entries that it has to push, you stay connected and your lines are answered as usual. You're told once:

    Entries from 1 on can't be sent now, because the server can't read your journal.

Nothing more is pushed on that connection. Those entries stay unconfirmed, and are pushed in order when you return once they can be read.

## Running a server
The galaxy is saved in the folder that `--data DIR` names, which is data by default. `--year 5s` sets how long a year takes, and `--joins-per-day 8` sets how many settlements one address may found in any 24 hours. Connections aren't encrypted, so use a tunnel on a network that you don't trust.

Before you run a server for others, know that:
- **Stars are never freed.** A settlement lasts for good, even if its key is lost or never used. A client that sends `join` and hangs up takes one of the 48 stars.
- **The limit on joins is easy to get round, or to hit.** A restart forgets the counts, and everyone who comes through one tunnel shares one address's limit.
- **Journals can fill the disk.** They're kept for good, and time stops while the disk is full. One player who sends the longest messages as often as allowed, in a full galaxy, writes about half a gigabyte of text a day.
- **Damaged journals may stop time for everyone.** Players still get `ok`, but the year stands still, and the log says `"new year" is stuck`. A restart doesn't mend that, so keep copies of the data folder, made while the server is stopped. To recover:
  1. Stop the server, and find the `.table` file that the log says is damaged.
  2. Put a good copy of that file in the data folder's store/, and start the server. Nothing is lost.
  3. If no copy has a file of that name, replace the whole data folder with your latest good copy, which loses all that has happened since. With no copy at all, begin a new galaxy in an empty folder.
- **An upgrade is one-way.** This build opens an older build's galaxy, but not the other way round, so back it up first.

## What's proved, and what's only tested
Each proof covers one step, such as a command, a letter or a star's yearly turn. That the steps add up over a whole game is only tested. The proofs are about calls that don't panic, and they trust the store's tables, and that a loaded galaxy's letters and light are filed under the right years.

| Subject | Proved | Only tested |
|-|-|-|
| No early news | Commands, yearly turns and all reports but `journal` and `chart` depend only on the year, your own settlement and journal, and the letters and light that are reaching you. Once you've signed in, your connection looks and acts only from your star, and adds nothing to a reply. | `journal`, `chart`, `join`, `resume` and pushed lines give nothing away, and nothing leaks outside a reply. No detour beats the straight line. |
| Letters | A letter is posted once to each star that it's for. By light, it's due after its distance in years, rounded up, and goods are later. In that year it's entered once in the journal of whoever lives there. | It survives crashes, reaches a connection and is acted on. |
| The telescope | Another star is shown as it was when the light left. | No star is left out of what you and your routes see. |
| Standing instructions | They accept only terms that you set and can pay, within their `keep`. The first that applies decides. Each year, every waiting offer lapses or is put to them. | The oldest offer goes first. |
| Goods | A player's goods change only by ships, the harvest, inventing and building. A ship turns for home with the goods that it asked for if it's sold, and otherwise with its cargo. | An old colony or an empty star answers a ship and sends it home. An accepted offer teaches its invention. |
| Routes and autobuild | A route sends one ship on its terms to a nearest buyer, exactly if nothing holds it back. Only that ship's return frees it. Autobuild adds one city exactly if it's on and affordable. Both use your own commands. | Ties are alphabetical, and `routes` gives the right reason. Nobody can tell either from play by hand. |
| The list of ships | A ship is listed as it leaves, and only its own answer or return changes that. A homebound one has the load and year that it was sent home with. | `ships` agrees with `status`, and comes true. |
| The chart | Two letters count as crossed exactly if they were in flight together, in opposite directions. | The right letters are found and drawn. |
| Keys | `resume` opens only the star that's saved for its key. No key is moved, dropped or given to a settled star. | An address can found only its share. |
| Replies | A line that's read as a command gets its reply unless the connection fails. A settlement refuses only for a true reason in NOTES.md, and then changes nothing. | Lines are read as you meant them, and replies are worded correctly. A command over a limit is refused. |
| The rest | | The notice, cut scripts, damaged journals, restarts, older galaxies, the economy and the old colonies work as described. |

Some rules are checked on every call as the server runs. Nothing is saved if time goes back, if a letter is backdated, altered or delivered in the wrong year or not at all, or if a journal loses an entry or gains one from another star or year. A chart also checks that its entries are from your own journal.

`stet prove --list-claims` lists all that's proved, and AGENTS.md says where the tests are.
