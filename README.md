# Greetings at Light Speed
This is a trading game for up to 48 players, in a galaxy where news travels no faster than light. Each player has a settlement at a star, and grows it by greeting the neighbors, swapping inventions and sending slow ships. You see every other star as it was when its light left, so a colony may have changed its mind by the time your ship gets there.

The game is a TCP server, and a player needs only a line-by-line client such as `nc`.

## A first trade
Build the server and start it. A year usually takes five seconds, but this makes it one, so that you won't wait long.

    stet build
    tmp/main --listen 127.0.0.1:7000 --year 1s

Open two more terminals, one for Ann and one for Bo, and run `nc 127.0.0.1 7000` in each. Below, `>` marks a line that you type, without the `>`.

**Your stars, goods, keys and years will differ,** since each player gets a random star and time keeps passing. Where Ann's `ice` and Bo's `ore` and `hamal` appear, type the goods and the star that your own players were given.

Ann founds a settlement, and is shown its status. Her star yields ice.

    GREETINGS AT LIGHT SPEED
    A trading galaxy where all news is old news.
      join NAME     found a settlement
      resume KEY    return to yours
    > join Ann
    You have founded Ann at Achernar.
    Keep this line, which is your only way back: resume 3f9c0a7be1d24c58a6e07b91c4d8f265
    Type `help` to see what you can do.
    settlement   Ann at Achernar
    cities       1, and the next takes 10 of every good
    harvest      2 ice a year, up to 200
    stock        0 ore, 30 ice, 0 grain, 0 spice
    inventions   none
    ships        3 of 3 at home
    ships' pace  3 years a light-year
    offers       0 waiting
    ok, year 400

In the other terminal, type `join Bo`. He gets Hamal, which yields ore. He leaves a standing instruction to buy ice with it, one for one:

    > standing accept 1 ice for 1 ore
    ok, year 400

Ann sends him a ship, and checks where it is:

    > ship hamal 10 ice for 10 ore
    #1 year 400, to Hamal (due 412): your ship will offer 10 ice for 10 ore
    ok, year 400
    > ships
    Hamal 10 ice for 10 ore, left 400: outbound, due 412
    ok, year 400

Now wait. Hamal is only 4 light-years from Achernar, but between the farthest stars the round trip takes four minutes. When the ship lands, Bo sees his instruction answer it:

    #1 year 412, from Achernar (sent 400): their ship offers 10 ice for 10 ore (`accept 1`)
    #2 year 412, to Achernar (due 416): their offer of 10 ice for 10 ore is accepted
    #3 year 412, to Achernar (due 424): their ship leaves with 10 ore

The answer travels by light, so Ann hears of the sale before her ship is home:

    #2 year 416, from Hamal (sent 412): your offer of 10 ice for 10 ore is accepted
    #3 year 424, from Hamal (sent 412): your ship is home with 10 ore

Her `status` now has the 10 ore. She can leave with `quit`, and come back with the `resume` line that she was given.

## Playing
`help` lists the commands. Your star yields one of four goods, and you can invent only that good's three inventions. A city takes all four goods, so growing means trading.

You can also play alone. Twelve of the sixty stars hold old colonies, which answer greetings and trade, until a revolution changes their minds. `telescope` lists the stars with the nearest first, and `telescope sol` shows the terms that Sol would accept. Those are its standing instructions, which may be gone by the time your ship gets there.

Greetings, offers of inventions and all answers go by light. Goods go by ship, at a third of that speed until you learn better drives. An offer waits 30 years for `accept`, `decline` or a standing instruction. `chart STAR` shows which of your letters with that star passed each other:

    entry  left  due  time runs this way
        1     0    4  >>>>....            greeting  crossed #3
        3     3    7  ..<<<<..            greeting  crossed #1
        4     4    8  ....<<<<            greeting

A reply's last line begins with `ok` or `no:`. Journal entries begin with `#`, and are sent as they happen. End every line with a newline. If a script's last line has none, it may have been cut short, so it isn't run, and gets `no: that line had no newline, so nothing was done`.

### Where your ships are
`ships` lists each of your ships that's away, in the order that they left, whether you or a route sent it:

    Hamal 5 ice for 20 ore, left 400: homebound with 20 ore, due 424
    Polaris 10 ice for 10 grain, left 420: outbound, due 435

| The line ends | When |
|-|-|
| `outbound, due YEAR` | It hasn't reached the star. YEAR is when it will. |
| `awaiting an answer` | It has reached the star, and no answer has reached you. |
| `homebound with LOAD, due YEAR` | You've heard that it has turned for home, sold or unsold. YEAR is when it will be home. |

The answer comes by light, so a ship that's `awaiting an answer` may already have turned. It keeps the pace that it left with, and is off the list from the year that it comes home. Ships that left before the server had this command are counted in a last line, such as `Not listed: 2`.

### While you're away
A route sends ships for you, one at a time, to a star that your telescope shows buying. As with `ship`, what you give comes first. At a grain star, you might type these:

    route Atria 10 grain for 10 ore
    route any 30 grain for 20 ice keep 50 until 100
    routes
    route cancel 1

A buyer is another star whose standing instructions, as you see them this year, would accept those terms from you. Its stock can't be seen, so it may turn out unable to pay. A named route considers only its star, and `any` takes the nearest buyer, with ties in alphabetical order. Once a ship is home unsold, its route avoids that star for 50 years.

Each year, after your standing instructions and autobuild, your routes are tried in number order. `routes` gives the first thing that holds each one back, or else `ready`:

| `routes` says | When |
|-|-|
| `left for STAR in year Y` | This route's last ship isn't home. |
| `has enough` | You have at least `until` of the good that it buys. |
| `sees no buyer` | It has no buyer. |
| `waits for cargo` | You lack the cargo, or loading it would leave under `keep`. |
| `waits for a ship` | Your whole fleet is away. |

You can have ten routes, each trading one good for another. Making one needs no stock, and sends nothing that year. Its ships are ordinary ships of your fleet, and cancelling it doesn't affect one that's under way.

After `autobuild on`, your settlement builds one city, at the usual cost, in each year that it can afford one. No `keep` holds that back. `status` shows that it's on, and `autobuild off` ends it.

No telescope shows your routes or autobuild, and a buyer can't tell a route's ship from any other. Both work while you have no connection, and outlast restarts and crashes.

### What you may have missed
An entry is unconfirmed from when it's first pushed until you send a line on a connection that has already been sent that entry, or a notice that covers it. Any line will do, even an empty one, a typo or `quit`, but the `resume` that signs you in confirms nothing. If any entries are unconfirmed when you return, one notice comes straight after "Welcome back":

    Entries 1 to 3 were sent since you last typed a line. If you missed them, see `journal 1`.

Those entries aren't pushed again. Entries that were never pushed are pushed on your return, and aren't in the notice. This outlasts a restart. After a crash, the notice may cover entries that you had confirmed, but each unconfirmed one is covered or pushed again. If a confirmation can't be saved, your line is still answered. In a galaxy that was saved before there were notices, entries that had been pushed count as confirmed.

A line confirms only what had been sent when it reached the server, so a script that's piped in with `resume` confirms nothing, however long it is. That has these limits:
- If more than 2,048 bytes of yours are waiting when an entry is sent, the server may not be able to tell which lines came first. Then none of them confirms that entry. One that you type after the last reply does.
- The server knows when a line arrives, and not when you sent it. If a script pauses or the network is slow, the lines that arrive later confirm what was sent meanwhile.
- Replies have to be read. A script of megabytes stalls if you read nothing until it has all been sent, and is cut off after a minute.

If the server can't read the entries that it has to push, you stay connected and your lines are answered as usual. You're told once:

    Entries from 1 on can't be sent now, because the server can't read your journal.

Nothing more is pushed on that connection. Those entries stay unconfirmed, and are pushed in order when you return once they can be read.

## Running a server
The galaxy is saved in the folder that `--data DIR` names, which is data by default. `--year 5s` sets how long a year takes, and `--joins-per-day 8` sets how many settlements one address may found in any 24 hours. Connections aren't encrypted, so use a tunnel on a network that you don't trust.

Before you run a server for others, know that:
- **Stars are never freed.** A settlement lasts for good, even if its key is lost or never used. A client that sends `join` and hangs up takes one of the 48 stars.
- **The limit on joins is easy to get round, or to hit.** A restart forgets the counts, and everyone who comes through one tunnel shares one address's limit.
- **Journals can fill the disk.** They're kept for good, and time stops while the disk is full. One player who sends the longest messages as often as allowed, in a full galaxy, writes about half a gigabyte of text a day.
- **Damaged journals may stop time for everyone.** Players still get `ok`, but the year stands still, and the log says `"new year" is stuck`. A restart doesn't mend that, so keep copies of the data folder, made while the server is stopped. To recover:
  1. Stop the server, and find the `.table` file that the log says is damaged.
  2. Put a good copy of that file in the data folder's store/, and start the server. Nothing is lost.
  3. If no copy has a file of that name, replace the whole data folder with your latest good copy, which loses all that has happened since. With no copy at all, begin a new galaxy in an empty folder.
- **An upgrade is one-way.** This build opens an older build's galaxy, but not the other way round, so back it up first.

## What's proved
The proofs take the store's word for how its tables behave, and are about calls that don't panic. Each covers one step, such as a command, a letter or a star's yearly turn. Throughout, these are only tested:
- That the steps add up over a whole game: no news comes early, no goods go missing, a route never has two ships away, and `ships` comes true.
- That your line is read as you meant it, and that a reply's words and numbers are right.
- That your settlement acts on every letter that reaches it. It's proved to keep any goods that they bring.
- That an old colony or an empty star answers your ship and sends it home. An empty star is proved to send back any goods.

**No early news** (src/locality.stet, `talk.attend`, and the limits in package.stet)
- What a command does, sends and replies depends only on the year and on your own settlement and journal. A star's yearly turn also depends on the letters that arrive and, if it has routes, on the light that's reaching it.
- A report depends only on the year, your own settlement and journal, and the light that's reaching you. For `journal` and `chart`, only the next rule is proved.
- Once you've signed in, your connection reads only your star's settlement, journal and telescope, and acts only there. Before then, it can only `join` or `resume`.
- Nothing is added to a reply. Apart from replies, you're sent only journal entries, the notice, and words about a typo, an outage or leaving.
- Those last two rules wouldn't stop a programmer from making a field of the galaxy public, such as its count of letters, and leaking it outside a reply. Only tests look for that.
- A command changes no settlement but its own, adds only to its own journal, and sends only letters from its own star. If it's refused, it changes nothing. A new year does nothing to a settlement or its journal but that star's own turn.

**Letters**
- A distance is the straight line, rounded up to whole light-years. A letter by light is due exactly that many years after it leaves, and goods are always later.
- A greeting, an offer or a ship leaves for the star that its command names, with that command's words or terms.
- Whatever a settlement sends goes in its journal once, and is posted once to each star that it's for.
- A new year takes out of space just the letters that are due in it, and enters each one once in its recipient's journal, if anyone lives there. Surviving a crash and reaching a connection are only tested.

**The telescope**
- Each year's light shows each star's name, cities, inventions and instructions as that year ended, or that nobody lived there. Later years leave it unchanged until it has passed every star.
- The telescope looks up another star's light from exactly as many years ago as it's distant. That no star is left out of what you and your routes see is only tested.

The telescope and the delivery of letters rely on light and letters being filed under the right years. That's proved of a new galaxy and of every change to one, and isn't checked when saved data is loaded.

**Standing instructions**
- They accept only terms that one of them allows for that sender, only if the settlement has the whole price and the trade leaves it what it was to keep, counting what the ship brings, and never to get an invention that it already knows. They decline only if one of them says to, and the first that applies decides.
- Each year, every waiting offer lapses or is put to the settlement's own instructions, with its stock and inventions as they are at that moment. The verdict is what's carried out and sent. That the oldest offer goes first is only tested.
- So a player's yearly turn never accepts worse terms than they set, and never changes their instructions.
- A new instruction goes at the end of the list. `standing cancel N` removes just the Nth and keeps the rest in order, and no other command changes them.

**Goods**
- No command makes goods, and only inventing and building use them up. In a yearly turn, a player's goods change only by what ships bring and take, by a harvest of their own star's good, and by the cost of a city that's built.
- A ship turns for home with the goods that it asked for if its offer was accepted, and otherwise with its cargo.

**Routes and autobuild** (src/steward.stet and src/routes.stet)
- A player's turn does standing instructions, then autobuild, and then tries each route once, in the order that they were made. Routes are given just their own settlement and what its telescope shows that year.
- Autobuild adds one city exactly if it's on and the city can be afforded, at the usual cost, and changes nothing else.
- A route sends one ship exactly if its last is home, its stock is under `until`, it can load without going under `keep`, the fleet has room and it sees a buyer. The ship has the route's terms, and no buyer is nearer. That ties are alphabetical, and which reason `routes` gives, are only tested.
- Both act through the owner's own `build` and `ship` commands, so a route's ship is the one that `ship` would have sent.
- No letter frees a route to send again but its own ship's homecoming, and no command changes a route but by cancelling it.

**The list of ships** (src/voyages.stet, `Settlement.obey` and `Settlement.receive`)
- A ship that leaves goes at the end of its settlement's list, with its star, its terms and the years that it leaves and lands. No other command changes the list. That `ships` and `status` show the same ships as away is only tested.
- No letter changes a ship's line but its own answer, which makes it homebound, and its own homecoming, which takes it off the list.
- A homebound ship is listed with the load that it was sent home with and the year that it's due, which is later than its answer arrives.

**Keys**
- `join` saves the hash of the key that it hands out, and `resume` opens only the star that's saved under a key's hash. No change gives a key to a star that's already settled, or moves or drops one.

**Replies**
- Once a command has been carried out or refused, its reply is sent unless the connection fails, even if the journal then can't be read.
- Once a line has been read as a command, it gets `ok`, its settlement's refusal or word that the server couldn't save. A settlement refuses only for a true reason that NOTES.md gives for that command.
- Only greetings, offers and broadcasts count toward the year's five messages, and that count starts again each year. A broadcast puts off the next for five years, and a place in the fleet is taken only by a ship, until it comes home. That a command over one of those limits is refused is only tested.

**The chart**
- Two letters in opposite directions count as crossed exactly if they were in flight together. Finding and drawing them is only tested.

## What's checked as it runs
- Nothing is saved if time goes back, if a letter is backdated, altered, overdue or taken out of space in the wrong year, or if a journal loses an entry or gains one from another star or year.
- Each chart checks that the entries it found are from its own star's journal.

## What's only tested
- That no early news builds up over the years, as it might through the order of letters that arrive together. Pairs of random games have to give the same reports and refusals until the light of their differences arrives, at distances of up to 39 light-years. They try every kind of request.
- That the real server's replies give nothing away. A player types every kind of request, and meets every refusal but that of an unreadable journal, in a game with distant strangers and in one without. She has to be sent the same bytes in both.
- That what `join` and `resume` say gives nothing away, apart from the two refusals that NOTES.md allows a newcomer. The real server is run with and without distant strangers, and has to send a player the same bytes on joining, on returning and in pushed lines.
- That no detour is quicker than the straight line, for every three stars.
- That each letter arrives exactly once through simulated crashes and disk faults, and on the built server with every star settled.
- That the notice has just the unconfirmed entries. The real server is checked against a model over random comings and goings and scripts of any shape, and through simulated crashes and disk faults.
- That a script which is cut at any byte has just its whole lines run, and gets word of the rest.
- That the built server's replies say what was done when its journals are damaged, and that a player whose entries can't be read is told once, can play, and is pushed them after a repair.
- That nobody can tell routes or autobuild from play by hand. In long random games, a model types `ship` and `build` in a second galaxy, and every player has to get the same journal, offers, telescope and charts in both.
- That routes and autobuild outlast restarts, simulated crashes and disk faults, and that a galaxy from before routes opens with its ships under way.
- That `ships` has each ship that's away once, and comes true. In long random games, each year's list is checked against `status`, and against the journal once every ship is home. It also has to outlast restarts, simulated crashes and failed writes, and count the ships in galaxies that two earlier builds saved.
- That the chart has the right letters and crossings, against a plain model.
- That a line which `help` allows is read as a command, and that the store turns none away while its disk works. In long random games, the real server has to refuse just what a model of NOTES.md does.
- The limits on joins, the economy, learning an invention from an accepted offer, the old colonies and the wording of reports.
