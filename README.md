# Greetings at Light Speed
A trading galaxy where news travels no faster than light. It's a TCP server, and players need only a line-by-line client such as `nc`.

    stet build
    tmp/main --listen 127.0.0.1:7000
    nc 127.0.0.1 7000      # in another terminal

The galaxy is saved in `--data DIR` (data by default). `--year 5s` sets how long a year takes, and `--joins-per-day 8` how many settlements one address may found. Connections aren't encrypted, so use a tunnel on a network that you don't trust.

## Playing
`join NAME` founds a settlement at a random free star, and gives you a key. `resume KEY` brings you back. `help` lists the commands.

Your star yields one of four goods, and you can invent only that good's three inventions. A city takes all four goods, so growing means trading. Twelve of the sixty stars hold old colonies, which answer greetings and trade, until a revolution changes their minds. The other stars are for players.

    join New Hope
    broadcast Is anyone out there?
    telescope
    telescope Sol
    standing accept any for any
    chart Sol

At a grain star, you might go on:

    invent genetics
    offer Atria genetics for robotics
    ship Atria 10 grain for 10 ore

Greetings, offers of inventions and all answers go by light. Goods go by ship, at a third of that speed until you learn better drives. An offer waits 30 years for `accept`, `decline` or a standing instruction. The telescope shows each settlement's instructions too, but they may be gone by the time your ship gets there. The chart shows which letters passed each other:

    entry  left  due  time runs this way
        1     0    4  >>>>....            greeting  crossed #3
        3     3    7  ..<<<<..            greeting  crossed #1
        4     4    8  ....<<<<            greeting

A reply's last line begins with `ok` or `no:`. Journal entries begin with `#`, and are sent as they happen.

## What's proved
- A distance is the straight line, rounded up to whole light-years. A letter by light is due exactly that many years after it leaves, and goods are always later.
- The telescope looks up another star's portrait for exactly that many years ago. Recording the portraits is only tested.
- A command changes no settlement but its own.
- Standing instructions accept only terms that one of them allows for that sender, only if the settlement can pay, and never for an invention that it knows. They don't pass over such a trade in silence, and decline only if one of them says to. Which comes first is only tested.
- Loading a ship, receiving a letter and answering an offer neither make nor lose goods. A ship turns for home with the price if it was accepted, and otherwise with its cargo. Carrying it between those steps is only tested.
- Two letters in opposite directions count as crossed exactly if they were in flight together. Finding and drawing them is only tested.

## What's checked on every change
Nothing is saved if time goes back, if a letter is backdated, altered, overdue or taken out of space in the wrong year, or if a journal loses an entry or gains one from another star or year.

## What's only tested
- That no reply gives early news. Pairs of random games that differ at one star have to look the same from other stars, in every report and refusal, until its light arrives.
- That each letter arrives exactly once: in random games, through simulated crashes and disk faults, and on the built server with every star settled.
- Keys, the economy, the old colonies and the wording of reports.
