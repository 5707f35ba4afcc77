# Thumping for the Middle

This is a game for one to six players, who reach its server with a plain line-by-line client. A dozen melons, A to L, are secretly ranked from 1 (green) to 12 (overripe). Each shopper secretly wants a different rank from 4 to 9, and hunts for it by ear: of two melons, the riper sounds deeper.

## Play a first round
Build the server and start it:

    stet build
    tmp/main --listen 127.0.0.1:9000

In another terminal, connect with `nc 127.0.0.1 9000`. Here is a short round against two *regulars*, who are shoppers that the server plays. Type what follows each `>`, and wait for `Your turn` before you thump or buy. Lines are left out at each `...`.

    > join ann
    You're at the market stall. Here now: ann.
    ...
    > regulars 2
    mabel arrives.
    otis arrives.
    > start
    A dozen fresh melons, A to L, are laid out. Order of play: ann, otis, mabel.
    You want rank 4 (1 is the greenest, and 12 the most overripe).
    You have 30 coins. Try `thump A B`, or `help`.
    Your turn: thump two melons, or buy one.
    > thump A B
    #1: ann thumps A and B.
    A sounds deeper than B, so it's riper. You have 28 coins left.
    ...
    #2: otis thumps C and D.
    ...
    Your turn: thump two melons, or buy one.
    > overhear 2
    ann overhears #2.
    C sounds deeper than D, so it's riper. You have 27 coins left.
    > odds
    Rankings that fit what you've heard: 119,750,400
    melon  has rank 4 in  chance  worth
        B     14,515,200   12.1%   19.3
    ...
    > buy A
    ann buys A.
    ...
    The melons are cut open!
       rank   1  2  3  4  5  6  7  8  9 10 11 12
      green   J  I  L  B  H  A  G  E  D  C  K  F  overripe
    ...
    ann wanted rank 4, and bought A, which is rank 6: NEITHER WISE NOR LUCKY
      Rankings that fit and made it right: 5,443,200 of 119,750,400 (4.5%)
      It was worth 7.2, but B was worth 19.3.
      Score: 0 + 27 coins = 27
    otis wins!
    Type `start` for another round.

These commands work on any deal. The order of play, your rank, the answers and the regulars' moves will vary, and so will the thumps' numbers, the odds and the results. If #2 is your own thump, overhearing it is free. To do better than ann, thump for longer, and buy the melon that `odds` puts first.

## The rules
| Command | What it does |
|-|-|
| `join NAME [STALL]` | Takes you to the stall called `market`, or to one that you and your friends name. |
| `regulars N` | Sets the number of regulars, from 0 to 5, between rounds. |
| `start` | Begins a round with everyone at the stall. Each gets 30 coins. |
| `thump A B` | Tells you which sounds deeper, for 2 coins and your turn. The others see only the pair and its number. |
| `overhear N` | Tells you the answer to an earlier thump, for 1 coin. It needn't be your turn. |
| `overhear N N ...` | Does the same for two to ten thumps. If a number isn't a thump's, or you might not afford them all, you hear none. |
| `buy A` | Takes a melon on your turn, and ends your shopping. It needs no coins. |
| `look` | Shows the melons, the shoppers and the thumps, with the answers that you know. |
| `odds` | Gives each melon's chance and *worth*, which is its average prize over the rankings that fit what you've heard. It's free at any time in your round. |
| `help`, `quit` | Lists the commands, or leaves. |

A comparison that follows from what you've heard, even earlier in the same list, costs neither coins nor your turn, and isn't announced.

You score 100 for your exact rank, or 30 if you're one off, plus the coins that you have left. A purchase is **wise** if it was worth at least 30, and at least nine tenths as much as the best melon still on the stall. Any other is **lucky** if it won more than it was worth, and a wise one that won less is unlucky.

Regulars play by your rules, and know only what you would in their place. They thump and overhear, and then buy the melon that's worth the most to them. Five of them average at least 70 points each, and fewer do worse, with less to overhear.

### How a round can be lost
- If your connection ends before you buy, you score nothing, and on joining again you can only watch that round. Three silent hours end your connection, even if you're playing alone.
- Unless you're the only person at the stall, a turn passes after 90 seconds, and your third missed turn puts you out. Anyone who joins starts that clock, even if they only watch, so being away for 270 seconds can then put you out. A stall with a secret name keeps strangers away.

## What's proved
The compiler proves these for every deal and every move, for people and regulars alike.

- Every answer agrees with one ranking, which never changes. Your odds count exactly the rankings that fit what you heard.
- A comparison is free exactly when it follows from what you've heard. Otherwise you alone pay for it. A list is heard whole, or is refused with nothing changed.
- Until the round ends, what you're told depends only on your own wish and answers, and on what's public. So does the move that a regular chooses.
- Nobody else can take your turn or spend your coins. No two shoppers want the same rank, and no melon is sold twice.
- Scores and verdicts follow the rules above, and whether you were wise doesn't depend on how the melon turned out.
- During a round, the clock runs whenever two or more people are at the stall. A regular never keeps a person out, and each of its moves pays for news or buys its best melon.
- All rankings are equally likely in a deal, if the system's random numbers are fair.

The proofs have limits. They cover a round and its stall, but not the network, and they don't rule out a command crashing or never finishing. They take the prices, prizes and other amounts from the code, and don't show that `start` uses a fresh deal.

The proof of secrecy takes as public who's there, the turns, the pairs that are thumped, which thumps are paid for, and everyone's coins and purchases. It also takes everyone's commands as public, so it doesn't show that a free or refused move goes unannounced, except for a refused list. It says nothing of how long a reply takes, or of what a rival can infer from what's public.

## What's only tested
Tests cover the reading of commands, the wording of replies, and each move's way from your connection to the round and back. They also cover the amounts, winners and ties, a fair order of play, how regulars come and go, how well five of them score when you buy at once, the 90-second and three-hour timers, dropped connections and shutdown. Scripts play against the built server, and recount its odds by themselves. These times are only tested too:

- No command holds up other stalls for long.
- A regular moves within a second, and the results come within five once no person is shopping. That holds for up to 100 stalls finishing at once. More take longer, such as 8 seconds for 1,000 stalls.
- While 200 connections flood other stalls, you can join within two seconds and have your results within five. Twenty pasted lines take under half a second, but can take a second or more in a flood that keeps reconnecting.

NOTES.md has the finer rules, and AGENTS.md says where things are in the code.
