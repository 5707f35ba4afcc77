# Thumping for the Middle

A drafting game for one to six players, served over TCP. A dozen melons, A to L, are secretly ranked from 1 (green) to 12 (overripe). Each shopper secretly wants a different rank from 4 to 9, and hunts for it by ear: of two melons, the riper sounds deeper.

    stet build
    tmp/main --listen 127.0.0.1:9000

Each player connects with a line-by-line client, such as `nc 127.0.0.1 9000`, and types:

| Command | What it does |
|-|-|
| `join NAME`, or `join NAME STALL` | Walks up to the stall called `market`, or to one that you and your friends name. |
| `regulars N` | Between rounds, sets how many *regulars* the stall has, from 0 to 5. They're shoppers whom the server plays. |
| `start` | Begins a round with everyone at the stall. Each gets 30 coins. |
| `thump A B` | Tells you which sounds deeper, for 2 coins and your turn. The others see only the pair, and a number for it. |
| `overhear N` | Tells you the answer to any earlier thump, for 1 coin. It needn't be your turn. |
| `overhear N N ...` | Does the same for two to ten thumps, as in `overhear 6 2 4`, for 1 coin each. It's all or nothing, and you need a coin in hand for each different pair that you can't yet work out. |
| `buy A` | Takes a melon on your turn, and ends your shopping. It needs no coins. |
| `look` | Shows the melons, the shoppers and the thumps, with the answers that you know. |
| `odds` | Counts the rankings that fit what you've heard, and gives each melon's chance and *worth*, which is its average prize over those rankings. |
| `help`, `quit` | Lists the commands, or leaves. |

A comparison that follows from what you've heard costs neither coins nor your turn, and isn't announced. That includes one that follows from earlier in the same list. Unless you're the only person at the stall, a turn passes after 90 seconds, and your third missed turn puts you out of the round.

If your connection ends before you buy, you score nothing, and on joining again you can only watch that round. Three silent hours end your connection, even if you're playing alone. Anyone who joins your stall starts the 90-second clock, even if they only watch, so being away for 270 seconds can then put you out. A stall with a secret name keeps strangers away.

Regulars play by the same rules as you, know only what you would in their place, and move at once. If you buy on your first turn, five of them average from about 72 to about 84 points each: the most if you take A or B, and the least if you take one from F to L. Fewer do worse, with less to overhear. A round has room for six shoppers, so regulars leave between rounds when people need their places.

You score 100 for your exact rank, or 30 if you're one off, plus the coins that you have left. When everyone's done, the melons are cut open:

       rank   1  2  3  4  5  6  7  8  9 10 11 12
      green   B  K  H  L  E  F  G  J  A  C  I  D  overripe
    bob wanted rank 7, and bought G, which is rank 7: WISE
      Rankings that fit and made it right: 86,400 of 172,800 (50.0%)
      It was worth 65.0, a good buy.
      Score: 100 + 10 coins = 110
    ann wanted rank 6, and bought E, which is rank 5: LUCKY
      Rankings that fit and made it right: 39,916,800 of 479,001,600 (8.3%)
      It was worth 13.3, a long shot.
      Score: 30 + 30 coins = 60
    bob wins!

A purchase is **wise** if it was worth at least 30, and at least nine tenths as much as the best melon still on the stall. Any other is **lucky** if it won more than it was worth. A wise one that won less is also called unlucky.

## What's proved
The proofs cover a round and the stall where it's played, but not the network. They don't rule out a command crashing or never finishing.

**The round**
- All that any shopper has heard agrees with the round's ranking. No move changes that ranking, or the rank that anyone wants.
- The odds count exactly the rankings that fit what was heard, in all and for each melon at each rank.
- A thump or an overhearing is free, and changes nothing, exactly when every ranking that fits what the shopper has heard gives the same answer. Otherwise that shopper alone pays its price and learns the answer. No other move costs or teaches anything.
- An `overhear` list is heard whole and in order. Each thump in it is free or paid for by that same rule, counting what came earlier in the list.
- A list of two to ten numbers is refused exactly when the player isn't shopping, a number isn't a thump's, or they lack a coin for each different pair that they can't yet work out. So a coin for each number is always enough, and a refusal doesn't depend on the answers that were asked for. If the player has some coins but too few, the refusal holds the number of those pairs and the number of their coins.
- Each paid thump is recorded with the pair that was asked, and that record never changes. Whoever overhears it gets the answer that its thumper got.
- No two shoppers want the same rank, and no melon is sold twice. A purchase changes nothing about another shopper, and is judged against exactly the melons that were unsold at the time.
- Only the shopper whose turn it is can thump or buy. After a paid thump or a purchase, the turn goes to the next in order who's still shopping. The round never refuses a legal move, and a refused one changes nothing.
- Prizes, worth, scores, and whether a purchase was wise or lucky follow the rules above. Whether it was wise doesn't depend on the rank that it turned out to have.
- A deal makes all rankings equally likely, and draws the wishes separately, if the system's random numbers are fair. That `start` uses a fresh deal isn't proved.

**The stall**
- The only move that's made for a player is the one they gave, from their own seat. No command of theirs, nor their joining or leaving, spends another's coins, buys for them, or ends their turn or their shopping. (A second person's joining does start the clock.) Joining under a departed shopper's name doesn't give you their seat.
- A list doesn't take a turn or move the clock. If the round refuses it, nobody else is told anything, and all that changes is the reply to whoever sent it.
- Your odds, the answers in your `look` and your verdict are worked out from what you heard. Putting those into words is only tested.
- Until a round ends, what you're told depends only on your own wish and answers, and on what's public. The results are only made once nobody is shopping.
  - Public means who's there, which of them are regulars, the order of play, whose turn it is, who has run out of time, which pairs are thumped and which thumps are paid for, and each shopper's coins and purchase.
  - The proof also treats everyone's commands as public. So it isn't proved that a free comparison goes unannounced, or that a refused move does, unless it's a list.
  - It says nothing of how long a reply takes, or of what you can infer from what's public (see NOTES.md).
- Everyone who's still shopping is at the stall, and has missed fewer than three turns. During a round the clock runs whenever two or more people are there. Ending a person's overdue turn passes it on, and counts it as missed.

**The regulars**

A regular's move goes through the same code as a person's, so all of the above holds with regulars in the round, and for them too.
- The move that's made for a regular depends only on its own wish and answers, and on what's public. They use no dice.
- Each of its moves either pays for news or buys an unsold melon that's worth the most by what it has heard, so its coins limit how many it makes. The clock never ends its turn.
- Apart from the limit on arrivals, joining succeeds exactly when the stall has fewer than six people and the name is free. Between rounds, a newcomer sends away only as many regulars as are needed to get down to six players. During a round they send none away.
- Between rounds there are at most six people and regulars, and `start` deals all of them in. No move, `start` or `regulars N` removes a person.

## What's only tested
- Reading what players type, which includes skipping telnet's option codes and a byte-order mark at the start, and refusing a list that's too long or holds something other than numbers.
- The wording and layout of what players are shown, including a list's bill, and that each paid thump and overhearing is announced.
- That the stall passes each move on to the round, and tells the player the answer that the round gave.
- The amounts: starting coins, prices, prizes, and how much a wise purchase has to be worth. The proofs take them from the code.
- That a connection reaches its own stall, and is sent what the stall tells it.
- That others can't cut you off by flooding you with news, and that no command holds up the other stalls for long.
- That during a flood from 200 connections at other stalls, you can join within two seconds and have your results within five. It's tested with every command, and with a flood that keeps reconnecting.
- That a client who sends lines nonstop gets every answer in order, though it may have to wait, and that twenty pasted lines take under half a second while 200 connections pipe `odds`. They can take a second or more in a flood that keeps reconnecting.
- That the server ends a turn after 90 seconds and puts you out no sooner than your third miss, that a free thump doesn't buy time, and that a round of silent shoppers ends by itself.
- That three silent hours end a connection.
- That the server takes a regular's turn within a second, and gives the results within five once no person is shopping, without holding up other stalls. Both times are promised for up to 100 stalls finishing at once, and the results are timed with that many stalls of five regulars. More take longer: the last results took up to about 8 seconds for 1,000 stalls, and 19 for 3,000.
- That regulars both thump and overhear, and that five average at least 70 when you buy A on your first turn. The rest of the range was measured by hand.
- How many regulars `regulars N` leaves, their names, the order in which they leave, how many leave after the results, and that a change counts as an arrival.
- Winners and ties, that each player is as likely to go first, dropped connections and shutdown.

The rules are in src/round.stet, the counting in src/odds.stet, the verdicts in src/verdict.stet, the regulars' choices in src/regular.stet and the proof of secrecy in src/stall_secrecy.stet and src/stall_list_secrecy.stet. test/play.py plays six-shopper rounds against the built server, recounts the odds by itself, times the commands, and plays 200 rounds against regulars.
