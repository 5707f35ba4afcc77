# Notes

## Rules that must always hold
1. Every thump that I hear, or overhear, agrees with one ranking, which never changes during the round.
2. My odds count exactly the rankings that fit what I heard, and use nothing that could be guessed from the others' moves.
3. I'm never charged for a comparison that already follows from my earlier ones.
4. Nobody is told my thump's answer unless they overhear it, and nobody is told the ranking or the rank that I want until the round is over. This is about what the server says. What a rival can infer from my moves is part of the game.
5. No other shopper wants my rank, and no melon is sold twice.
6. My purchase is judged wise by what I had heard, and never by how it turned out.
7. Nobody takes my turn, and a shopper who vanishes or falls silent can't hold up the round for good.
8. A regular never cheats. What it does depends only on its own wish, what it has heard, and what every player can see. It never uses dice, the ranking, another's wish or another's answers, even another regular's.
9. Every rule that holds for a person's round holds with regulars in it, for them as well. A regular never misses a turn or holds up a round, and regulars don't make other stalls wait noticeably.
10. A regular never keeps a person out of a seat at a stall or in a round. When people and regulars are more than six, regulars leave until there are six: at once between rounds, or else just after the results. They don't come back unasked.
11. An `overhear` list is heard whole, in the order typed, or else refused whole. A refusal changes nothing, nobody else is told of it, and its words depend only on what I already knew. So I need a coin for each different pair that I can't yet work out, even if one would turn out free. If I have too few, I'm told how many I need and have, and if I have none, I get the same refusal as for a thump. A list that's heard gets one announcement, of the thumps that I paid for, if any. I then get a line for every number typed, and the bill.
12. A flood at other stalls doesn't keep me from joining or playing. A connection may send 25 lines at once, and then one a second. While it's over that pace, or has more than 25 lines waiting, it shares one slow lane with every other such connection. No line is refused for that, and each is answered in order.

## Other rules
**Stalls**
- Nothing is saved, and there are no accounts. Scores don't carry over between rounds.
- Anyone who knows a stall's name can join it, and nobody can lock it or send a person away. It holds six people. Whoever comes during a round watches it, and plays in the next.
- When the last person leaves, the stall closes, with its regulars and any round.
- A name is 1 to 16 ASCII letters or digits, and is unique at its stall. Capitals make no difference, in names or in commands.
- A stall lets in 30 arrivals at once, and then one every two seconds, so that announcing them can't swamp its shoppers. Each change in the number of regulars counts as one, and is refused in the same way. Their leaving to make room doesn't count.

**Regulars**
- A stall begins with no regulars, and they stay from round to round. Any person there can set their number, up to six people and regulars in all. Asking between rounds for the number that's there only gets the asker a reply, which isn't a refusal.
- A new regular takes the first of mabel, otis, pearl, rufus, vera and walt that nobody at the stall has, and the newest leaves first. They're announced as people are, and `Here now:` lists them after the people, each as `mabel (regular)`.
- Between rounds, `join` and `look` show a hint that gives the `regulars` command, as `help` does.

**Rounds**
- The order of play is drawn afresh for each round.
- A shopper who is put out scores nothing, and can't return to that round. One who leaves after buying keeps their score.
- Everyone sees who pays to overhear which thump, and each shopper's coins until they buy or go home. A free thump gets no number.
- A sold melon can't be thumped, but its earlier thumps can be overheard. Its rank stays secret until the end, and it still counts in the odds.
- Chances and worths are shown rounded down. Verdicts use the exact numbers.
- Equal scores tie, and a round with one shopper names no winner.

**Connections**
- A refusal begins with `! `. Before `join`, a line that isn't a command or is over 256 bytes ends the connection. After it, such a line is only refused.
- At the start of a connection's first line, one UTF-8 byte-order mark and any telnet option codes before or after it are ignored, and not answered. A code is byte 255, one from 251 to 254, and any but a newline. They count toward the line's 256 bytes.
- A connection ends after 5 silent minutes before `join`, or when it's 64 KB behind in reading.
