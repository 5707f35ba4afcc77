# Notes

## Open questions about the spec
None.

## Rules that must always hold
1. Every thump that I hear, or overhear, agrees with one ranking, which never changes during the round.
2. My odds count exactly the rankings that fit what I heard.
3. I'm never charged for a comparison that already follows from my earlier ones.
4. Nobody is told my thump's answer unless they overhear it, and nobody is told the ranking or the rank that I want until the round is over.
5. No other shopper wants my rank, and no melon is sold twice.
6. My purchase is judged wise by what I had heard, and never by how it turned out.
7. Nobody takes my turn, and a shopper who vanishes or falls silent can't hold up the round for good.
8. A regular never cheats. What it does depends only on its own wish, what it has heard, and what every player can see. It never uses the ranking, another's wish or another's answers, even another regular's.
9. Every rule that holds for a person's round holds with regulars in it, for them as well.
10. A regular never keeps a person out of a seat at a stall or in a round, and never holds up a round.
11. A refused `overhear` list changes nothing, and nobody else is told of it. Its words depend only on what I already knew.
12. `overhear N` with one number is never answered as a list. It gets one line, as in `D sounds deeper than C, so it's riper. You have 23 coins left.`
13. A flood at other stalls doesn't keep me from joining or playing.

## Other rules
- Nothing is saved, and there are no accounts. Scores don't carry over between rounds.
- Anyone who knows a stall's name can join it, and nobody can lock it or send a person away. A secret name is the way to be private.
- Capitals make no difference. A name is 1 to 16 ASCII letters or digits, and is unique at its stall.
- A stall holds six people. Whoever comes during a round watches it, and plays in the next.
- A stall lets in 30 arrivals at once, and then one every two seconds, so that announcing them can't swamp its shoppers. Each change in the number of regulars counts as one, and is refused in the same way. Their leaving to make room doesn't count.
- Any person at a stall can set its regulars between rounds, to at most six people and regulars in all. It begins with none, and they stay from round to round. Asking for the number that's there changes nothing, and only the asker gets a reply, which isn't a refusal unless a round is under way.
- A new regular takes the first of mabel, otis, pearl, rufus, vera and walt that nobody at the stall has, and the newest leaves first. They're announced as people are, and `Here now:` lists them after the people, each as `mabel (regular)`.
- When people and regulars are more than six, regulars leave until there are six: at once between rounds, or else just after the results. They don't come back unasked.
- Regulars aren't company for the clock. When the last person leaves, the stall closes, with its regulars and any round.
- A regular moves within a second of its turn coming, and never misses one. Once no person is shopping, the results come within five seconds. Both times hold for up to 100 stalls finishing at once, and more take longer. Regulars don't make players at other stalls wait noticeably.
- A regular thumps and overhears, and buys an unsold melon that's worth the most by what it has heard. Five in a round average at least 70 points each. They use no dice, and reading their moves is part of the game.
- `help` gives the `regulars` command, and so does the hint that `join` and `look` show between rounds.
- The order of play is drawn afresh for each round.
- A shopper who disconnects, or is put out, before buying scores nothing and can't return to that round. One who has bought keeps their score.
- Everyone sees who pays to overhear which thump, and each shopper's coins until they buy or go home. A free comparison isn't announced or numbered. What you can infer from a rival's paying is part of the game, so rule 4 is about what the server says.
- An `overhear` list is heard in the order typed. A thump in it is free if it follows from what the shopper has heard by then, as a repeat does.
- A list is refused whole if it has over ten numbers, if anything in it isn't a thump's number, or unless the shopper has a coin for each different pair in it that they can't yet work out, even if one would turn out free.
- A list that's refused for want of coins gets `! That list needs 3 coins in hand, and you have 2. Try a shorter one.`, where the first number counts those pairs. A shopper with no coins gets `! You can't afford that. ...`, as for a thump or a single `overhear`.
- A list gets one announcement, of the thumps that were paid for, or none if all were free. The shopper then gets a line for every number typed, and the bill.
- A shopper can see their odds at any time, for nothing. They use only what that shopper heard, and not what could be guessed from the others' moves.
- A sold melon can't be thumped, but its earlier thumps can be overheard. Its rank stays secret until the end, and it still counts in the odds.
- Chances and worths are shown rounded down. Verdicts use the exact numbers.
- Equal scores tie, and a round with one shopper names no winner.
- A refusal begins with `! `. Before `join`, a line that isn't a command or is over 256 bytes ends the connection. After it, such a line is only refused.
- At the start of a connection's first line, one UTF-8 byte-order mark and any telnet option codes before or after it are ignored, and not answered. A code is byte 255, one from 251 to 254, and any but a newline. They count toward the line's 256 bytes.
- Under a flood of 200 connections, a newcomer has the greeting and the reply to `join` within two seconds, and other stalls' results still come within five.
- A connection may send 25 lines at once, and then one a second. While it's over that pace, or has more than 25 lines waiting, its lines take turns with those of every other such connection. None is refused for that, and each is answered in order.
- A connection ends after 5 silent minutes before `join`, or 3 silent hours after it, or when it's 64 KB behind in reading.
