# Reviews

## 2027-01-08, at 5c157f2
**No bug found.** All of this was tried on the built server:
- 3,089 random rounds of one to six people, with about 190,000 lists, against a separate model. Answers, bills, refusals, announcements, `look`, `odds`, verdicts, scores and ties all matched, and nobody else was told of a refused or free move.
- Odd input: huge, negative, signed and repeated numbers, eleven numbers, bad UTF-8, CRLF, lines of 256, 257 and 100,000 bytes, a line split around news, and piped commands.
- 80 clients joining, playing and dropping at once at 25 stalls, which left nobody behind. Eight kinds of flood, which delayed another stall's `look` by at most 3 ms. The limit on arrivals, and a shutdown during a round.
- The 90-second turn (a list buys no time), the third missed turn and the five silent minutes before `join`, in real time. The three silent hours and the 64 KB limit weren't tried.
- Five regulars against 41 ways of playing, in 1,500 rounds each. They averaged 71 to 83 after a first-turn purchase, and never under 71 (each figure is good to about 1 point).

**For the owner to decide.** These are gaps that README.md or NOTES.md names, and that could hurt a player:
1. **A list that the shopper could pay for can be refused.** With 2 coins, and thumps #2 of A and B, #4 of B and C and #6 of A and C, `overhear 2 4 6` got `You can't afford that.` Then `overhear 6 2` cost 2 coins, and `overhear 4` was free. The advice doesn't say that a shorter list would do. This is the second open question in NOTES.md.
2. **A list isn't always announced as typed.** `overhear 6 2 4`, with #2 known, was announced as `ann overhears #6 and #4.` and cost 2 coins, where the ticket says a coin for each. This is the first open question.
3. **A stranger can put a lone player on the clock.** ann had no time limit among five regulars. eve joined and typed nothing, and 270 seconds later ann, who was away, was out with no score. Six silent connections also fill `market`, and may stay for three hours.
4. **A dropped connection or a shutdown loses the round.** ann joined again at once under her name, and could only watch, as `ann went home with nothing`.
5. **The five seconds for results don't hold at any size.** With five regulars at each stall, all finishing at once, the last results took 0.5 s for 100 stalls, 4.5 s for 1,000 and 13 s for 3,000.

## 2027-01-08, at 03af4ee
**No bug found.** This looked where the review above didn't. It was tried on the built server, except where it says otherwise:
- 9,951 random rounds that mixed people and regulars, with people arriving, quitting and dropping mid-round, and taking the regulars' names. Each was replayed in a separate model. No regular paid for what it could work out, or passed over a better melon. Turns, coins, verdicts, winners and who made room all matched.
- Over 5,000 rounds on one connection, in under 4 MB of memory. 14,936 stalls of regulars at once, with all but one then dropped together, and none of 2,000 that were looked at was left behind. A full server turned newcomers away, and a round went on.
- 20,000 piped rounds, whose rankings were all different and evenly spread, as were the wishes. Three restarts gave three different deals.
- The clock in real time: 15 thumps sent around the 90th second, a watcher coming and going, a shopper leaving at 85 seconds, a shopper who stopped reading, and a person put out among five regulars with three watchers.
- Lines sent a byte at a time, a pause of 400 seconds in mid-line, a line of 200 MB, half-closed connections and an HTTP request. A `join` or `regulars N` that the limit on arrivals refused changed nothing.
- The three silent hours and the 64 KB limit, on a simulated clock and network. Both work as NOTES.md says. A connection that dies without closing wasn't tried.

**For the owner to decide,** beside the five above:
1. **A stranger's flood slows the regulars at other stalls.** ann bought on her first turn among five regulars, while connections at other stalls piped `odds` without a pause. Her results took 1.2 s with 50 of those, 4.2 s with 200 and 17 s with 1,000, where NOTES.md promises five seconds. Each regular still moved within a second. It's gap 5 above, but one client can cause it.
2. **A lone player does have a time limit, and isn't warned of it.** ann started a round alone and typed nothing for three simulated hours. She got `You've been quiet for too long. Goodbye.`, and went home with nothing. NOTES.md gives the three hours, but README.md and the game don't.
3. **A client that sends a few bytes of its own first can't join.** `join ann` after telnet's option codes, or after a byte-order mark, got `! That isn't a command. Connect again, and type ...`, and the connection ended. The player typed the right thing, so following that advice wouldn't help.
