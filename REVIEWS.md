# Reviews

## 2027-01-08, at 5c157f2
**No bug found.** All of this was tried on the built server:
- 3,089 random rounds of one to six people, with about 190,000 lists, against a separate model. Answers, bills, refusals, announcements, `look`, `odds`, verdicts, scores and ties all matched, and nobody else was told of a refused or free move.
- Odd input: huge, negative, signed and repeated numbers, eleven numbers, bad UTF-8, CRLF, lines of 256, 257 and 100,000 bytes, a line split around news, and piped commands.
- 80 clients joining, playing and dropping at once at 25 stalls, which left nobody behind. Eight kinds of flood, which delayed another stall's `look` by at most 3 ms. The limit on arrivals, and a shutdown during a round.
- The 90-second turn (a list buys no time), the third missed turn and the five silent minutes before `join`, in real time. The three silent hours and the 64 KB limit weren't tried.
- Five regulars against 41 ways of playing, in 1,500 rounds each. They averaged 71 to 83 after a first-turn purchase, and never under 71 (each figure is good to about 1 point).

**For the owner to decide.** These are gaps that README.md or NOTES.md names, and that could hurt a player:
1. **A list that the shopper could pay for can be refused.** With 2 coins, and thumps #2 of A and B, #4 of B and C and #6 of A and C, `overhear 2 4 6` got `You can't afford that.` Then `overhear 6 2` cost 2 coins, and `overhear 4` was free. The advice doesn't say that a shorter list would do. This is the second open question in NOTES.md.
2. **A list isn't always announced as typed.** `overhear 6 2 4`, with #2 known, was announced as `ann overhears #6 and #4.` and cost 2 coins, where the ticket says a coin for each. This is the first open question.
3. **A stranger can put a lone player on the clock.** ann had no time limit among five regulars. eve joined and typed nothing, and 270 seconds later ann, who was away, was out with no score. Six silent connections also fill `market`, and may stay for three hours.
4. **A dropped connection or a shutdown loses the round.** ann joined again at once under her name, and could only watch, as `ann went home with nothing`.
5. **The five seconds for results don't hold at any size.** With five regulars at each stall, all finishing at once, the last results took 0.5 s for 100 stalls, 4.5 s for 1,000 and 13 s for 3,000.
