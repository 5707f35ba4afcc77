# Notes

## Open questions about the spec
- Is it all right that paying can give an answer away? Everyone sees what a shopper pays for, and nobody pays for what follows. So if I know that A is riper than B, and a rival who knows it too thumps B and C and then pays to thump A and C, I can tell that C is riper than B without overhearing. We take rule 4 to be about what the server says, and leave this as part of the game. To stop it, we'd have to hide coins, and have a free comparison be announced and take a turn like any other.
- Should players be able to lock a stall, or send somebody away? For now they can only move to a stall whose name is a secret. A stranger can take several seats and pool what they hear, use up the seats or the arrivals, or put a lone player on the clock. A silent one is dealt into every round for 3 hours, and costs each round four and a half minutes.
- It gives no prices, prizes or number of players, and doesn't say what makes a purchase wise. We chose them, and README.md gives them.
- Should a shopper see their odds during the round, or only afterward? We show them at any time, for nothing.
- Should the odds use what a shopper could guess from the others' moves, such as which melon a rival bought? We take "what that shopper heard" strictly, so they don't.

## Rules that must always hold
1. Every thump that I hear, or overhear, agrees with one ranking, which never changes during the round.
2. My odds count exactly the rankings that fit what I heard.
3. I'm never charged for a comparison that already follows from my earlier ones.
4. Nobody is told my thump's answer unless they overhear it, and nobody is told the ranking or the rank that I want until the round is over.
5. No other shopper wants my rank, and no melon is sold twice.
6. My purchase is judged wise by what I had heard, and never by how it turned out.
7. Nobody takes my turn, and a shopper who vanishes or falls silent can't hold up the round for good.

## Other rules
- Nothing is saved, and there are no accounts. Anyone who knows a stall's name can join it, and scores don't carry over between rounds.
- Capitals make no difference. A name is 1 to 16 ASCII letters or digits, and is unique at its stall.
- A stall holds six people. Whoever comes during a round watches it, and plays in the next.
- A stall lets in 30 arrivals at once, and then one every two seconds, so that announcing them can't swamp its shoppers.
- The order of play is drawn afresh for each round.
- A shopper who disconnects, or is put out, before buying scores nothing and can't return to that round. One who has bought keeps their score.
- Everyone sees who pays to overhear which thump, and each shopper's coins until they buy or go home. A free comparison isn't announced or numbered.
- A sold melon can't be thumped, but its earlier thumps can be overheard. Its rank stays secret until the end, and it still counts in the odds.
- Chances and worths are shown rounded down. Verdicts use the exact numbers.
- Equal scores tie, and a round with one shopper names no winner.
- A refusal begins with `! `. Before `join`, a line that isn't a command or is over 256 bytes ends the connection. After it, such a line is only refused.
- A connection ends after 5 silent minutes before `join`, or 3 silent hours after it, or when it's 64 KB behind in reading.
