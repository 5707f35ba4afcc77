# Notes

## Open questions about the spec
- It gives no prices, prizes or number of players, and doesn't say what makes a purchase wise. We chose them, and README.md gives them.
- Should a shopper see their odds during the round, or only afterward? We show them at any time, for nothing.
- Should the odds use what a shopper could guess from the others' moves, such as which melon a rival bought? We take "what that shopper heard" strictly, so they don't.

## Rules that must always hold
1. Every thump that I hear, or overhear, agrees with one ranking, which never changes during the round.
2. My odds count exactly the rankings that fit what I heard.
3. I'm never charged for a comparison that already follows from my earlier ones.
4. Nobody is told my thump's answer unless they overhear it, and nobody is told the ranking or the rank that I want until the round is over.
5. No other shopper wants my rank, and no melon is sold twice.
6. My purchase is judged wise by what I had heard, and never by how it turned out.
7. Nobody takes my turn, and a shopper who vanishes or falls silent can't hold up the round for good.
