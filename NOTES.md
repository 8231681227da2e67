# Notes

## Open questions
- **What should editors see before there is any history?** With nothing to compare with, every
  phrase is unusual. The server reports stories anyway, and says how many days of history it had.
  Pushing an archive first avoids a noisy first day.
- **What if a feed reader stamps an old headline with the present time?** The server trusts the
  times that it's given. Such a headline is only discounted if its wording was seen in the last day.
- **Who may connect?** The spec doesn't say. A feed reader needs a token, since it could otherwise
  pose as several outlets. Anyone who can reach the port may read the stories.

## Rules that must always hold
1. One outlet never creates a burst by itself, however much it publishes.
2. Identical syndicated headlines count as one voice, however many outlets carry them.
3. A feed's delayed backlog never looks like breaking news.
4. A quoted headline has exactly the characters that its feed sent.
5. What outlets usually say at this hour isn't news, and what several suddenly say is.
6. A headline that was acknowledged is never lost, and sending it again doesn't count it twice.
