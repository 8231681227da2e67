# Notes

## Open questions
None.

## Rules that must always hold
1. One outlet never creates a burst by itself, however much it publishes.
2. Headlines with identical text are one voice, whoever carries them.
3. A feed's delayed backlog never looks like breaking news.
4. A quoted headline has exactly the characters that its feed sent, with its credits.
5. What outlets usually say at this hour isn't news, and what several suddenly say is. The owner
   accepts two limits. Three or more big nights can put the ordinary days out of the usual rates. And
   until three days are fully covered, days that only a few feeds cover can count, and lower the
   rates. So a new desk should push three days from every feed.
6. A headline that was acknowledged is never lost, and sending it again doesn't count it twice.
7. Adding a credit to a headline never makes a new voice or a new phrase, and never makes two
   different headlines copies of each other. Its one limit is where one listed name contains another,
   and the credit and the words beside it spell the longer name. That name is then the credit, so
   "Al Jazeera - English: Exams cancelled" and "Al Jazeera: English - Exams cancelled" are copies of
   "Exams cancelled". With another credit in between, as in "Al Jazeera - (WAM) English: Exams
   cancelled", the shorter name is the credit, so that one is a new voice.
8. Once three days are fully covered, one or two fuller days, however full, never put an ordinary day
   out of the usual rates.
9. One feed's backlog, for days that no other covers, changes no usual rate, as long as some day has
   three outlets.
10. In a review, one shared word never puts a headline into a story that hadn't risen for two hours
    when the headline appeared, unless that story rises again. This doesn't bind a SPLIT.
11. Only timely voices raise a story's peak, and it's never `fading` while its pace is at least three
    and at least half that peak.
12. Headlines with the same key words in the same order, credits aside, are one voice, however they're
    split into parts.
13. Only an editor can make an edit, and no review or crash loses one that was acknowledged.
14. No headline enters a story while one of its phrases is barred from that story, even by a merge.
    A bar outlasts merges, and only a JOIN that brings in such a headline lifts it.
15. No edit makes a story of one outlet, one syndicated headline or backlog alone.
16. Only a SPLIT takes a headline from a story that remains, or moves a beginning later. No edit
    changes a headline, its marks or the usual rates.
17. Writing a character of a headline or an outlet's name as an HTML escape never makes a new voice
    or a new phrase.
18. A headline that shares only what's said at its own hour every day never joins a story that began
    over half an hour after it. Other such headlines don't count as that beginning.
19. Two headlines alone never merge two stories whose other headlines have no word in common.
20. A burst that would open a story by itself is never left off every page because another story has
    its phrase.
21. A peak falls only by a SPLIT, or because its voices turned out to be copies, and never just because
    time has passed. Copies never take it below three.
22. A word of three or more letters matches itself with any listed prefix before it, and SPLIT takes
    it as a page shows it.

The owner accepts these limits too:
- A past day's copies are found only within its two hours. So reprints of items from earlier that day
  are voices in the usual rates, and can raise a rate enough to hide a story.
- A day with only one or two outlets isn't fully covered, even at an hour that's always that quiet.
  So rule 8 doesn't apply at that hour, and one big night can put the ordinary days out.
- In rule 9, one feed means one outlet. A feed reader that carries several can add a day.
- A restart's corrections keep a story that turns out to be one voice.
- The `throttled` refusal may stay untested, so long as README.md says so.

## Other rules
- Stories are reported even with no history, when every phrase is unusual.
- Feeds' times are trusted. An old headline that's stamped with the present time is only discounted
  if its wording was seen in the day before it.
- A wording belongs to whoever carried it first. So if a wire's own feed isn't collected, three
  papers that are each first with a different headline of the wire's are three voices.
- Reading needs no token. Pushing needs one, since a stranger could otherwise pose as several outlets.
- A connection's latest LOGIN says whether it's a feed reader's or an editor's.
- A headline is at most 1,000 bytes and an outlet's name at most 200. One with a control character
  other than a tab is refused and not cleaned, since it couldn't be quoted both exactly and safely.
- Those limits, and the test for a duplicate, go by the bytes that were sent, with escapes unread.
- An hour of publication holds 10,000 headlines, of which one outlet may have 1,000.
- An outlet's escaped names don't share its quota. So "Gulf News" and "Gulf&nbsp;News" are one voice,
  but each may push 1,000 headlines for an hour.
- A headline that's over 15 days old, or dated more than a day ahead, is refused.
- A headline that's dated ahead is shown and ordered by when it arrived.
- A duplicate has the same time, outlet and text. It keeps the time at which it first arrived.
- Of two headlines with the same time, the one that arrived first is the earlier.
- If one listed prefix begins another, the rest of the longer one is a prefix too, as rule 22 needs.
- A credit is folded as an outlet's name is: by case, accents, `letters`, spaces and punctuation, but
  not by `prefixes` or `spellings`. So "البيان:" is a credit, and "بيان:" (a statement) isn't.
- An escape's number may have any number of leading zeros. The numbers 128 to 159 are control
  characters, so all but 150 and 151 are spaces, even `&#146;`, which a browser shows as a quote.
- Escapes are read before any folding. So `&AMP;`, or one with an invisible character in it, is
  ordinary text.
- Any kind of space will do around the dash or bar between parts, and invisible characters there,
  such as a right-to-left mark, are ignored.
- Other credits don't stop a name from standing by itself, or from being at the very start. So
  "WAM | Gulf News: Fire" has two credits, and "Latest | Gulf News: Fire" has none.
- In rule 12, a headline's key words are all those that it would have as one part. So "Abu - Dhabi
  fire" is a copy of "Abu Dhabi fire".
- Only a headline's first 32 key words make phrases, not counting its credits. A story shows ten
  phrases, and gathers at most 40. Only an edit takes it past that, or a merge that absorbs a joined
  story, whose phrases are all kept.
- Phrases are shown in their folded form. Only headlines and outlets' names are quoted.
- A past day's outlets include those that only carried copies, and those whose headlines came late.
- A headline belongs to one story at most. It joins if it has a rare phrase that's typical of the
  story, or two separate phrases of the story's, or the story's everyday phrase if that's all it has.
  Rule 10 limits that. A name in `spellings`, such as "Abu Dhabi", is one word there.
- When a quiet story rises again, it also takes the one-word headlines that it had left out, unless
  another story has them by then.
- A headline can move a story's beginning back by up to three hours at a time if it clearly fits, and
  by 10 to 30 minutes if it fits less well. Rule 18 limits that. One that's over a day old joins no
  story.
- Rule 18 also leaves out a burst's own early voices, if three others aren't routine. It doesn't bind
  a merge or a JOIN, and a story keeps a headline that later backlog shows to be routine.
- Once a story is open, it gains a phrase only when three of its voices from the last hour use it.
- Two open stories are merged when three voices from the last hour link them, unless a bar forbids it.
  A link is a headline in one that clearly fits the other, and has a phrase that three of the other's
  voices use. One story has to have two of the links, and if it had them all, they'd have to be at
  least half of its voices. The older keeps its number, and the other number leads to it. It shows
  the later of their edits.
- A peak falls at the review that marks its voices as copies, even if the story is over. One that an
  earlier version left too high stays until a SPLIT, or until another of those voices is marked.
- A dismissed story comes back by the peak that it had when it was dismissed, even if that has fallen.
- An edit waits for a review, so it takes in every headline and edit that was acknowledged before it.
  While reviews fail, edits are refused with `down`.
- If a JOIN names an unknown story and one that's over, the refusal is `missing`.
- A dismissed story still shows `dismissed` once it's over.
- Three voices are within one hour if the first and last are less than an hour apart. Either story of
  a SPLIT is over at once if its own latest rise was six hours ago.
- A SPLIT counts voices by the saved `copy` marks, which new tables correct only for the last day.
- A SPLIT's new story has none of the old one's bars or merged numbers. The split phrase comes first
  among its phrases, and draws headlines in by itself only if it's rare, or is all that the story has.
- A bar is kept as the editor typed it, so new tables fold it afresh.
- While reviews are stopped, a `developing` story with no headline in the last half hour is shown as
  `fading`, with pace 0.
- A story that's over stays over, and a new burst of its phrases opens another.
- A restart's corrections leave a story its number and its headlines, even if those turn out to have
  joined by a credit. Its peak falls only if the new tables make copies of its voices. Stories that
  last rose over a day before keep their phrases, and headlines over a day old keep their marks.
- A story that was saved before escapes were read keeps a phrase that came from one, such as "amp",
  since corrections drop only credits. New escapes don't match that phrase.
- An open story's saved phrases lose any listed prefixes that they still have, at the next review.
- A correction keeps a phrase that any of the story's headlines has outside its credits, even past
  the 32nd key word.
- Headlines are removed after 15 days, and a story goes with its earliest headline.
- A page has 25 stories or 100 headlines. A connection is closed after 30 idle minutes.
