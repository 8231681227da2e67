# Notes

## Open questions
None.

## Rules that must always hold
README.md lists their limits, under Limits. The owner has accepted those on usual rates, on one listed
name that contains another, and on a story that turns out to be one voice.
1. One outlet never creates a burst by itself, however much it publishes. Nor does an edit make a
   story of one outlet, one syndicated headline or backlog alone.
2. Headlines with the same key words in the same order, credits aside, are one voice, whoever carries
   them and however they're split into parts.
3. A feed's delayed backlog never looks like breaking news.
4. A quoted headline has exactly the characters that its feed sent, with its credits and escapes.
5. What outlets usually say at this hour isn't news, and what several suddenly say is. A burst that
   would open a story by itself is never left off every page because another story has its phrase.
6. Once three days are fully covered, one or two fuller days never put an ordinary day out of the usual
   rates. One outlet's backlog, for days that no other covers, changes no usual rate, as long as some
   day has three outlets. A feed reader that carries several outlets can add a day.
7. Adding a credit to a headline, or writing a character of it or of an outlet's name as an HTML
   escape, never makes a new voice or a new phrase. Nor does a credit make two different headlines
   copies of each other.
8. A headline or an edit that was acknowledged is never lost, to a review or a crash. Sending a
   headline again doesn't count it twice.
9. In a review, one shared word never puts a headline into a story that hadn't risen for two hours
   when the headline appeared, unless that story rises again. This doesn't bind a SPLIT.
10. Only timely voices raise a story's peak. It falls only by a SPLIT, or because its voices turned out
    to be copies, which never take it below three. A story is never `fading` while its pace is at
    least three and at least half its peak.
11. Only an editor can make an edit, and no edit changes a headline, its marks or the usual rates.
    Only a SPLIT takes a headline from a story that remains, or moves a beginning later.
12. No headline enters a story while one of its phrases is barred from that story, even by a merge.
    A bar outlasts merges, and only a JOIN that brings in such a headline lifts it.
13. A headline that shares only what's said at its own hour every day never joins a story that began
    over half an hour after it. Other such headlines don't count as that beginning.
14. Two headlines alone never merge two stories whose other headlines have no word in common.
15. A word of three or more letters matches itself with any listed prefix before it, and SPLIT takes
    it as a page shows it.

## Other rules
### Connections and pushes
- A connection's latest LOGIN says whether it's a feed reader's or an editor's.
- A line may end with CR LF. A connection is closed after 30 idle minutes.
- A headline or a name with a control character other than a tab is refused and not cleaned, since it
  couldn't be quoted both exactly and safely.
- A headline that's over 15 days old, or dated more than a day ahead, is refused.
- A duplicate has the same time, outlet and text, and keeps the time at which it first arrived. That
  test and the size limits go by the bytes that were sent.
- A headline that's dated ahead is shown and ordered by when it arrived. Of two with the same time,
  the one that arrived first is the earlier.

### Escapes, credits and copies
- An escape ends with a semicolon. Its name is in lower case, and its number may have `x` or `X`,
  digits in either case and leading zeros. Anything else is ordinary text, as is a surrogate's number
  or one above 1114111.
- Escapes are read until none is left, so `&amp;#39;` is an apostrophe. An escaped dash, bar, colon or
  bracket sets a part or a credit apart.
- The numbers 150 and 151 are dashes. Any other control character's is a space, even `&#146;`.
- A credit is a whole part, is at the very start before a colon, or is in round brackets. Other credits
  don't get in its way, so "WAM | Gulf News: Fire" has two, and "Latest | Gulf News: Fire" has none.
- A credit is folded as an outlet's name is: by case, accents, `letters`, spaces and punctuation, but
  not by `prefixes` or `spellings`. So "البيان:" is a credit, and "بيان:" (a statement) isn't.
- Another credit in between stops a credit and the words beside it from spelling a longer name. So
  "Al Jazeera - (WAM) English: Exams cancelled" is no copy of "Exams cancelled".
- A headline that's nothing but credits is accepted, and has no phrases.
- Any kind of space will do around the dash or bar between parts, and invisible characters there are
  ignored. Of parts with equally many key words, the first is the main one.
- In rule 2, a headline's key words are all those that it would have as one part. So "Abu - Dhabi fire"
  is a copy of "Abu Dhabi fire".
- A wording belongs to whoever carried it first. So if a wire's own feed isn't collected, three papers
  that are each first with a different headline of the wire's are three voices.
- If one listed prefix begins another, the rest of the longer one is a prefix too.

### Usual rates and routine phrases
- Only days with three or more outlets are ranked to find the third fullest, and ties each take a
  place. With one or two such days, the least full is used. With none, every day with headlines counts.
- A past day's outlets include those that only carried copies, and those whose headlines came late.
- A phrase is rare if its usual rate is at most one voice in seven days.
- A use within half an hour of an hour of the clock counts toward being routine at that hour. At a desk
  whose headlines go back only one or two days, a use on each of those is enough.

### Stories
- A headline belongs to one story at most. It joins if it has a rare phrase that's typical of the
  story, or two separate phrases of the story's, or the story's everyday phrase if that's all it has.
  A name in `spellings`, such as "Abu Dhabi", is one word there. Of two equal fits, the newer wins.
- A headline can move a story's beginning back by up to three hours at a time if it clearly fits, and
  by 10 to 30 minutes if it fits less well. One that's over a day old joins no story.
- Rule 13 also leaves out a burst's own early voices, if three others aren't routine. It doesn't bind
  a merge or a JOIN, and a story keeps a headline that later backlog shows to be routine.
- A rise has the time of its burst's latest voice. When a quiet story rises again, it also takes the
  one-word headlines that it had left out, unless another story has them by then.
- An open story gains a phrase only when three of its voices from the last hour use it. It gathers at
  most 40. Only an edit takes it past that, or a merge that absorbs a joined story.
- A merge's link is a headline from the last hour in one story that clearly fits the other, and has a
  phrase that three of the other's voices use. One story has to have two of the links. The older story
  keeps its number, the other number leads to it, and it shows the later of their edits.
- A peak falls at the review that marks its voices as copies, even if the story is over.
- A story that's over stays over, and a new burst of its phrases opens another.
- A story is removed with its earliest headline.

### Pages
- A page has 25 stories or 100 headlines. A story shows ten phrases, in their folded form.
- Stories with the same status are listed by pace, then by peak, and then newest first. One that's
  over shows pace 0, but is listed by the last pace that it had.
- A dismissed story still shows `dismissed` once it's over.
- While reviews are stopped, a `developing` story with no headline in the last half hour is shown as
  `fading`, with pace 0.

### Edits
- An edit waits for a review, so it takes in every headline and edit that was acknowledged before it.
  While reviews fail, edits are refused with `down`.
- An edit that has nothing to do succeeds, and changes nothing. An unknown number is refused with
  `missing`, even if a JOIN's other story is over.
- A SPLIT counts voices by the saved `copy` marks. Three are within an hour if the first and last are
  less than an hour apart.
- Each story of a SPLIT keeps the old phrases that its headlines have, and is measured afresh. It last
  rose with the latest of any three such voices, so it's over at once if that was six hours ago.
- A SPLIT's new story has none of the old one's bars or merged numbers. The split phrase comes first
  among its phrases, and draws headlines in by itself only if it's rare, or is all that the story has.

### New tables
- A bar is kept as the editor typed it, so new tables fold it afresh.
- An open story's saved phrases lose any listed prefixes that they still have, at the next review.
- A restart keeps a phrase that any of the story's headlines has outside its credits, even past the
  32nd key word.
