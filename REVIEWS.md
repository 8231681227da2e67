# Reviews

## 2027-01-09, at 6652d78
Everything here was seen on the built server with the sample tables, and no history unless it says so. Times are how long before the push a headline is dated.

**Tried, with nothing wrong:** 600 drawn headlines, each escaped in several ways; malformed lines, times and tables; a line cut short; a stranger; a second server on the same data; four kills amid six feed readers and three editors, with all 6,216 acknowledged headlines kept; a store from before escapes, opened with new spellings and a bar; 148,000 pushes in one batch (38 s); and 9,000 headlines with no history (0.2 s a review). I used the real clock, so I didn't try quiet stories, `over`, expiry or a full disk.

### Bugs, worst first
**1. A breaking story takes in the day's routine items, and gives one as its beginning and its first.**
- Input: today and on each of the seven days before, outlets R0 to R4 say `Dubai airport opens lounge`, `… wins award`, `… adds route`, `… hires staff` and `… tests gates`, at 10.5, 8.5, 6.5, 4.5 and 2.5 hours before this time of day, each with a word for its day. On the past days they also have one unrelated headline each at this hour. `STORIES` shows `history 7 days` and no story. Then A, B and C push `Drone shuts Dubai airport`, `Dubai airport halts flights after drone sighting` and `Drone diverts planes from Dubai airport`, 3, 2 and 1 minutes old.
- Right: `breaking`, begun three minutes ago, with A first. That's the answer if today's routine items are left out. SPEC.md has editors read when a story began and who carried it first, and these items come every day. NOTES.md lets a beginning move back three hours at a time, but no owner would want this result of it.
- Seen: `developing`, begun 10.5 hours ago, with 8 headlines and `first … R0 | Dubai airport opens lounge`. It's never `breaking`. `SPLIT 1 drone` is refused with `thin`. With a routine item every hour, it began 21.5 hours ago.

**2. Backlog turns a breaking story into a fading one.**
- Input: A to G push `Japan earthquake` followed by `shakes Tokyo`, `triggers warning`, `halts trains`, `cuts power`, `injures five`, `closes port` and `damages homes`, a minute old. After a review, `Wire` pushes the first four texts, 22 minutes old, and gets `OK late`.
- Right: `breaking`. README.md says that "backlog can't show that a story is fading", and coverage hasn't dropped. If the same backlog arrives first, the answer is `breaking`, pace 3, peak 3.
- Seen: `fading`, pace 3, peak 7, a minute after seven outlets carried it.

**3. An Arabic word that itself begins with `ال`, `أل` or `إل` doesn't match its form with the article.**
- Input: `هجوم إلكتروني يعطل البنوك`, `الهجوم الإلكتروني يوقف الرحلات` and `تحقيق في هجوم إلكتروني`, from three outlets.
- Right: one story, as there is with `سيبراني` in place of `إلكتروني`. The tables list `ال` so that the article makes no difference.
- Seen: no story.
- SPLIT also refuses such a word as the page shows it. Push `Earthquake hits Japan`, `Japan earthquake triggers warning`, `Strong earthquake shakes Japan`, `زلزال يوقف الألعاب`, `إلغاء الألعاب بعد زلزال` and `تأجيل الألعاب بسبب زلزال`, from six outlets. The page has `phrases earthquake, japan, العاب`. `SPLIT 1 العاب` should get `OK story 2`, as `SPLIT 1 الألعاب` does, but it gets `ERR nothing`.

**4. `peak` can be too low when feeds are slow, so a dismissed story comes back too soon.**
- Input: A and B push the first two Japan headlines just above, 19.5 minutes old. Eleven minutes later, C pushes the third, 15 minutes old. All are timely, and they're dated within 16 minutes. Then `DISMISS 1`, and three more outlets push headlines on it.
- Right: pace 1, peak 3 and `fading`, since README.md says that `peak` is "its most timely voices in a half hour". Once dismissed, it stays so until its pace is 6.
- Seen: pace 1, peak 2 and `developing`. It came back at pace 4.

### Gaps for the owner to decide
All but the last are named in README.md or NOTES.md. I've left out those that NOTES.md lists as accepted.
- **One feed with a slow clock can hide a story.** Four outlets carried four Japan headlines. One more reprinted three of them as they came, dated two hours earlier, and there was no story. Feeds' times are trusted, so its reprints were the originals.
- **A dismissed story can hide real news.** Six outlets said `Fire safety week`, and an editor dismissed it. Six then said `Marina tower fire`. Those joined it, and it stayed `dismissed`, which is listed last.
- **A second SPLIT brings back what the first removed.** `SPLIT 1 drill` removed `Earthquake drill held at school`. After `SPLIT 1 Fujairah`, that headline joined story 2 as its `first`, since a new story has no bars.
- **A long label hides a story.** Three different Gaza ceasefire headlines made a story, but none when each began `Middle East crisis live coverage - `.
- **One wire headline can still be a breaking story,** when two of its three carriers add a credit:
  - that isn't listed, as in `BBC: …` and `… (CNN)`
  - after `&#150;` or `&#151;`, which a browser shows as dashes
  - after ` ـ ` (a tatweel, used as a dash), or in square brackets.
- **Escapes that aren't read still make stories,** as the ticket allows. `Beyoncé cancels Dubai show` made one with a copy that had `&eacute;` and a copy that ended in `&bull;`. Three unrelated headlines that began with the emoji `&#55357;&#56628;` made one about "55357 56628".
- **A saved story about "amp"** was still `breaking` after the restart that began reading escapes.
- **An outlet's escaped name has its own quota.** `Gulf News` and `Gulf&nbsp;News` each pushed 1,000 for one hour. This is NOTES.md's open question.
- **A store file that's cut short isn't refused.** With half of it cut off by hand, the server started without 1,001 of 2,000 acknowledged headlines, and logged only that it had removed 9 bytes. That's the store library's recovery from a torn write.
