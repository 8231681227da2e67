# Reviews

## 2027-01-09, at 6652d78
Everything here was seen on the built server with the sample tables, and no history unless it says so. Times are how long before the push a headline is dated.

**Tried, with nothing wrong:** 600 drawn headlines, each escaped in several ways; malformed lines, times and tables; a line cut short; a stranger; a second server on the same data; four kills amid six feed readers and three editors, with all 6,216 acknowledged headlines kept; a store from before escapes, opened with new spellings and a bar; 148,000 pushes in one batch (38 s); and 9,000 headlines with no history (0.2 s a review). I used the real clock, so I didn't try quiet stories, `over`, expiry or a full disk.

### Bugs, worst first
**1. A breaking story takes in the day's routine items, and gives one as its beginning and its first.**
- Input: today and on each of the seven days before, outlets R0 to R4 say `Dubai airport opens lounge`, `… wins award`, `… adds route`, `… hires staff` and `… tests gates`, at 10.5, 8.5, 6.5, 4.5 and 2.5 hours before this time of day, each with a word for its day. On the past days they also have one unrelated headline each at this hour. `STORIES` shows `history 7 days` and no story. Then A, B and C push `Drone shuts Dubai airport`, `Dubai airport halts flights after drone sighting` and `Drone diverts planes from Dubai airport`, 3, 2 and 1 minutes old.
- Right: `breaking`, begun three minutes ago, with A first. That's the answer if today's routine items are left out. SPEC.md has editors read when a story began and who carried it first, and these items come every day. NOTES.md lets a beginning move back three hours at a time, but no owner would want this result of it.
- Seen: `developing`, begun 10.5 hours ago, with 8 headlines and `first … R0 | Dubai airport opens lounge`. It's never `breaking`. `SPLIT 1 drone` is refused with `thin`. With a routine item every hour, it began 21.5 hours ago.

**2. Backlog turns a breaking story into a fading one.**
- Input: A to G push `Japan earthquake` followed by `shakes Tokyo`, `triggers warning`, `halts trains`, `cuts power`, `injures five`, `closes port` and `damages homes`, a minute old. After a review, `Wire` pushes the first four texts, 22 minutes old, and gets `OK late`.
- Right: `breaking`. README.md says that "backlog can't show that a story is fading", and coverage hasn't dropped. If the same backlog arrives first, the answer is `breaking`, pace 3, peak 3.
- Seen: `fading`, pace 3, peak 7, a minute after seven outlets carried it.

**3. An Arabic word that itself begins with `ال`, `أل` or `إل` doesn't match its form with the article.**
- Input: `هجوم إلكتروني يعطل البنوك`, `الهجوم الإلكتروني يوقف الرحلات` and `تحقيق في هجوم إلكتروني`, from three outlets.
- Right: one story, as there is with `سيبراني` in place of `إلكتروني`. The tables list `ال` so that the article makes no difference.
- Seen: no story.
- SPLIT also refuses such a word as the page shows it. Push `Earthquake hits Japan`, `Japan earthquake triggers warning`, `Strong earthquake shakes Japan`, `زلزال يوقف الألعاب`, `إلغاء الألعاب بعد زلزال` and `تأجيل الألعاب بسبب زلزال`, from six outlets. The page has `phrases earthquake, japan, العاب`. `SPLIT 1 العاب` should get `OK story 2`, as `SPLIT 1 الألعاب` does, but it gets `ERR nothing`.

**4. `peak` can be too low when feeds are slow, so a dismissed story comes back too soon.**
- Input: A and B push the first two Japan headlines just above, 19.5 minutes old. Eleven minutes later, C pushes the third, 15 minutes old. All are timely, and they're dated within 16 minutes. Then `DISMISS 1`, and three more outlets push headlines on it.
- Right: pace 1, peak 3 and `fading`, since README.md says that `peak` is "its most timely voices in a half hour". Once dismissed, it stays so until its pace is 6.
- Seen: pace 1, peak 2 and `developing`. It came back at pace 4.

### Gaps for the owner to decide
All but the last are named in README.md or NOTES.md. I've left out those that NOTES.md lists as accepted.
- **One feed with a slow clock can hide a story.** Four outlets carried four Japan headlines. One more reprinted three of them as they came, dated two hours earlier, and there was no story. Feeds' times are trusted, so its reprints were the originals.
- **A dismissed story can hide real news.** Six outlets said `Fire safety week`, and an editor dismissed it. Six then said `Marina tower fire`. Those joined it, and it stayed `dismissed`, which is listed last.
- **A second SPLIT brings back what the first removed.** `SPLIT 1 drill` removed `Earthquake drill held at school`. After `SPLIT 1 Fujairah`, that headline joined story 2 as its `first`, since a new story has no bars.
- **A long label hides a story.** Three different Gaza ceasefire headlines made a story, but none when each began `Middle East crisis live coverage - `.
- **One wire headline can still be a breaking story,** when two of its three carriers add a credit:
  - that isn't listed, as in `BBC: …` and `… (CNN)`
  - after `&#150;` or `&#151;`, which a browser shows as dashes
  - after ` ـ ` (a tatweel, used as a dash), or in square brackets.
- **Escapes that aren't read still make stories,** as the ticket allows. `Beyoncé cancels Dubai show` made one with a copy that had `&eacute;` and a copy that ended in `&bull;`. Three unrelated headlines that began with the emoji `&#55357;&#56628;` made one about "55357 56628".
- **A saved story about "amp"** was still `breaking` after the restart that began reading escapes.
- **An outlet's escaped name has its own quota.** `Gulf News` and `Gulf&nbsp;News` each pushed 1,000 for one hour. This is NOTES.md's open question.
- **A store file that's cut short isn't refused.** With half of it cut off by hand, the server started without 1,001 of 2,000 acknowledged headlines, and logged only that it had removed 9 bytes. That's the store library's recovery from a torn write.

## 2027-01-09, at fb6ea26
This looks where the review above didn't: the passing of hours and days, a full disk, new tables, and how stories affect each other. The tables are the sample's, with no history unless it says so. Bugs 5, 6, 7 and 10 were seen on the built server. Whatever has a time of day was seen in the unchanged `main` on the tests' simulated clock, or, for the gaps, through a caller of the unchanged modules.

**Tried, with nothing wrong:** 3,600 drawn runs of pushes, 43,000 edits, new tables and clock steps both ways, with no panic and no story's rule broken; `over` and expiry; recovery from a full disk and from short memory; 12 hours of made-up routine headlines (two false stories with 3 days of history, and none with 14); numbers up to 2^64 in `STORY` and `STORIES`; CR LF; and half-closed connections, with up to 30,000 requests waiting.

### Bugs, worst first
**5. Two roundup headlines merge unrelated stories, and the breaking one is lost.**
- Input: at 12:00, A, B and C push `Japan earthquake` followed by `shakes Tokyo`, `triggers warning` and `halts trains`. At 17:00, D to H push `Fire breaks out in Marina tower`, `Marina tower evacuated as fire spreads`, `Crews battle Marina tower fire`, `Blaze guts Marina tower` and `Residents flee Marina tower`, which is story 2, `breaking`. At 17:02, Y and Z push `Briefing: Japan earthquake toll, Marina fire` and `Top stories: Japan earthquake and Marina fire`.
- Right: two stories, with the fire `breaking` and D first. The fire's five headlines share no word with the earthquake's three, and NOTES.md has a merge take three voices that clearly fit the other story. Outlets publish roundups every day.
- Seen: one story, `developing`, begun at 12:00, with 10 headlines and `first … A | Japan earthquake shakes Tokyo`.
- They also merge with no waiting, if the Japan headlines are 18 minutes old and A and B push the roundups, with or without seven days of history.

**6. Eight outlets' burst is in no story, if another story has its phrase.**
- Input: at 12:00, A to G push `Japan earthquake` followed by `shakes Tokyo`, `halts trains`, `cuts power`, `injures five`, `triggers tsunami warning`, `prompts tsunami warning` and `brings tsunami warning`. At 12:05, eight more push `Tsunami warning for Oman`, `Fujairah on tsunami warning`, `Tsunami warning clears beaches`, `UAE issues tsunami warning`, `Sirens sound tsunami warning`, `Tsunami warning shuts schools`, `Ships told of tsunami warning` and `Tsunami warning in Muscat`.
- Right: those eight join story 1 or open their own. Rule 5 says that what several outlets suddenly say is news. Without E, F and G, they're a `breaking` story with pace 8.
- Seen: they're on no page, and story 1 still has 7 headlines. It's the same with seven days of history. Their story opens about 55 minutes late, already `fading`. If H pushes `Japan earthquake closes port` at 12:10, it never opens.

**7. With the disk full, pages show a quiet day and aren't marked `stale`.**
- Input: with no story open, the disk fills. Outlets go on pushing headlines on one event, and each gets `ERR down`.
- Right: after a minute, pages begin with `stale`. README.md gives a full disk as its example of that, and editors have no other way to know that nothing is getting in.
- Seen: `STORIES` was just `history 0 days`, after ten minutes on the simulated full disk, and after 90 seconds on the built server with its file size limited.

**8. Adding a translation cuts off a live story, and its follow-ups break as new.**
- Input: at 12:00, A, B and C push `انفجار يهز الفجيرة`, `إصابة خمسة في انفجار الفجيرة` and `الشرطة تحقق في انفجار الفجيرة`. At 13:10, restart with `"fujairah": ["الفجيرة"]` and `"blast": ["انفجار"]` added to `spellings`. D, E and F then push `ارتفاع حصيلة انفجار الفجيرة`, `إغلاق الميناء بعد انفجار الفجيرة` and `تسرب غاز وراء انفجار الفجيرة`.
- Right: one `developing` story of six, with A first, as after a restart with the old tables. README.md says that new tables apply to the history too, and that a translation lets headlines join one story.
- Seen: D's joins nothing. Then story 2 opens, `breaking`, begun at 13:10 with D first, and story 1 is `fading`.

**9. Backlog for a story that's over makes its last outlet its first.**
- Input: at 12:00, A, B and C push `Earthquake hits Japan`, `Japan earthquake triggers warning` and `Strong earthquake shakes Japan`. At 18:10, `Wire` pushes the first two texts, dated 11:55.
- Right: Wire is first, as it is if that arrives at 17:10, since README.md says that backlog "can show who was first". If a story that's over takes no more headlines, A stays first. C was first on no reading, and the story is listed until the next noon.
- Seen: `first` changes from A to C. A's and B's are marked `copy`, and Wire's aren't shown.

**10. A big story's `phrases` can leave out the word that all its headlines have.**
- Input: A, B and C push `Earthquake hits Japan`, `Japan rocked by huge earthquake` and `Strong earthquake shakes Japan`. Then, for each P of `buildings collapse`, `tsunami warning`, `trains halted`, `power cut`, `nuclear plant`, `death toll`, `rescue teams`, `prime minister`, `stocks fall` and `earthquake aftershocks`, three new outlets push `P x1 Japan y1 earthquake`, each with its own number. A review follows each push.
- Right: "earthquake" is among the ten shown, alone or in a pair. All 33 headlines have it, and the page began with it.
- Seen: `phrases japan, buildings collapse, …, stocks fall`. It vanishes, though phrases that three headlines have are shown.

### Gaps for the owner to decide
Each follows from a rule in README.md or NOTES.md.
- **A SPLIT can send the old story's follow-ups to the new one.** `SPLIT 1 Fujairah` took three headlines from a Japan story, one of them `Fujairah earthquake follows Japan earthquake`. The next five `Japan earthquake …` headlines all joined the Fujairah story, since it kept that phrase.
- **Today's date is a breaking story.** With 14 days of `Gold rate in Dubai, January 9`, `UAE weather forecast for January 9` and `Prayer times for January 9`, each with its own day's date, "january 9" broke. It then took in three headlines on a crash that killed 9.
- **So is a weekly item.** Three outlets' `Friday sermon …` broke, though they had said it at that hour 7 and 14 days before.
- **An outage of six hours ends every story.** One that began at 12:00 was covered every ten minutes through an outage from 12:10 to 19:10. After the backlog it was `over`, and a second story gave 12:20 as the beginning, with another outlet first.
- **A clock that's wrongly set over 15 days ahead erases everything** at the next review, and putting it right brings nothing back.
