# What Is Suddenly News

This is a TCP server for a Dubai news desk that gets more headlines than its editors can scan. Feed readers push Arabic and English headlines to it. It finds the phrases that independent outlets are suddenly using more than they usually do at that hour, and gathers those into stories. Editors read when each story began, who carried it first and whether it's fading. They can also join, split and dismiss stories.

If a story looks wrong, see [Limits](#limits) and [Known bugs](#known-bugs).

## Running it

    stet build
    FEED_TOKENS=demo:0123456789abcdef0123 tmp/main --listen 127.0.0.1:7000 --tables tables.json

Then, in another bash:

```bash
exec 3<>/dev/tcp/127.0.0.1/7000
ago() { date -Iseconds -d "$1 minutes ago"; }
cat >&3 <<END
LOGIN 0123456789abcdef0123
PUSH $(ago 9) البيان | عاجل: حريق في برج بالمارينا
PUSH $(ago 6) Gulf News | Fire breaks out in Marina tower
PUSH $(ago 5) Daily Copy | Fire breaks out in Marina tower - Gulf News
PUSH $(ago 2) The National | Crews battle Marina tower fire
END
sleep 6; echo "STORY 1" >&3; timeout 1 cat <&3
```

After an `OK` for each line, that prints the following, with the times of your own run:

    OK 8
    story 1 breaking began 2027-01-09T13:01:00+04:00 pace 3 peak 3 headlines 4
      phrases fire, tower, marina
      first 2027-01-09T13:01:00+04:00 البيان | عاجل: حريق في برج بالمارينا
      noticed 2027-01-09T13:10:04+04:00
      original timely 2027-01-09T13:01:00+04:00 البيان | عاجل: حريق في برج بالمارينا
      original timely 2027-01-09T13:04:00+04:00 Gulf News | Fire breaks out in Marina tower
      copy timely 2027-01-09T13:05:00+04:00 Daily Copy | Fire breaks out in Marina tower - Gulf News
      original timely 2027-01-09T13:08:00+04:00 The National | Crews battle Marina tower fire

**For real use, first push three days of old headlines from every feed.** With no history, every phrase is unusual, and most stories are noise.

FEED_TOKENS lists the feed readers as `name:token`, with commas between them, and the optional EDITOR_TOKENS lists the editors. Give each a random token. The server doesn't start if one is in both lists. Data is kept in `data/`, or in the folder that `--data` names. There's no TLS, so keep the port on a private network.

## The protocol
A request is one line of UTF-8, and requests may be sent without waiting for replies. Pages show Dubai's time.

| Request | Reply |
|-|-|
| `LOGIN token` | `OK`. PUSH needs a feed reader's token, and the four edits need an editor's. Reading needs none. |
| `PUSH time outlet \| headline` | `OK timely`, `OK late`, `OK early` or `OK duplicate`, once it's on disk. The time is RFC 3339, with its zone. The headline is everything after the first ` \| `. |
| `STORIES [skip]` | `OK n` and n lines. They give the days of history in use, and each story that rose in the last day, with breaking ones first and dismissed ones last. |
| `STORY number [skip]` | `OK n` and n lines. They give that story, its latest edit and its headlines, earliest first. |
| `JOIN number number` | `OK story` and the lower number. |
| `SPLIT number phrase` | `OK story` and the new story's number, or `OK removed` and a count. |
| `DISMISS number`, `RESTORE number` | `OK story` and its number. |

A page that has more ends with `more` and the request for the next. A page begins with `stale` if it's over a minute behind the headlines. A full disk causes that only if a review has something to save.

A refusal is `ERR word - advice`, and src/rejection.stet lists them. The connection is closed after `unknown`, `token`, `throttled` and `down`. After `down` or no reply, it's safe to send the same PUSH or edit again, though a SPLIT that was already made then gets `nothing`.

### Edits
An edit's reply comes once it's on disk, and pages are right by the next review. `STORY` then has a line such as `edited 2027-01-09T13:12:00+04:00 desk JOIN`. An edit of a story that's over is refused with `over`.
- **JOIN** makes two stories one, and keeps all the phrases of both. Either number then leads to it.
- **SPLIT** takes out every headline that has the phrase, which is one or two key words. Those become a new story if they have three timely voices within an hour, and are otherwise free to join or open another. It's refused with `nothing` if no headline has the phrase, and with `thin` if the rest lack three such voices. The phrase is then *barred* from the old story, until a JOIN brings in a headline that has it.
- **DISMISS** shows `dismissed` in place of a story's status, though it still gathers headlines. It comes back on **RESTORE**, when it's merged, joined or split, or once its pace is twice the peak that it had when it was dismissed.

## How it decides
The server *reviews* its headlines every five seconds. NOTES.md has the rules that must always hold, and the finer points.
- **Phrases.** A headline's *key words* are its words after folding (see [The tables](#the-tables)), without its credits and the common words. A phrase is one key word, or two in a row.
- **Credits.** A credit is a listed outlet's name that stands by itself, as in `Fire - Gulf News`, `Gulf News: Fire` or `Fire (Gulf News)`. A name inside a sentence is ordinary words.
- **Copies.** A headline is a copy if one from the 24 hours before it has the same key words in the same order, or the same main part. Parts are set apart by ` - `, ` – `, ` — ` or ` | `, and the main one has the most key words.
- **Voices.** A phrase or a story has a voice for each outlet whose headline isn't a copy.
- **Backlog.** A headline is `late` if it arrives over 20 minutes after its time, and `early` if it's dated over 2 minutes ahead. Neither counts toward a burst, a pace or a peak. Both count toward the usual rates, and can show who was first. Late originals can also make copies of a story's voices, which lowers its pace and its peak, and can leave it `fading`.
- **Usual rates.** A phrase's usual rate is its average voices in the two hours around this time of day, over the last 14 days. A day counts only if it had at least half as many outlets then as the third fullest day, since a day when feeds were missing would pass for a quiet one.
- **Bursts.** A phrase bursts when its voices in the last hour are more than twice its usual rate, plus two.
- **Stories.** Phrases that burst together, in headlines that no story has, open a story. One that bursts alone needs about twice as many voices. A story *rises* whenever one of its phrases bursts among its own headlines. From two hours after its latest rise it's *quiet*, and one shared word no longer brings a headline in.
- **Merges.** Two stories become one when three voices link them, and those are at least half of the last hour's voices in one.
- **Routine items.** A phrase is routine at an hour if it was used then on three of the last seven days. A headline that shares only such phrases with a story stays out if it came over half an hour before the story's news began.
- **First.** `first` quotes the story's earliest headline that isn't a copy, or its earliest if they all are. `began` is the time of its earliest, copy or not.
- **Status.** `pace` is a story's timely voices in the last half hour, and `peak` is its most in any half hour. It's `breaking` for half an hour from when it began, and then `developing`. It's `fading` when its pace is under half its peak, or when it hasn't risen for half an hour and its pace is under three. It's `over` after six hours without a rise.

## The tables
Folding gives a word's spellings one form. Case, accents, Arabic vowel marks, hamza on a letter and the forms of digits need no table. tables.json is a small sample of the rest, to be replaced by the desk's own, and every part is optional.

| Part | What it holds |
|-|-|
| `letters` | Each letter, with the letters that fold into it, and nothing between them. `""` takes those to drop. |
| `prefixes` | What to take off the start of a word, such as `ال`, again and again while three letters remain. So `الإلكتروني` is shown as `كتروني`. |
| `spellings` | Each word or name, with its variants. A translation here lets Arabic and English headlines join one story. |
| `common_words` | Words to ignore, including labels such as "breaking". |
| `outlets` | Each outlet, with its other names and any sister outlets, which then share one voice. **List them all,** since only these can be credits. |

The server doesn't start if the tables contradict themselves, or list a letter that can't be folded by itself, such as `ؤ` into `ء`. New tables take effect at a restart, and apply to the history too. The first review then corrects the last day's `copy` marks, drops the phrases that came only from credits, and removes a story that has none left.

HTML escapes are read before folding, in headlines, outlets' names and a SPLIT's phrase, but not in the tables. They're numbers, as in `&#39;` and `&#x2D;`, and the names `amp`, `lt`, `gt`, `quot`, `apos`, `nbsp`, `ndash`, `mdash`, `lsquo`, `rsquo`, `ldquo`, `rdquo`, `laquo`, `raquo`, `hellip`, `lrm` and `rlm`.

## Limits
**News can be missed.**
- Feeds' times are trusted. If one with a slow clock reprints other outlets' headlines, its reprints pass for the originals, and there may be no story.
- Different headlines count as copies if they share an unlisted credit or label that's their main part, such as `Middle East crisis live coverage - `.
- A dismissed story can take in real news that shares its words, and stay dismissed.
- A past day's copies are found only within its two hours, so reprints of earlier items can raise a usual rate enough to hide a story.

**A story can be false.**
- A copy can count as a new voice if it adds a credit that isn't recognized, as in `BBC: …` when that isn't listed, or any name in square brackets or after a tatweel. Such a credit can also become a story itself. So can an escape that isn't read, such as `&eacute;` or half of an emoji.
- An old headline that's stamped with the present time counts as new, unless its wording was seen in the day before it.
- Today's date can break as a story, and so can a weekly item.
- Usual rates can be too low until three days are fully covered. Three or more big nights can put the ordinary days out of them, and one can at an hour that never has three outlets.
- A story that new tables show to be one voice is kept, and so is one that an older build made from an escape, such as "amp". Dismiss it or let it fade.

**A story can have the wrong headlines, or the wrong beginning.**
- Two events can be one story if they share a word before the first is quiet, or two words at any time. Three or more roundups can merge them too. A quiet story's one-word follow-ups are left out, or open their own.
- A scoop that shares only routine phrases is left out. An everyday item can still be `first` if it's within half an hour of the news, or shares a phrase that isn't routine.
- If backlog ends over three hours before an event's timely follow-ups, they can show as `breaking`, with a later outlet first.
- An outage of six hours ends every story, and the event then gets a second one that begins later.
- After a SPLIT, the old story's follow-ups can go to the new one, if that kept their phrase. A second SPLIT's new story can take in what the first removed.
- Where one listed name contains another, a credit and the words beside it can spell the longer. So `Al Jazeera - English: Exams cancelled` is a copy of `Exams cancelled`.
- Only a headline's first 32 key words make phrases, so SPLIT and bars don't see a later one.

**Data can be lost.** A clock that's wrongly set over 15 days ahead erases everything. A store file that has been cut short opens without the headlines that it lost. Older builds' data opens, but an older build may refuse this one's.

**Size.** A headline may have 1,000 bytes and an outlet's name 200. An hour holds 10,000 headlines, of which one outlet may have 1,000, though a name that's written with escapes has a quota of its own. Headlines are kept for 15 days. A feed reader may send 128 MB before it reads any replies, if that takes under a minute. One edit can move roughly 750,000 headlines. If memory runs short, pushes and edits are refused and pages are marked `stale`.

| Load | Measured cost |
|-|-|
| 14 days at 2,000 ordinary headlines an hour | 350 MB, and 3 s to restart |
| 950,000 of the longest headlines | 4.1 GB, and about 30 s to restart |
| 500 stories and 40,000 other headlines that share a word | 6 s for a review |
| The first story to open in an hour, or to reach back into it | 0.1 s, or 4 s if the week's hours are full of the longest headlines |
| A story of 200,000 of the longest headlines | 7 s for a SPLIT, and 4 s for a JOIN |

## Known bugs
- With the disk full and nothing for a review to save, pushes are refused, but pages show a quiet day and aren't marked `stale`.
- Adding a translation or a spelling of a live story's words cuts that story off, and its follow-ups break as a new one.
- Backlog for a story that's over marks its headlines as copies but doesn't join it, so a later outlet can become `first`.
- A big story's `phrases` can leave out a word that all its headlines have, if that word is part of a pair that isn't among the ten shown.

## What's proved
The proofs cover calls that return, and take the store's word for its tables and files. They compare outlets, wordings and phrases after folding. Those about stories cover what a review or an edit works out. That exactly this is then saved and shown is only tested.

**Bursts**
- A phrase bursts exactly when its voices are more than twice its usual rate, plus two. Each voice uses the phrase, is from a different outlet, is timely and from the last hour, and isn't a copy.
- A review opens a story, or gives one a new rise, only for a burst among the saved headlines. So one outlet and its reprints, one syndicated headline or a backlog can't make one, whatever the usual rates are. Which headline is the reprint goes by the feeds' times, and by what has arrived so far. It isn't proved that all three voices are the story's own. That the folded headlines stay right from one review to the next is only tested.
- A usual rate is the average over just the days that count. Fetching those days' headlines, and keeping the rates between reviews, are only tested.
- Once three days have three or more outlets, one or two fuller days put no ordinary day out of the usual rates. An ordinary day has at least half the outlets of the fullest of the rest.
- One outlet's backlog, for days that no other covers, changes no rate, as long as some day has three outlets.

**Stories**
- When stories are gathered and merged, none is lost and no beginning moves later. A new beginning is the time of one of the story's headlines, and no headline that joins is earlier.
- The test of whether a headline fits a quiet story never passes it on one shared word. That reviews file headlines only by that test, by opening a story or by a merge is only tested.
- A story that began half an hour ago is never `breaking`. Given its pace and peak, it's `fading` exactly by the rule above.
- Measuring a story raises its peak only to a number of its own timely voices, and a peak that's counted again because of copies is never under three. The exact pace and peak are only tested.

**Edits**
- When stories are gathered and merged, none loses a bar, and no headline from the last two days comes under a bar on one of its phrases. Older headlines, and which bars a JOIN lifts, are only tested.
- Measuring a dismissed story brings it back exactly when its pace is at least twice the peak that was recorded.
- A rise that's found for a side of a split has three different outlets in the hour up to it. That only timely originals are counted is only tested.
- An edit succeeds only once the store reports a change as saved. That this change holds the edit is only tested.

**Headlines**
- What's saved of a PUSH has its outlet and headline byte for byte, and the time at which it really arrived. It's acknowledged only once the store reports its change as saved. Reading the feed's own time is only tested.
- No change edits a saved headline, or removes it within 15 days of when it appeared.
- Each quote on a page ends with a saved headline's outlet and text, and the page is sent unchanged. That it's the right headline is only tested.
- Identical texts get the same wording. Reading escapes leaves none, and doesn't change a text that has none. Headlines with the same times, which are the same once their escapes are read, get the same outlet, phrases and wording.
- A restart's corrections drop a story's phrase only if its headlines have it just with their credits, and never remove a story that has any other phrase.

## What's checked on every save
A change that breaks one of these rules isn't saved, and the log names the rule.
- A story's beginning is exactly the time of its earliest headline.
- A story that opens, rises or is split has timely headlines of its own, with three outlets' names and three texts, in the hour up to that rise. Those are compared as they were sent, without folding.
- A headline leaves a story only when that story is split, merged or removed.
- A peak falls only by a split, or as one of the story's headlines is marked `copy`, and then not below three.

Each review also checks that its headlines are in order and that the next story's number is free, since the proofs rely on both.

## What's only tested
- Tests cover folding, phrases, what counts as a credit or an escape, and that adding a credit changes nothing.
- They cover which headlines join which story, routine items, merges and roundups, who was first, `copy` marks, and that no burst is left off every page.
- They cover logins, quotas, duplicates, what each edit does, and that acknowledged headlines and edits survive crashes.

Many of the tests draw days at random and compare them with plain models. The thresholds have been tried only on made-up headlines. Nothing tests the `throttled` refusal, which doesn't apply to local or private addresses. To run everything, use `stet prove --thorough` and then `stet test --thorough --scripts`.

## The code
| Job | Modules in src/ |
|-|-|
| Handling a connection | talk, login, protocol, listing |
| Saving | state, story_rules |
| Running reviews and edits | desk, review, edits, bar |
| Reading a headline | escapes, folding, credits, report |
| Finding bursts | voices, usual, bursts |
| Making stories | gathering and its folder, story, roles, routine |
| Measuring stories | standing, peaks |
| Bringing old stories up to date | repairs |

The longer proofs are in src/proofs. Tests are in the .tests file that's named for their subject, and share the helpers in samples.tests and server.tests.
