# What Is Suddenly News

A TCP server for a news desk. Feed readers push Arabic and English headlines to it. It finds the phrases that independent outlets are suddenly using more than they usually do at that hour, and gathers those into stories. Editors read when each story began, who carried it first and whether it's fading. They can also join, split and dismiss stories.

## Running it

    stet build
    FEED_TOKENS=demo:0123456789abcdef0123 tmp/main --listen 127.0.0.1:7000 --tables tables.json

FEED_TOKENS lists the feed readers as `name:token`, with commas between them. The optional EDITOR_TOKENS lists the editors in the same way. Give each a random token. The server doesn't start if one is in both lists. Data is kept in `data/`, or in the folder that `--data` names. There's no TLS, so keep the port on a private network.

Then, in another bash:

```bash
exec 3<>/dev/tcp/127.0.0.1/7000
ago() { date -Iseconds -d "$1 minutes ago"; }
cat >&3 <<END
LOGIN 0123456789abcdef0123
PUSH $(ago 9) البيان | عاجل: حريق في برج بالمارينا
PUSH $(ago 6) Gulf News | Fire breaks out in Marina tower
PUSH $(ago 5) Daily Copy | Fire breaks out in Marina tower - Gulf News
PUSH $(ago 2) The National | Crews battle Marina tower fire
END
sleep 6; echo "STORY 1" >&3; timeout 1 cat <&3
```

After an `OK` for each line, that prints the following, with the times of your own run:

    OK 8
    story 1 breaking began 2027-01-09T13:01:00+04:00 pace 3 peak 3 headlines 4
      phrases fire, tower, marina
      first 2027-01-09T13:01:00+04:00 البيان | عاجل: حريق في برج بالمارينا
      noticed 2027-01-09T13:10:04+04:00
      original timely 2027-01-09T13:01:00+04:00 البيان | عاجل: حريق في برج بالمارينا
      original timely 2027-01-09T13:04:00+04:00 Gulf News | Fire breaks out in Marina tower
      copy timely 2027-01-09T13:05:00+04:00 Daily Copy | Fire breaks out in Marina tower - Gulf News
      original timely 2027-01-09T13:08:00+04:00 The National | Crews battle Marina tower fire

**For real use, first push three days of old headlines from every feed.** With no history, every phrase is unusual, and most stories are noise. With less than three full days, the usual rates can be too low (see below).

## The protocol
A request is one line of UTF-8, and requests may be sent without waiting for replies. A feed reader may send up to 128 MB before it reads any, if that takes under a minute. For more, read the replies while sending.

| Request | Reply |
|-|-|
| `LOGIN token` | `OK`. PUSH needs a feed reader's, and the four edits an editor's. Reading needs none |
| `PUSH time outlet \| headline` | `OK timely`, `OK late`, `OK early` or `OK duplicate`, once it's on disk. The time is RFC 3339, with its zone. The headline is everything after the first ` \| ` |
| `STORIES [skip]` | `OK n` and n lines: the days of history in use, and three lines for each story that rose in the last day, breaking ones first and dismissed ones last |
| `STORY number [skip]` | `OK n` and n lines: that story and its headlines, earliest first |
| `JOIN number number` | `OK story` and the lower number, which now has both stories |
| `SPLIT number phrase` | `OK story` and the new story's number, or `OK removed` and a count |
| `DISMISS number`, `RESTORE number` | `OK story` and its number |

A page that has more ends with `more` and the request for the next. One that begins with `stale` is over a minute behind the headlines, as when the disk is full. Times are Dubai's.

A refusal is `ERR word - advice` (src/rejection.stet lists them). The connection is closed after `unknown`, `token`, `throttled` and `down`. After `down` or no reply, send the same PUSH again, which is always safe. An edit can be sent again too, and a SPLIT that was already made then gets `nothing`.

## Edits
An edit is made straight after a review, and the reply comes once it's on disk. Pages are right by the next review. `STORY` then has a line such as `edited 2027-01-09T13:12:00+04:00 desk JOIN` after `noticed`, with the latest edit's time, editor and command. A merged story's number leads to the story that has it now. An unknown number is refused with `missing`, and a story that's over with `over`. An edit that has nothing to do succeeds, and changes nothing.
- **JOIN** makes two stories one, as a merge does, and keeps all the phrases of both.
- **SPLIT** takes out every headline that has the phrase, credits aside. The phrase has to fold to one or two key words. SPLIT and bars go by a headline's first 32 key words, so they don't see a phrase that comes later. It's refused with `nothing` if no headline has it, and with `thin` if the rest couldn't stand alone, which takes three timely voices within an hour. Those taken out become a new story if they can stand alone, and are otherwise free to join or open another. Each story keeps the old phrases that its headlines have, and is measured afresh from those headlines.
- **Bars.** A split phrase is barred from the old story. No headline that has it gets in, even by a merge, until a JOIN brings one in.
- **DISMISS** shows `dismissed` in place of a story's status. It still gathers headlines. It comes back on **RESTORE**, when it's merged, joined or split, or once its pace is twice the peak that it had when it was dismissed.

Stories that were saved before there were edits can be edited. But an earlier build refuses the data once this one has saved a story.

## How it decides
The stories are reviewed every five seconds. NOTES.md has the rules that must always hold, and their accepted limits.
- **HTML escapes** are read first, and then **credits** are set aside (see below for both).
- **Phrases** are single words and pairs of words, after folding, without the common words.
- **Copies.** A headline is a copy if an earlier one, from the 24 hours before it, has all the same key words in the same order, however either is split into parts. It's also a copy if just their main parts match. A headline's main part is the one with the most key words, so a short label such as ` — latest` makes no difference.
- **Voices.** A phrase has a voice for each outlet that used it in a headline that isn't a copy.
- **Backlog.** A headline is `late` if it arrives over 20 minutes after its time, and `early` if it's dated over 2 minutes ahead. Neither counts toward a burst, a pace or a peak, so backlog can't show that a story is fading. Both count toward the usual rate, and can show who was first.
- **Bursts.** A phrase's usual rate is its average voices in the two hours around this time of day, over those of the last 14 days that count (see below). A past day's copies are found only within those two hours. It bursts when its voices in the last hour are more than twice that, plus two.
- **Stories.** Phrases that burst in the same headlines open a story. One that bursts alone needs about twice as many voices. Only the headlines that no story has taken count toward that, and it makes no difference if another story has the phrase. A story rises whenever one of its phrases bursts among its own headlines, and the rise has the time of that burst's latest voice. After a SPLIT, it last rose with the latest of any three timely voices within an hour.
- **Quiet stories.** A headline whose only match with a story's phrases is one word, rare or everyday, doesn't join it if it appeared two hours or more after the story's latest rise. It's free to join or open another. This binds reviews, and not SPLIT. Words can't always tell a follow-up from a new event, so this has two limits. Within those two hours, or with more words in common, two events can still be one story. And a quiet story's one-word follow-ups are left out, or may open a story of their own.
- **Merges.** Two stories become one when three voices link them, and those are at least half of the last hour's voices in one. So two roundups, such as `Top stories: Japan earthquake and Marina fire`, merge nothing, and each goes to just one of the stories. That has a limit: three or more roundups can look just like one event, and make two stories one.
- **Routine items.** A phrase is routine at an hour of the clock if any headline used it in that hour, or within half an hour of it, on three of the seven days before. At a desk whose headlines go back only one or two days, it takes each of those. A headline that shares only such phrases with a story doesn't join it if it appeared over half an hour before the story began, not counting the other routine items that it took in. Words can't always tell a scoop from a routine item, so this has a limit each way. A scoop that shares only routine phrases is left out. And an everyday item can still join, and be `first`, if it's within that half hour or shares one phrase that isn't routine.
- **First.** `first` quotes the story's earliest headline that isn't marked `copy`, or its earliest if they all are. `began` is the time of its earliest, copy or not.
- **Status.** `pace` is a story's timely voices in the last half hour, and `peak` is its most timely voices in any half hour. A peak falls if those voices turn out to be copies, but not below three, so a story that's left with one voice or none still fades. It's `breaking` for half an hour from when it began, and then `developing`. It's `fading` when its pace is under half its peak, or when it hasn't risen for half an hour and its pace is under three. It's `over` after six hours without a rise, whatever its pace.

## Which days count
A day when feeds were missing would pass for a quiet one, so each past day's outlets are counted, in the two hours around this time of day.
- Take the days that have three or more outlets. The **yardstick** is the number of outlets on the third fullest of them. Days that tie each take a place. If there are only one or two such days, it's the smallest number among them.
- A day counts toward the usual rates, and toward `history`, if it has at least half the yardstick's outlets. A big night counts like any other.
- If no day has three outlets, every day with headlines counts.

Outlet counts can't always tell a big night from days when feeds were missing, so this has two limits:
- Three or more big nights can still put the ordinary ones out.
- Until three days are fully covered, days that only a few feeds cover can count, and lower the rates.

A day with only one or two outlets is never taken as fully covered. So at an hour that's always that quiet, one big night can put the ordinary ones out (see NOTES.md).

## HTML escapes
An escape is read as its character in a headline, an outlet's name and a SPLIT's phrase. It always ends with a semicolon, and is one of these:
- `&#` and a Unicode number in decimal, as in `&#39;`
- `&#x` or `&#X` and that number in hexadecimal, in either case, as in `&#x2D;`
- `&` and one of these names, in lower case: `amp`, `lt`, `gt`, `quot`, `apos`, `nbsp`, `ndash`, `mdash`, `lsquo`, `rsquo`, `ldquo`, `rdquo`, `laquo`, `raquo`, `hellip`, `lrm`, `rlm`.

Reading goes on until none is left, so `&amp;#39;` is an apostrophe. The numbers 150 and 151 are read as `–` and `—`, as a browser shows them. An escape for any other control character is read as a space. Anything else is ordinary text, including another name such as `&eacute;`, a surrogate's number (55296 to 57343) and a number above 1114111.

An escaped dash, bar, colon or bracket sets a part or a credit apart, just as the character does. Quotes keep their escapes. PUSH's limits, quotas and duplicates go by what was sent. Escapes aren't read in the tables, so write the characters themselves there.

Headlines that were saved before escapes were read are read this way from the next restart, as under new tables (see below). A story that they had already made stays, even one about "amp", so dismiss it or let it fade.

## Credits
A credit is any name in the tables' `outlets`, in any spelling that folds to it, that stands by itself in one of these places:
- as a whole part of the headline, where parts are set apart by ` - `, ` – `, ` — ` or ` | `, as in `Fire in tower - Gulf News`
- at the very start, before a colon, as in `Gulf News: Fire in tower`
- in round brackets, as in `Fire in tower (Gulf News)`.

It makes no difference which outlet pushed the headline, how long the credit is, or how many there are. A credit has no say in whether a headline is a copy, and makes no phrase in bursts, usual rates or stories. A headline that's nothing but credits is accepted, and has no phrases. Quotes keep their credits. An outlet's name inside a sentence, as in `Police raid Al Jazeera`, is ordinary words.

That has one limit, where one listed name contains another. If a credit and the words beside it spell the longer name, that name is the credit. So `Al Jazeera - English: Exams cancelled` is a copy of `Exams cancelled`, and not of `English: Exams cancelled`. With another credit in between, as in `Al Jazeera - (WAM) English: Exams cancelled`, the shorter name is the credit.

**List all of the desk's outlets in the tables,** with every name that feeds give them. A credit or label that isn't listed is ordinary words, so:
- If it's a part with more key words than the news, or as many and comes first, it's the main part in place of the news. A copy can then count as a new voice, and make a false story. And different headlines that share it count as copies, so a real story can be missed.
- Before a colon or in brackets, it makes a copy a new voice, however short it is, unless it's all common words.
- It makes phrases, so it can become a story when several outlets suddenly carry it.

## The tables
tables.json is a small sample, to be replaced by the desk's own. Every part is optional. Case, accents, Arabic vowel marks, hamza on a letter and the forms of digits are folded with no table.

| Part | Holds |
|-|-|
| `letters` | Each letter, with the letters that fold into it. `""` takes those to drop. Put nothing between them |
| `prefixes` | What to take off the start of a word, such as `ال`, again and again while three letters remain |
| `spellings` | Each word or name, with its variants. A translation here lets Arabic and English headlines join one story |
| `common_words` | Words to ignore, including labels such as "breaking" |
| `outlets` | Each outlet, with its other names and any sister outlets, which then share one voice. Only these names can be credits |

A word of three or more letters matches itself with any listed prefix, even if it begins with a prefix's letters. So `إلكتروني` and `الإلكتروني` are both `كتروني`, which is how `phrases` shows them. SPLIT takes any of the three.

The server doesn't start if the tables contradict themselves, or list a letter that can't be folded by itself, such as `ؤ` into `ء`, which would take every `و` with it.

New tables take effect at a restart, and apply to the history too. The first review also corrects the last day's stories: it drops the phrases that came only from credits, removes a story that has none left, and takes the `copy` mark off a headline that no longer has an original. It keeps a story that turns out to be one voice.

## What's proved
The proofs cover calls that return, and take the store's word for its tables and files. They compare outlets, wordings and phrases as they've been folded. Of folding, all that's proved is that identical text gets the same wording, and what's said of escapes below. The proofs about stories cover what a review or an edit works out. That exactly this is then saved, and shown on a page, is only tested.

**Stories.**
- A review opens a story, or gives one a new rise, only for a burst among the saved headlines. A burst takes three timely headlines from the last hour, with different outlets and different key words, and none may repeat a saved text from the day before it. So one outlet and its reprints, one syndicated headline or a backlog can't make one, whatever the usual rates are. This has three limits:
  - It isn't proved that all three headlines are the story's own. Each save makes a looser check (see below).
  - Which headline is the reprint goes by the feeds' times, and by what has arrived so far.
  - Each review reuses the headlines that the last one folded. A review is proved to leave those right. That they stay right until the next is only tested.
- When stories are gathered and merged, none is lost and no beginning moves later. A new beginning is the time of one of the story's headlines, and no headline that joins is earlier. It isn't proved that those headlines are all about one event.
- The test of whether a headline fits a story never passes it on one shared word, if it appeared two hours or more after the story's last rise. That a review files headlines only by that test, or to open a story, or by a merge, is only tested.
- A story whose beginning is half an hour old never has the status `breaking`. Given its pace and peak, it's `fading` exactly by the rule above, so never while its pace is at least three and at least half its peak. Counting the pace is only tested.
- Measuring a story raises its peak only to a number of its own timely voices. A peak that's counted again because of copies is never under three. That it's exactly the voices of the busiest half hour is only tested, against a plain count on drawn days.

**Edits.**
- When stories are gathered and merged, none loses a bar, and no headline from the last two days comes under a bar on one of its phrases. That a merge heeds older headlines too, that bars are folded afresh, and which bars a JOIN lifts, are only tested.
- Measuring a dismissed story brings it back exactly when its pace is at least twice the peak that was recorded. That nothing else but an edit or a merge does is only tested.
- A rise that's found for a side of a split has three different outlets in the hour up to it. That only timely originals are counted, and that it's the latest such rise, are only tested.
- An edit succeeds only once the store reports a change as saved. That this change holds the edit, and that the reply waits for it, are only tested.
- Submitting an edit takes an `Editor`, which the compiler lets only src/login.stet make. That it makes one only for an editor's token is tested.

**Bursts.**
- A phrase bursts exactly when its voices are more than twice its usual rate, plus two. None is missed. That a burst then becomes a story is only tested.
- Each voice uses the phrase, is from a different outlet, is from the last hour and arrived within 20 minutes. No headline in the day before it had the same key words, or the same main part, so one outlet can't make a burst even with others copying it.
- Given each past day's two hours of headlines, a usual rate is the phrase's average voices over just the days that count, by the rule above. Fetching those headlines, and keeping the rates between reviews, are only tested.
- Once three days have three or more outlets, one or two fuller days, however full, put no ordinary day out of the usual rates. An ordinary day is one with at least half the outlets of the fullest of the rest.
- One outlet's backlog, for days that no other covers, changes no usual rate, as long as some day has three outlets. Other backlog can change which days count, and so lower a rate.

**Headlines and quotes.**
- What's saved of a PUSH has the outlet and the headline of the line that was read, byte for byte, and the time at which it really arrived. It's acknowledged only once the store reports its change as saved. Reading the feed's own time, which decides what's backlog, and recognizing a duplicate, which isn't saved again, are only tested.
- No change edits a saved headline, or removes it within 15 days of when it appeared. So backlog is kept for less than 15 days after it's pushed.
- Each quote on a page ends with a saved headline's outlet and text, and the page is sent unchanged. That it's the right headline for its place is only tested.

**Escapes.** Reading a text's escapes leaves none, and doesn't change a text that has none. Two headlines with the same times, whose texts and outlets' names are the same once that's done, get the same outlet, phrases and wording. What counts as an escape, that each is read as the right character, and that the text around it is kept, are only tested.

**A restart's corrections** drop a phrase only if, under the new tables, none of the story's headlines has it outside its credits, and one has it with them. They never remove a story that has any other phrase. Which words are credits is only tested.

## What's checked as it runs
A change that breaks one of these isn't saved, and the log names the rule. If that change is a review's, pages are soon marked `stale`.
- A story's beginning is exactly the time of its earliest headline.
- A story that opens, rises or is split has timely headlines of its own, with three outlets' names and three texts, in the hour up to that rise. Names and texts are compared as they were sent, so this check would pass three spellings of one outlet, or one headline with three credits.
- A headline leaves a story only when that story is split, merged or removed.
- A peak falls only by a split, or as one of the story's headlines is marked `copy`, and then not below three.

Each review also checks that its headlines are in order of appearance, and that the next story's number is free. The proofs rely on both.

## What's only tested
- That adding a credit changes nothing. It's tried on arbitrary text, on every short mix of names and punctuation, and on drawn days, as far as the saved stories. Its one limit is under Credits, above.
- That writing a character as an escape changes nothing. Reading escapes is checked against a plain model, and drawn headlines and days are tried with and without them.
- That routine items stay out of a story, and its scoop gets in. It's tried on drawn daily schedules.
- That two roundups merge no stories, and three linking voices do. It's tried on drawn pairs of events.
- That no burst is left off every page. After each review of a drawn day, the headlines that are in no story have to open none by themselves.
- Folding and making phrases, which headlines join which story, when stories merge, who was first, `copy` marks and pace.
- Logins, quotas and duplicates, and that an acknowledged headline survives a crash and is quoted exactly after it.
- Which headlines a split takes, what an edit's stories then show, and that an acknowledged edit survives reviews and crashes. Drawn days with drawn edits are checked against a plain model.

The tests include a plain model of bursts and a simulated morning with hidden events. The thresholds have been tried only on made-up headlines. Nothing tests the `throttled` refusal, which doesn't apply to local or private addresses.

## Size
With 14 days at 2,000 ordinary headlines an hour, it used 350 MB at most and restarted in 3 seconds. With 950,000 of the longest headlines, from the last four days, it used 4.1 GB and restarted in 25 seconds. When all 14 days were full at this time of day, with the longest headlines and no word repeated, it used 3.7 GB and took half a minute to restart. A feed reader's batch takes up to three times its size while it waits. Reviews slow down when hundreds of stories share a word: one took 6 seconds with 500 such stories, and 40,000 other headlines that had it. The first time that a story opens in an hour or reaches back into one, a review works out that hour's routine phrases. That took a tenth of a second with ordinary headlines, and 4 seconds when the week's hours were full of the longest. If memory runs short, pushes and edits are refused and pages are marked `stale`.

In a story of 200,000 of the longest headlines, a SPLIT took 7 seconds, a JOIN 4 and a DISMISS half a second. Reviews wait meanwhile, and pushes waited under a second. An edit is one change to the store, whose limit of 64 MiB comes to roughly 750,000 headlines moved.

## The code
talk, login, protocol and listing handle a connection, and state holds what's saved, which story_rules checks. desk runs each review, which goes from escapes, folding, credits and report, through voices, usual, routine and bursts, to gathering, story and peaks. It also makes each edit, which edits works out with bar and standing. The longer proofs are in src/proofs.
