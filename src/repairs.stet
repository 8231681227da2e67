// Brings up to date the stories that were saved under other tables, or by an older build. Nothing
// records which those are, so each repair leaves a story alone if it's already right.
// - `refolded` is cheap, since it reads no headlines. Every review applies it to the open stories,
//   which are the only ones whose bars and phrases have to match new headlines.
// - `find_corrections` folds each story's headlines again. The tables only change at a restart, so
//   only the first review calls it, for all the stories of the last day.
import ./bar { Bar }
import ./folding { Folding }
import ./report { news_words }
import ./roles { keep_phrase }
import ./state { Corrections, HeadlineKey, State }
import ./story { Story, StoryId }

// ## Bars and prefixes

// New tables may fold a bar differently, and an older build took only one prefix off each word.
pub fn refolded(story: Story, folding: Folding) -> Story {
  claim result.last_rise == story.last_rise

  var repaired = Story { ..story, phrases: Map(), bars: refolded_bars(story, folding) }
  for phrase, role in story.phrases {
    _ = keep_phrase(edit repaired.phrases, folding.without_prefixes(phrase), role)
  }

  repaired
}

pub fn refolded_bars(story: Story, folding: Folding) -> List<Bar> {
  story.bars.map(bar => Bar(bar.typed, folding))
}

// ## Credits

// Finds the phrases that turn out to be credits, in the stories that rose after `since`.
pub fn find_corrections(state: State, folding: Folding, since: Moment) -> Corrections {
  claim every (id, phrase) in result.credit_phrases { is_only_a_credit(phrase, id, state, folding) }

  Corrections {
    credit_phrases: state.stories_risen_after(since).flat_map(((id, story)) => {
      credit_phrases(state, id, story, folding).map(phrase => (id, phrase))
    }),
  }
}

// Returns the story's phrases that its headlines have only when their credits are counted.
fn credit_phrases(state: State, id: StoryId, story: Story, folding: Folding) -> List<Text> {
  claim every phrase in result { is_only_a_credit(phrase, id, state, folding) }

  var unused = story.phrases.keys(), with_credits = Set<Text>()
  keys = state.filings.all_with_key(it => it.story, id).keys()
  prove every key: HeadlineKey { keys.has(key) == (state.filings.row(key)?.story == id) }
  for done, key in keys {
    invariant every phrase in unused {
      every seen in keys[..done] { lacks_in_news(phrase, seen, state, folding) }
    }

    invariant every phrase in with_credits {
      any seen in keys { has_with_credits(phrase, seen, state, folding) }
    }

    if unused.is_empty() { break }
    text = state.filed_headline(key).text
    news = news_line(text, folding)
    unused.retain(phrase => not has_phrase(news, phrase))

    whole = whole_line(text, folding)
    with_credits.extend(unused.filter(phrase => has_phrase(whole, phrase)))
  }

  unused.filter(phrase => with_credits.has(phrase))
}

// None of the story's headlines has the phrase outside its credits, and one has it with them.
pub spec fn is_only_a_credit(phrase: Str, id: StoryId, state: State, folding: Folding) -> Bool {
  (every key: HeadlineKey {
    state.filings.row(key)?.story != id or lacks_in_news(phrase, key, state, folding)
  })
    and any key: HeadlineKey {
      state.filings.row(key)?.story == id and has_with_credits(phrase, key, state, folding)
    }
}

spec fn lacks_in_news(phrase: Str, key: HeadlineKey, state: State, folding: Folding) -> Bool {
  text = state.headlines.row(key)?.text else return false
  news_line(text, folding) returns _ and not news_line(text, folding).contains(" {phrase} ")
}

spec fn has_with_credits(phrase: Str, key: HeadlineKey, state: State, folding: Folding) -> Bool {
  text = state.headlines.row(key)?.text else return false
  whole_line(text, folding) returns _ and whole_line(text, folding).contains(" {phrase} ")
}

// A headline's key words without its credits, and with them. Unlike a Report's, neither is cut
// short, or a phrase that comes late in a long headline would pass for a credit.
fn news_line(text: Str, folding: Folding) -> Text { line_of(news_words(text, folding)) }

fn whole_line(text: Str, folding: Folding) -> Text { line_of(folding.key_words(text)) }

fn line_of(words: [Text]) -> Text { " {words.join(" ")} " }

fn has_phrase(line: Str, phrase: Str) -> Bool { line.contains(" {phrase} ") }
