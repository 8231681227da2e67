// A headline in its folded form, which is what gets compared and counted.
import sha256
import ./credits { parts_without_credits }
import ./escapes { unescape }
import ./folding { Folding }
import ./headline { Fingerprint, Headline, Timing }

// Only this many of a headline's key words make phrases, which bounds the memory that it takes.
const max_phrase_words = 32

// Headlines with the same `wording`, or the same `whole`, are copies of each other.
pub data Report {
  outlet: Text,
  words: Text,         // its key words, with a space between each two
  wording: Text,       // those of its main part
  whole: Fingerprint,  // of them all, which is smaller to keep than another text
  timing: Timing,
}

pub fn Report.new(headline: Headline, folding: Folding) -> Report {
  tokens = parts_without_credits(headline.text, folding)
  all_words = unsplit_words(tokens, folding)
  whole = sha256.sha256(all_words.join(" "))

  // Most headlines have just one part, which needn't be folded again.
  is_split = tokens.count(part => not part.is_empty()) > 1
  parts: List<List<Text>> = if is_split { words_by_part(tokens, folding) } else { [all_words] }

  // The shorter parts are taken for labels, or for the names of outlets that aren't listed.
  main_part = parts.min_by(words => -words.size) else panic("a text has at least one part")
  Report {
    outlet: folding.outlet(headline.outlet),
    words: parts.join([]).first_items(max_phrase_words).join(" "),
    wording: main_part.join(" "),
    whole,
    timing: headline.timing,
  }
}

pub spec fn Report.is_of(self, headline: Headline, folding: Folding) -> Bool {
  Report(headline, folding) returns _ and self == Report(headline, folding)
}

// Returns the words that a Report's phrases come from, without cutting them short.
pub fn news_words(text: Str, folding: Folding) -> List<Text> {
  words_by_part(parts_without_credits(text, folding), folding).join([])
}

fn words_by_part(parts: [List<Text>], folding: Folding) -> List<List<Text>> {
  parts.map(part => folding.key_words_among(part))
}

// Returns all the key words that the parts would have as one. Joining each part's own wouldn't do,
// since a separator can fall inside a name that the tables spell as one word.
fn unsplit_words(parts: [List<Text>], folding: Folding) -> List<Text> {
  folding.key_words_among(parts.join([]))
}

// They have the same key words in the same order, credits aside, however they're split into parts.
pub spec fn have_same_key_words(one: Str, other: Str, folding: Folding) -> Bool {
  unsplit_words(parts_without_credits(one, folding), folding)
    == unsplit_words(parts_without_credits(other, folding), folding)
}

// Identical headlines have the same wording, whoever carries them and whenever.
pub proof fn wording_depends_only_on_text(one: Headline, other: Headline, folding: Folding) {
  require one.text == other.text

  claim Report(one, folding).wording == Report(other, folding).wording
}

// Once a headline's escapes are read, nothing depends on how it was written.
pub proof fn escapes_leave_no_trace(one: Headline, other: Headline, folding: Folding) {
  require unescape(one.text) == unescape(other.text)
  require unescape(one.outlet) == unescape(other.outlet)
  require one.timing == other.timing

  claim Report(one, folding) == Report(other, folding)
}

pub fn Report.appeared(self) -> Moment { @timing.appeared() }

// A phrase is one key word, or two in a row. One that's used twice is listed twice.
pub fn Report.phrases(self) -> List<Str> {
  var phrases = List<Str>(), start = 0, previous_start: Int? = none
  for word in @words.words() {
    end = start + word.size
    phrases.push(word)
    if previous_start is some(pair_start) { phrases.push(@words[pair_start..end]) }
    previous_start = start
    start = end + 1
  }

  phrases
}

pub spec fn Report.has_phrase(self, phrase: Str) -> Bool {
  @phrases() returns _ and @phrases().has(phrase)
}

pub fn is_pair(phrase: Str) -> Bool { phrase.has(' ') }
