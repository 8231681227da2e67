// The roles of a story's phrases, and how well a headline fits them.
import ./report { Report, is_pair }

const max_phrases_per_story = 40

// What a phrase says about a headline that uses it, strongest first.
pub type Role =
  | telling     // It's rare and most of the story uses it, so the headline belongs.
  | sufficient  // It's in everyday use, but it's all that the story has to go by.
  | supporting  // The headline belongs if it has another of the story's phrases too.

// Returns whether that gained anything. A phrase's role can get stronger, but never weaker.
pub fn keep_phrase(edit phrases: Map<Text, Role>, phrase: Str, role: Role) -> Bool {
  if phrases.get(phrase) is some(kept) and Int(kept) <= Int(role) { return false }
  phrases[phrase] = role
  true
}

// Reviews heed this limit, and edits don't.
pub fn has_room_for(phrases: Map<Text, Role>, phrase: Str) -> Bool {
  phrases.size < max_phrases_per_story or phrases.has(phrase)
}

// Weakest first. The better a headline fits, the longer it may come before the story's earliest
// one, since a weak match from hours before is more likely another event than a scoop.
pub table Fit  | reach: Duration {
  sufficient   | 10m
  two_phrases  | 30m
  rare_word    | 30m
  unmistakable | 3h
}

// Returns those of the phrases that the headline has, each once.
pub fn used_by(report: Report, phrases: Map<Text, Role>) -> List<Str> {
  from report

  Set.of(report.phrases().filter(phrase => phrases.has(phrase))).keys()
}

// Returns the Fit of a headline that uses these of the phrases, or none if they aren't enough.
pub fn fit_of(used: [Str], phrases: Map<Text, Role>) -> Fit? {
  // One phrase is enough, unless it's only a supporting one.
  claim every phrase, role in phrases {
    if role is not :supporting and used.has(phrase) { result is not none }
  }

  separate = used.count(phrase => not used.any(other => is_word_of(phrase, other)))
  telling = used.filter(phrase => phrases[phrase] is :telling)

  if telling.any(phrase => is_pair(phrase) or separate >= 2) {
    :unmistakable
  } else if not telling.is_empty() {
    :rare_word
  } else if separate >= 2 {
    :two_phrases
  } else if used.any(phrase => phrases[phrase] is :sufficient) {
    :sufficient
  } else {
    none
  }
}

pub fn is_word_of(word: Str, phrase: Str) -> Bool { is_pair(phrase) and phrase.words().has(word) }
