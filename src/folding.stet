// Folds the spellings of a word, or of an outlet's name, into one form, by the operator's tables.
// The result is only for comparing. Editors are always quoted the headline that the feed sent.
import json { Json }
import unicode
import ./escapes { unescape }

// A prefix stays on a word that would be left with fewer letters than this.
const min_stem_letters = 3

// The tables as they're supplied. In each Map, the key is the form that its values fold into.
pub data Tables is Json {
  letters: Map<Text, Text> = Map(),
  prefixes: List<Text> = [],
  spellings: Map<Text, List<Text>> = Map(),
  common_words: List<Text> = [],
  outlets: Map<Text, List<Text>> = Map(),
}

pub type BadTables =
  | has_no_letters(Text)
  | folds_two_ways(Text)
  | cannot_fold(letter: Text, form: Text)

pub BadTables is Shown {
  fn text(self) -> LogLine {
    match self {
      :has_no_letters(entry) => "{entry} has no letters or digits"
      :folds_two_ways(entry) => "{entry} is folded in two different ways"
      :cannot_fold(letter, form) => "{letter} can't be folded into {form} without changing others"
    }
  }
}

pub type Folding {
  letters: Map<Char, Text> = Map(),
  prefixes: List<Text> = [],           // None of these begins another.
  spellings: Map<Text, Text> = Map(),  // A key is one or more stems, with spaces between them.
  max_spelling_stems: Size = 0,
  common_words: Set<Text> = Set(),
  outlets: Map<Text, Text> = Map(),  // A key is a name's tokens, with nothing between them.
  outlet_beginnings: Set<Text> = Set(),
}

// Each table's entries are folded by the tables before it, so they can be written in any spelling.
pub fn Folding.new(tables: Tables) -> Folding {
  var folding = Folding {}
  for form, variants in tables.letters { folding.add_letters(form, variants) }

  for form, variants in tables.letters {
    for variant in listed_letters(variants) {
      if folding.fold_chars(variant) != folding.fold_chars(form) {
        fail BadTables.cannot_fold(variant, form)
      }
    }
  }

  for prefix in tables.prefixes { folding.add_prefix(folding.entry_tokens(prefix).join("")) }

  for form, variants in tables.spellings {
    for variant in [form] + variants { folding.add_spelling(form, variant) }
  }

  for entry in tables.common_words {
    folding.common_words.extend(folding.words(folding.tokens(entry)))
  }

  for form, variants in tables.outlets {
    for variant in [form] + variants { folding.add_outlet(form, variant) }
  }

  folding
}

fn Folding.add_letters(edit self, form: Str, variants: Str) {
  letter = plain_chars(form).map(char => "{char}").join("")
  for variant in listed_letters(variants) {
    if Folding {}.fold_chars(variant) == Folding {}.fold_chars(form) { continue }

    // A ligature or a letter with a mark would take its plain letters with it, so it only folds if
    // those are listed too.
    [char] = decomposed(variant).char_list() else continue
    if not char.is_space() and @letters.get_or_insert(char, letter) != letter {
      fail BadTables.folds_two_ways(variant)
    }
  }
}

// Marks and invisible characters are always dropped, so it makes no difference if they're listed.
fn listed_letters(variants: Str) -> List<Text> {
  unicode.nfc(variants)
    .char_list()
    .map(char => "{char}")
    .filter(it => not plain_chars(it).is_empty())
}

// A prefix that begins with another is kept as its two pieces. With "و" and "وال" listed, "والبيت"
// has to match both "البيت" and "بيت", so "ال" has to come off by itself too.
fn Folding.add_prefix(edit self, prefix: Str) {
  var pieces: List<Text> = [prefix]
  while pieces.pop() is some(piece) {
    if @prefixes.first_where(shorter => piece.starts_with(shorter)) is some(shorter) {
      if shorter != piece { pieces.push(piece[shorter.size..]) }
    } else {
      pieces.append(@prefixes.filter(longer => longer.starts_with(piece)))
      @prefixes.retain(other => not other.starts_with(piece))
      @prefixes.push(piece)
    }
  }
}

fn Folding.add_spelling(edit self, form: Str, variant: Str) {
  word = @entry_tokens(form).join("-")
  stems = @entry_tokens(variant).map(token => @stem(token))
  @max_spelling_stems = max(@max_spelling_stems, stems.size)
  if @spellings.get_or_insert(stems.join(" "), word) != word {
    fail BadTables.folds_two_ways(variant)
  }
}

fn Folding.add_outlet(edit self, form: Str, variant: Str) {
  outlet = @entry_tokens(form).join("")
  name = @entry_tokens(variant).join("")
  if @outlets.get_or_insert(name, outlet) != outlet { fail BadTables.folds_two_ways(variant) }

  var beginning = ""
  for char in name.chars {
    beginning.push_char(char)
    @outlet_beginnings.add(beginning)
  }
}

fn Folding.entry_tokens(self, entry: Str) -> List<Text> {
  tokens = @tokens(entry)
  if tokens.is_empty() { fail BadTables.has_no_letters(entry) }
  tokens
}

// Returns the same text for every spelling of an outlet's name.
pub fn Folding.outlet(self, name: Str) -> Text { @outlet_as_sent(unescape(name)) }

// The same, but it takes an escape for ordinary text.
pub fn Folding.outlet_as_sent(self, name: Str) -> Text {
  letters = @tokens(name).join("")
  @outlets.get(letters) else letters
}

// These two take tokens that have been joined, with nothing between them.
pub fn Folding.is_outlet_name(self, letters: Str) -> Bool { @outlets.has(letters) }

pub fn Folding.begins_outlet_name(self, letters: Str) -> Bool { @outlet_beginnings.has(letters) }

// Returns the folded words of a text in order, without the common ones. None has a space in it.
pub fn Folding.key_words(self, text: Str) -> List<Text> {
  @key_words_among(@tokens(unescape(text)))
}

pub fn Folding.key_words_among(self, tokens: [Text]) -> List<Text> {
  @words(tokens).filter(word => not @common_words.has(word))
}

// Takes off the prefixes that a saved phrase still has, as it may from an older build.
pub fn Folding.without_prefixes(self, phrase: Str) -> Text {
  words = phrase.words().map(word => {
    if @stem(word) == word { copy word } else { @words(@tokens(word)).join(" ") }
  })

  words.join(" ")
}

fn Folding.words(self, tokens: [Text]) -> List<Text> {
  stems = tokens.map(token => @stem(token))
  var words = List<Text>(), at = 0
  while at < stems.size {
    (word, stem_count) = @first_word(stems[at..])
    words.push(word)
    at += stem_count
  }

  words
}

// Returns the word that the stems begin with, and how many it takes. The longest spelling wins.
fn Folding.first_word(self, stems: [Text]) -> (Text, Size) {
  for count in reverse 1..min(@max_spelling_stems, stems.size) + 1 {
    if @spellings.get(stems[..count].join(" ")) is some(word) { return (word, count) }
  }

  (stems[0], 1)
}

// Takes off one prefix after another, since a word's own first letters may look like one.
fn Folding.stem(self, token: Str) -> Text {
  var stem = token
  loop {
    prefix = @prefixes.first_where(listed => stem.starts_with(listed)) else return stem
    rest = stem[prefix.size..]
    if rest.char_count() < min_stem_letters { return stem }
    stem = rest
  }
}

// Splits a text into its runs of letters and digits. "5.8" and "1,000" are each one token.
pub fn Folding.tokens(self, text: Str) -> List<Text> {
  @fold_chars(text).words().map(token => copy token)
}

// Folds the letters and digits, and puts a space for anything else.
fn Folding.fold_chars(self, text: Str) -> Text {
  chars = plain_chars(text)
  var spaced = ""
  for at, char in chars {
    if @letters.get(char) is some(letter) {
      spaced.add(letter)
    } else if unicode.digit_value(char) is some(digit) {
      spaced.add_int(digit)
    } else if unicode.is_letter(char) {
      spaced.push_char(char)
    } else if char is '.' | '٫' and is_between_digits(chars, at) {
      spaced.push('.')
    } else if not (char is ',' | '٬' and is_between_digits(chars, at)) {
      spaced.push(' ')
    }
  }

  spaced
}

fn is_between_digits(chars: [Char], at: Size) -> Bool {
  0 < at < chars.size - 1 and unicode.is_digit(chars[at - 1]) and unicode.is_digit(chars[at + 1])
}

// Takes away what Unicode itself says is only presentation: case, ligatures and the shapes of
// Arabic letters, accents, vowel marks and hamza, and invisible characters.
fn plain_chars(text: Str) -> List<Char> {
  decomposed(text).char_list().filter(char => {
    unicode.category(char) is not :nonspacing_mark and not unicode.is_default_ignorable(char)
  })
}

fn decomposed(text: Str) -> Text { unicode.fold_full(unicode.nfkd(text)) }
