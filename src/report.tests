import random
import unicode
import ./folding { Tables }
import ./headline { HeadlineText, OutletName }
import ./samples { escaped, noon, sample_folding, sent }

fn report_of(text: Str) -> Report { Report(sent(noon, "WAM", text), sample_folding()) }

test "the phrases are the key words, and each two in a row" {
  expect report_of("Fire in the Marina tower").phrases()
    == ["fire", "marina", "fire marina", "tower", "marina tower"]
  expect report_of("إخلاء المدرسة").phrases() == ["اخلاء", "مدرسه", "اخلاء مدرسه"]
  expect report_of("?!").phrases().is_empty()
}

test "a copy keeps its wording through a change of case, spelling, label or credit" {
  wording = report_of("Fire at Sheikh Zayed Road tower").wording
  for text in [
    "FIRE AT SHAIKH ZAYED ROAD TOWER!",
    "Breaking: Fire at Sheikh Zayed Road tower (Reuters)",
    "Fire at Sheikh Zayed Road tower - Gulf News",
    "Khaleej Times | Fire at Sheikh Zayed Road tower — latest",
  ] {
    expect report_of(text).wording == wording
  }

  expect report_of("Blaze at Sheikh Zayed Road tower").wording != wording
}

test "a very long headline has phrases from its start, and a wording from all of it" {
  start = List.filled_by(40, i => "w{i}").join(" ")
  expect report_of(start).phrases().last() == "w30 w31"
  expect report_of("{start} up north").wording != report_of("{start} down south").wording
}

// ## Credits

// Parts of a headline that have no credit in them, though some have an outlet's name.
table Part        | written: Str                    | words: Str {
  short           | "Fire"                          | "fire"
  plain           | "Quake hits Fujairah"           | "earthquake hits fujairah"
  arabic          | "إخلاء المدرسة"                 | "اخلاء مدرسه"
  unlisted        | "Daily Copy"                    | "daily copy"
  labeled         | "Markets: gold climbs (chart)"  | "markets gold climbs chart"
  name_first      | "Al Jazeera taken off air"      | "al jazeera taken off air"
  name_last       | "Raided: Al Jazeera"            | "raided al jazeera"
  name_in_label   | "Gulf News poll: rents rise"    | "gulf news poll rents rise"
  name_in_bracket | "Rents rise (Gulf News poll)"   | "rents rise gulf news poll"
  later_colon     | "Poll: Gulf News: rents rise"   | "poll gulf news rents rise"
  long            | "1 2 3 4 5 6 7 8 9 10 11 12 13" | "1 2 3 4 5 6 7 8 9 10 11 12 13"
}

table Name    | written: Str {
  common_word | "WAM"
  short       | "Gulf News"
  long        | "South China Morning Post"
  respelled   | "KHALEEJ-TIMES"
  other_name  | "Al Jazeera English"
  arabic      | "الامارات اليوم\u{200f}"
}

table Separator | written: Str {
  hyphen        | "-"
  en_dash       | "–"
  em_dash       | "—"
  bar           | "|"
}

type Place = before_colon | first_part(Separator) | later_part(Separator, u8) | in_brackets(u8)
type Parts = List<(Separator, Part)> where it.size <= 5
type Credits = List<(Name, Place)> where it.size <= 8

// Writes the parts, and then adds each credit to what there is so far.
fn credited_headline(parts: Parts, credits: Credits) -> Text {
  var pieces = List<Text>()
  for (separator, part) in parts {
    if not pieces.is_empty() { pieces.push(separator.written) }
    for word in part.written.words() { pieces.push(word) }
  }

  for (name, place) in credits {
    match place {
      :before_colon => pieces.insert(0, "{name.written}:")
      :first_part(separator) => pieces = ["{name.written}", "{separator.written}"] + pieces
      :later_part(separator, choice) => {
        ends = List
          .filled_by(pieces.size + 1, at => at)
          .filter(at => at == pieces.size or Separator.all.any(it => it.written == pieces[at]))
        at = ends[Int(choice) % ends.size]
        pieces.insert(at, name.written)
        pieces.insert(at, separator.written)
      }
      :in_brackets(choice) => pieces.insert(Int(choice) % (pieces.size + 1), "({name.written})")
    }
  }

  pieces.join(" ")
}

test "a headline's words and wording are those of its parts, whatever credits are added" (
  parts: Parts,
  credits: Credits,
) {
  var words = List<Str>(), wording: Str = ""
  for (_, part) in parts {
    words.extend(part.words.words().list())
    if part.words.words().count() > wording.words().count() { wording = part.words }
  }

  report = report_of("{credited_headline(parts, credits)} !")  // A headline is never blank.
  expect report.wording == wording
  expect report.words == words.first_items(32).join(" ")
}

// ## Credits added to any text

// No name here contains another. Rule 7 can't always hold for those, as the last test shows.
fn unambiguous_folding() -> Folding {
  outlets = Map.of(Name.all, name => (copy name.written, List<Text>()))
  Folding(Tables { common_words: ["wam the"], prefixes: ["ال"], outlets }) catch e { panic("{e}") }
}

// Every way to add this credit to the text.
fn with_credit(text: Str, name: Str) -> List<Text> {
  var ways: List<Text> = ["{name}: {text}", "{name}:{text}", "({name}){text}", "{text}({name})"]
  separators = Separator.all.map(separator => " {separator.written} ")
  for separator in separators {
    ways.append(["{name}{separator}{text}", "{text}{separator}{name}"])
  }

  for at, byte in text.bytes {
    if byte != ' ' { continue }
    ways.push("{text[..at]} ({name}){text[at..]}")
    if separators.any(separator => text[at..].starts_with(separator)) {
      for separator in separators { ways.push("{text[..at]}{separator}{name}{text[at..]}") }
    }
  }

  ways
}

fn expect_credit_is_ignored(text: Str, name: Str, folding: Folding) {
  if HeadlineText.of(text) is none { return }
  plain = Report(sent(noon, "A", text), folding)
  for credited in with_credit(text, name) {
    expect (credited, Report(sent(noon, "A", credited), folding)) == (credited, plain)
  }
}

// What the reading of credits pays attention to.
const fragments: List<Text> = ["Fire ", "Gulf", " News", "WAM", ":", "(", ")", " - ", "-", " |"]

type Scrap = HeadlineText where it.size <= 20
type Piece = scrap(Scrap) | fragment(u8) | name(Name) | separator(Separator)
type Pieces = List<Piece> where it.size <= 12

fn text_of(pieces: Pieces) -> Text {
  var text = ""
  for piece in pieces {
    match piece {
      :scrap(scrap) => text.add(scrap)
      :fragment(choice) => text.add(fragments[Int(choice) % fragments.size])
      :name(other) => text.add(other.written)
      :separator(separator) => text.add(" {separator.written} ")
    }
  }

  text
}

test "a credit changes nothing in any text, wherever it's added" (pieces: Pieces, name: Name) {
  expect_credit_is_ignored(text_of(pieces), name.written, unambiguous_folding())
}

test "a credit changes nothing in any text of up to four fragments" {
  folding = sample_folding()
  var texts: List<Text> = [""]
  for _ in 0..4 {
    texts = texts.flat_map(text => fragments.map(fragment => text + fragment))
    for text in texts { expect_credit_is_ignored(text, "Gulf News", folding) }
  }
}

// This is the limit of rule 7 in NOTES.md that the owner accepts.
test "a credit takes the word beside it, if together they spell a longer listed name" {
  expect report_of("English: Exams cancelled").wording == "english exams cancelled"
  expect report_of("Al Jazeera - English: Exams cancelled").wording == "exams cancelled"
  expect report_of("Al Jazeera - (WAM) English: Exams cancelled").wording
    == "english exams cancelled"

  expect report_of("English - Exams cancelled").words == "english exams cancelled"
  expect report_of("Al Jazeera: English - Exams cancelled").words == "exams cancelled"
}

// ## Characters that an editor can't see

const spaces: List<Text> = [" ", "\t", "\u{a0}", "\u{2009}", "\u{202f}"]
const invisibles: List<Text> = ["", "\u{200e}", "\u{200f}", "\u{61c}", "\u{202b}", "\u{2069}"]

test "invisible characters and the kind of space change nothing in a report" (
  parts: Parts,
  credits: Credits,
  seed: u64,
) {
  text = "{credited_headline(parts, credits)} - Gulf News"
  var rng = random.new(seed), disguised = ""
  for char in text.chars {
    disguised.add(if char == ' ' { spaces[rng.below(spaces.size)] } else { "{char}" })
    if not unicode.is_letter(char) { disguised.add(invisibles[rng.below(invisibles.size)]) }
  }

  if HeadlineText.of(disguised) is none { return }
  expect report_of(disguised) == report_of(text)
}

// ## HTML escapes

test "writing characters as escapes, again and again, changes nothing in a report" (
  name: Name,
  pieces: Pieces,
  seed: u64,
) {
  folding = sample_folding()
  var rng = random.new(seed), outlet = copy name.written, text = "R&D\t&bogus; {text_of(pieces)}"
  plain = Report(sent(noon, outlet, text), folding)
  for _ in 0..4 {
    outlet = OutletName.of(escaped(outlet, 6, edit rng)) else outlet
    text = HeadlineText.of(escaped(text, 6, edit rng)) else text
    expect Report(sent(noon, outlet, text), folding) == plain
  }
}
