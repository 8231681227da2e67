import server/scenarios
import ./samples { japan_reworded, lettered, sample_folding, tables_json }
import ./server {
  arrive_in_turn, edit_and_wait, headings, line_of, move_clock_to, outlets, with_server,
}

fn folded(text: Str) -> Text { sample_folding().key_words(text).join(" ") }

test folded {
  "BREAKING: Fire at Dubai's Marina!"       => "fire dubai marina"
  "Café ＲＥＯＰＥＮＳ"                     => "cafe reopens"
  "Shaikh Mohamed visits Abu-Dhabi, U.A.E." => "sheikh mohammed visits abu-dhabi uae"
  "Quake of 5.8 moves 1,200. 3 hurt"        => "earthquake 5.8 moves 1200 3 hurt"
  "زلزال بقوة ٥٫٨ في أبو ظبي"               => "earthquake بقوه 5.8 abu-dhabi"
  "Caf&#233; in Abu&nbsp;Dhabi"             => "cafe abu-dhabi"
  "the of - ..."                            => ""
}

test "Arabic spelling variants fold together" {
  for (one, other) in [
    ("إصابة", "اصابه"),
    ("مُسْتَشْفَى", "مستشفي"),
    ("انفجـــار", "انفجار"),
    ("بالمدرسة", "مدرسة"),
    ("ﺍﻧﻔﺠﺎﺭ", "انفجار"),
    ("انف\u{200d}جار\u{200f}", "انفجار"),
    ("أميركا", "امريكا"),
  ] {
    expect folded(one) == folded(other) and folded(one) != ""
  }

  expect folded("ألم") == "الم"  // This is too short to have a prefix.
}

test "an outlet is the same however its name is written" {
  folding = sample_folding()
  expect folding.outlet("Gulf News") == folding.outlet(" GULF-NEWS ")
  expect folding.outlet("Al Jazeera English") == folding.outlet("الجزيره")
  expect folding.outlet("Al&nbsp;Jazeera") == folding.outlet("&#x627;&amp;#1604;جزيرة")
  expect folding.outlet("Gulf News") != folding.outlet("Gulf Today")
}

test "the longest spelling wins" {
  folding =
    Folding(Tables { spellings: Map.of_pairs([("gulf", ["bay"]), ("oman gulf", ["bay oman"])]) })
  expect folding.key_words("bay oman bay") == ["oman-gulf", "gulf"]
}

fn folding_of(tables: Str) -> Folding { Folding(json.decode<Tables>(tables)) }

test "tables that contradict themselves are refused" {
  for tables in [
    `{"letters": {"a": "q", "b": "Q"}}`,
    `{"spellings": {"makkah": ["mecca"], "mecca": ["mekka"]}}`,
    `{"outlets": {"WAM": ["Agency"], "SPA": ["agency"]}}`,
  ] {
    expect folding_of(tables) fails BadTables(:folds_two_ways(_))
  }

  expect folding_of(`{"prefixes": ["-"]}`) fails BadTables(:has_no_letters("-"))
}

test "letters that can't be folded as they're listed are refused" {
  letters = each(
    `"ا": "أ إ آ"`,        // The spaces would become letters.
    `"": "a "`,            // This would drop them.
    `"": "ـ´"`,            // Unicode takes this accent for a space with a mark.
    `"ء": "ؤئ"`,           // Every waw and ya would become a hamza.
    `"ي": "ى", "ى": "ی"`,  // The last would stop at the second.
  )
  expect folding_of(`{"letters": {` + letters + `}}`) fails BadTables(_)
}

test "listing what's folded with no table changes nothing" {
  letters = each(`"لا": "ﻻ"`, `"'": "’"`, `"ss": "ß"`, `"ا": "أإآ"`, `"": "\u064e\u0651"`)
  text = "Dubai’s Straße إخلاء المدرسة"
  expect folding_of(`{"letters": {` + letters + `}}`).tokens(text) == folding_of("\{}").tokens(text)
}

test "a letter with a mark can be listed along with its plain letter" {
  folding = folding_of(`{"letters": {"ه": "ۀە", "": "'’"}}`)
  expect folding.tokens("خانۀ Sana’a Sana'a") == ["خانه", "sanaa", "sanaa"]
}

// No two of these are the same when they're folded with no table, except the punctuation.
const plain: List<Text> = ["ا", "ل", "و", "ي", "ى", "ء", "a", "s", "5", " ", "'", "’"]

// Unicode folds each of these into one or more of those.
const composed: List<Text> = ["أ", "ؤ", "ئ", "ﻻ", "ä", "ß", "٥", "´"]

type Variants = List<u8> where it.size <= 3
type Entries = List<(u8?, Variants)> where it.size <= 3

test "any table of letters is refused, or else folds what it lists and nothing else" (
  entries: Entries,
) {
  all = plain + composed
  letters = Map.of(entries, ((form, variants)) => {
    (
      form.map(choice => all[Int(choice) % all.size]) else "",
      variants.map(choice => all[Int(choice) % all.size]).join(""),
    )
  })

  folding = Folding(Tables { letters }) catch _ { return }
  for form, variants in letters {
    for variant in variants.chars {
      expect folding.tokens("x{variant}x") == folding.tokens("x{form}x")
    }
  }

  for letter in plain {
    if letters.any((_, variants) => variants.contains(letter)) { continue }
    expect folding.tokens("x{letter}x") == Folding(Tables {}).tokens("x{letter}x")
  }
}

// ## Prefixes

// There are so few that prefixes often begin each other, and words begin like prefixes.
type Letter = alef | lam | waw
type Prefix = List<Letter> where 1 <= it.size <= 3
type Prefixes = List<Prefix> where it.size <= 5
type Word = List<Letter> where 3 <= it.size <= 9

fn spelled(letters: [Letter]) -> Text {
  letters.map(letter => ["ا", "ل", "و"][Int(letter)]).join("")
}

test "a word matches itself with any listed prefix, and as a page shows it" (
  drawn: Prefixes,
  letters: Word,
) {
  word = spelled(letters)
  for prefixes in [drawn.map(spelled), json.decode<Tables>(tables_json).prefixes] {
    folding = Folding(Tables { prefixes })
    [shown] = folding.key_words(word) else panic("it isn't one word")
    expect shown.char_count() >= 3 and folding.key_words(shown) == [shown]
    for prefix in prefixes { expect folding.key_words(prefix + word) == [shown] }

    // Words don't match just by losing letters that no prefix has.
    expect folding.key_words("م{word}") == ["م{word}"]
  }
}

test "no word is empty or has a space in it" (text: Text) {
  expect sample_folding().key_words(text).all(word => not word.is_empty() and not word.has(' '))
}

// ## Words that begin like a prefix

test "a word that begins with a prefix's letters matches its form with the article" with scenarios {
  word: Text = each("إلكتروني", "بالستي")
  with_server(() => {
    move_clock_to(12)
    arrive_in_turn(lettered([
      "هجوم {word} يعطل البنوك",
      "الهجوم ال{word} يوقف الرحلات",
      "تحقيق في هجوم {word}",
    ]))
    expect headings() == ["story 1 breaking began 12:00 pace 3 peak 3 headlines 3"]
  })
}

test "a split takes such a word as it's spelled, and as the page shows it" with scenarios {
  is_from_page = each(false, true)
  with_server(() => {
    move_clock_to(12)
    arrive_in_turn(japan_reworded)
    arrive_in_turn([
      "D | زلزال يوقف الألعاب",
      "E | إلغاء الألعاب بعد زلزال",
      "F | تأجيل الألعاب بسبب زلزال",
    ])
    expect headings() == ["story 1 breaking began 12:00 pace 6 peak 6 headlines 6"]

    shown = line_of(1, "phrases")?.strip_prefix("earthquake, japan, ") else panic("it isn't shown")
    expect edit_and_wait("SPLIT 1 {if is_from_page { shown } else { "العاب" }}") == "OK story 2"
    expect outlets(1) == "A B C" and outlets(2) == "D E F"
  })
}
