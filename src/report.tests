import ./samples { noon, sample_folding, sent }

fn report_of(text: Str) -> Report { Report(sent(noon, "WAM", text), sample_folding()) }

test "the phrases are the key words, and each two in a row" {
  expect report_of("Fire in the Marina tower").phrases()
    == ["fire", "marina", "fire marina", "tower", "marina tower"]
  expect report_of("إخلاء المدرسة").phrases() == ["اخلاء", "مدرسه", "اخلاء مدرسه"]
  expect report_of("?!").phrases().is_empty()
}

test "a copy keeps its wording through a change of case, spelling, label or credit" {
  wording = report_of("Fire at Sheikh Zayed Road tower").wording
  for text in [
    "FIRE AT SHAIKH ZAYED ROAD TOWER!",
    "Breaking: Fire at Sheikh Zayed Road tower (Reuters)",
    "Fire at Sheikh Zayed Road tower - Gulf News",
    "Khaleej Times | Fire at Sheikh Zayed Road tower — latest",
  ] {
    expect report_of(text).wording == wording
  }

  expect report_of("Blaze at Sheikh Zayed Road tower").wording != wording
}

test "a very long headline has phrases from its start, and a wording from all of it" {
  start = List.filled_by(40, i => "w{i}").join(" ")
  expect report_of(start).phrases().last() == "w30 w31"
  expect report_of("{start} up north").wording != report_of("{start} down south").wording
}

// ## Credits

// Parts of a headline that have no credit in them, though some have an outlet's name.
table Part        | written: Str                    | words: Str {
  short           | "Fire"                          | "fire"
  plain           | "Quake hits Fujairah"           | "earthquake hits fujairah"
  arabic          | "إخلاء المدرسة"                 | "اخلاء مدرسه"
  unlisted        | "Daily Copy"                    | "daily copy"
  labeled         | "Markets: gold climbs (chart)"  | "markets gold climbs chart"
  name_first      | "Al Jazeera taken off air"      | "al jazeera taken off air"
  name_last       | "Raided: Al Jazeera"            | "raided al jazeera"
  name_in_label   | "Gulf News poll: rents rise"    | "gulf news poll rents rise"
  name_in_bracket | "Rents rise (Gulf News poll)"   | "rents rise gulf news poll"
  later_colon     | "Poll: Gulf News: rents rise"   | "poll gulf news rents rise"
  long            | "1 2 3 4 5 6 7 8 9 10 11 12 13" | "1 2 3 4 5 6 7 8 9 10 11 12 13"
}

table Name    | written: Str {
  common_word | "WAM"
  short       | "Gulf News"
  long        | "South China Morning Post"
  respelled   | "KHALEEJ-TIMES"
  other_name  | "Al Jazeera English"
  arabic      | "الامارات اليوم\u{200f}"
}

table Separator | written: Str {
  hyphen        | "-"
  en_dash       | "–"
  em_dash       | "—"
  bar           | "|"
}

type Place = before_colon | first_part(Separator) | later_part(Separator, u8) | in_brackets(u8)
type Parts = List<(Separator, Part)> where it.size <= 5
type Credits = List<(Name, Place)> where it.size <= 8

// Writes the parts, and then adds each credit to what there is so far.
fn credited_headline(parts: Parts, credits: Credits) -> Text {
  var pieces = List<Text>()
  for (separator, part) in parts {
    if not pieces.is_empty() { pieces.push(separator.written) }
    for word in part.written.words() { pieces.push(word) }
  }

  for (name, place) in credits {
    match place {
      :before_colon => pieces.insert(0, "{name.written}:")
      :first_part(separator) => pieces = ["{name.written}", "{separator.written}"] + pieces
      :later_part(separator, choice) => {
        ends = List
          .filled_by(pieces.size + 1, at => at)
          .filter(at => at == pieces.size or Separator.all.any(it => it.written == pieces[at]))
        at = ends[Int(choice) % ends.size]
        pieces.insert(at, name.written)
        pieces.insert(at, separator.written)
      }
      :in_brackets(choice) => pieces.insert(Int(choice) % (pieces.size + 1), "({name.written})")
    }
  }

  pieces.join(" ")
}

test "a headline's words and wording are those of its parts, whatever credits are added" (
  parts: Parts,
  credits: Credits,
) {
  var words = List<Str>(), wording: Str = ""
  for (_, part) in parts {
    words.extend(part.words.words().list())
    if part.words.words().count() > wording.words().count() { wording = part.words }
  }

  report = report_of("{credited_headline(parts, credits)} !")  // A headline is never blank.
  expect report.wording == wording
  expect report.words == words.first_items(32).join(" ")
}
