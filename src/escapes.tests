import html
import server/scenarios
import ./samples { items_saying, japan_reworded, lettered }
import ./server {
  arrive, arrive_in_turn, ask, edit_and_wait, headings, move_clock_to, outlets, read_page, restart,
  tomorrow_at, with_server,
}

test unescape {
  "Dubai&#39;s &#x627;&#X64a;&#x64A;" => "Dubai's ايي"
  "Caf&#0000000000000000000000233;"   => "Café"
  "R&D &amp; AT&T; Q&&quot;A"         => "R&D & AT&T; Q&\"A"
  "&#55295;&#57344;&#1114111;"        => "\u{d7ff}\u{e000}\u{10ffff}"

  // Any of an escape's own characters may have been escaped.
  "&amp;#39; &amp;amp;amp;lt;"        => "' <"
  "&#38;#x26;gt; &&#35;39;"           => "> '"
  "&#&#51;9; &a&#109;p;"              => "' &"
  "&lt&#59; &#59&#59&#59;"            => "< ;"

  // These are control characters, but browsers show two of them as dashes.
  "a&#0;b&#9;c&#10;d&#31;e"           => "a b c d e"
  "a&#127;b&#128;c&#149;d&#159;e"     => "a b c d e"
  "&#150;&#151;&#152;&#X096;&#x97;"   => "–— –—"
}

test "anything else is ordinary text" {
  names = "&bogus; &eacute; &AMP; &Amp; &amp amp; &am\u{200b}p; ＆amp; &; &x27;"
  numerals = "&#; &#x; &#39 &#+39; &#-39; &#3_9; &#٣٩; &#2f; &#xg; &#xX27; &#0x27;"
  numbers = "&#55296; &#xDFFF; &#1114112; &#x110000; &#4294967335; &#18446744073709551655;"
  for text in [names, numerals, numbers, "&amp ; & amp; &# 39;"] { expect unescape(text) == text }
}

const listed_names =
  "amp lt gt quot apos nbsp ndash mdash lsquo rsquo ldquo rdquo laquo raquo hellip lrm rlm"

test "the names are just those that README.md lists, and mean what they do in HTML" {
  expect Name.all.map(name => name.name).join(" ") == listed_names
  for name in listed_names.words() { expect unescape("&{name};") == html.entity(name) }
}

// ## A plain model

fn modeled_number(digits: Str, radix: Int) -> Text? {
  if digits.is_empty() { return none }
  var number = 0
  for digit in digits.chars {
    number = number * radix + try digit.to_digit(radix)
    if number > 1_114_111 { return none }
  }

  if 0xd800 <= number <= 0xdfff { return none }
  if number == 150 { return "–" }
  if number == 151 { return "—" }
  if number < 32 or 127 <= number < 160 { " " } else { "{Char(u32(number))}" }
}

fn modeled_escape(text: Str) -> Text? {
  body = try text.strip_suffix(";")
  for (start, radix) in [("&#", 10), ("&#x", 16), ("&#X", 16)] {
    if body.strip_prefix(start) is some(digits) and modeled_number(digits, radix) is some(meant) {
      return meant
    }
  }

  html.entity(try listed_names.words().first_where(name => body == "&{name}"))
}

// Replaces the last escape, where `unescape` begins with the first.
fn with_one_replaced(text: Str) -> Text? {
  for start in reverse 0..text.size {
    if text[start] != '&' { continue }
    end = start + 1 + (text[start..].find(';') else continue)
    if modeled_escape(text[start..end]) is some(meant) {
      return text[..start] + meant + text[end..]
    }
  }

  none
}

fn modeled(text: Str) -> Text { modeled(with_one_replaced(text) else return text) }

const fragments: List<Text> = ["&", "&#", "&#x", ";", "amp", "lt;", "38", "59", "3B;", "&#53;", "é"]

test "it agrees with the model on every text of up to five fragments" {
  var texts: List<Text> = [""]
  for _ in 0..5 {
    texts = texts.flat_map(text => fragments.map(fragment => text + fragment))
    for text in texts { expect (text, unescape(text)) == (text, modeled(text)) }
  }
}

test "it agrees with the model on every number up to 255, however that's written" {
  for number in 0..256 {
    hex = number.hex(1)
    for body in ["{number}", "00{number}", "x{hex}", "X00{hex.upper_ascii()}"] {
      for text in ["&#{body};", "&amp;#{body};"] {
        expect (text, unescape(text)) == (text, modeled(text))
      }
    }
  }
}

type Piece = any_text(Text) | fragment(u8) | decimal(u32) | hex(u16) | named(Name)

test "it agrees with the model on any text" (pieces: List<Piece>) {
  var text = ""
  for piece in pieces {
    text.add(match piece {
      :any_text(written) => written
      :fragment(choice) => fragments[Int(choice) % fragments.size]
      :decimal(number) => "&#{number};"
      :hex(number) => "&#x{number.hex(1)};"
      :named(name) => "&{name.name};"
    })
  }

  expect unescape(text) == modeled(text)
}

// ## At the real server

test "one headline is one voice, however it's escaped" with scenarios {
  texts: List<Text> = each(
    [
      "Dubai&#39;s airport closed by fog",
      "Dubai’s airport closed by fog",
      "Dubai&apos;s airport closed by fog",
    ],
    [
      "Earthquake hits Fujairah",
      "Earthquake hits Fujairah &#8211; Gulf News",
      "Earthquake hits Fujairah&nbsp;&mdash;&nbsp;Khaleej Times",
    ],
    [
      "Marina tower fire spreads",
      "Marina tower fire &#x73;pread&#X73;",
      "&amp;quot;Marina tower fire spreads&amp;amp;quot;",
      "Marina tower fire&#10;spreads",
    ],
    [
      "Marina tower fire",
      "Marina tower fire &#150; Gulf News",
      "Marina tower fire &#x97; Khaleej Times",
    ],
  )
  with_server(() => {
    move_clock_to(12)
    arrive_in_turn(lettered(texts))
    expect read_page("STORIES") == ["history 0 days"]
  })
}

test "one outlet is one voice, however its name is escaped" with scenarios {
  with_server(() => {
    move_clock_to(12)
    arrive(["Gulf News | Marina tower fire spreads"])
    arrive(["Gulf&nbsp;News | Crews battle Marina tower fire"])
    arrive(["Gulf&#32;News | Marina tower fire is out"])
    expect read_page("STORIES") == ["history 0 days"]
  })
}

test "an escape that unrelated headlines share is no story" with scenarios {
  with_server(() => {
    move_clock_to(12)
    arrive_in_turn(lettered([
      "Oil &amp; gas shares climb",
      "Marks &amp; Spencer opens store",
      "Food &amp; drink fair begins",
      "Health &amp; safety rules change",
      "Arts &amp; crafts market returns",
      "Rock &amp; roll star dies",
    ]))
    expect read_page("STORIES") == ["history 0 days"]
  })
}

test "what only looks like an escape is ordinary words" with scenarios {
  with_server(() => {
    move_clock_to(12)
    arrive_in_turn(lettered([
      "Marina tower fire",
      "Marina tower fire &bogus;",
      "Marina tower fire &#39",
      "Marina tower fire &#1114112;",
    ]))
    expect headings() == ["story 1 breaking began 12:00 pace 4 peak 4 headlines 4"]
    expect read_page("STORY 1").count(line => line.starts_with("original ")) == 4
  })
}

test "escaped headlines count toward the usual rates of their real words" with scenarios {
  with_server(() => {
    move_clock_to(12)
    for day in 1..=3 {
      arrive(
        items_saying(3, "Caf&#233; cr&#232;me prices", "D{day}N"),
        tomorrow_at(12) - 24h * day,
        "OK late",
      )
    }

    arrive_in_turn(items_saying(3, "Café crème prices"), tomorrow_at(12))
    expect read_page("STORIES") == ["history 3 days"]
  })
}

test "a split's phrase may be escaped, and its bar holds however a headline is" with scenarios {
  with_server(() => {
    move_clock_to(12)
    arrive_in_turn(japan_reworded)
    move_clock_to(12, 1)
    arrive_in_turn(items_saying(3, "Fujairah earthquake"))
    expect headings() == ["story 1 breaking began 12:00 pace 6 peak 6 headlines 6"]
    expect ask("SPLIT 1 &amp;") == "ERR usage"
    expect edit_and_wait("SPLIT 1 &quot;Fujairah&quot;") == "OK story 2"
    expect headings() == [
      "story 2 breaking began 12:01 pace 3 peak 3 headlines 3",
      "story 1 breaking began 12:00 pace 3 peak 3 headlines 3",
    ]

    restart()
    arrive(["D | Japan earthquake team flies to Fuj&#97;irah"])
    expect outlets(1) == "A B C" and outlets(2) == "N1 N2 N3 D"
  })
}
