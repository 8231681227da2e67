import html

test unescape {
  "Dubai&#39;s &#x627;&#X64a;&#x64A;" => "Dubai's ايي"
  "Caf&#0000000000000000000000233;"   => "Café"
  "R&D &amp; AT&T; Q&&quot;A"         => "R&D & AT&T; Q&\"A"
  "&#55295;&#57344;&#1114111;"        => "\u{d7ff}\u{e000}\u{10ffff}"

  // Any of an escape's own characters may have been escaped.
  "&amp;#39; &amp;amp;amp;lt;"        => "' <"
  "&#38;#x26;gt; &&#35;39;"           => "> '"
  "&#&#51;9; &a&#109;p;"              => "' &"
  "&lt&#59; &#59&#59&#59;"            => "< ;"

  // These are control characters, but browsers show two of them as dashes.
  "a&#0;b&#9;c&#10;d&#31;e"           => "a b c d e"
  "a&#127;b&#128;c&#149;d&#159;e"     => "a b c d e"
  "&#150;&#151;&#152;&#X096;&#x97;"   => "–— –—"
}

test "anything else is ordinary text" {
  names = "&bogus; &eacute; &AMP; &Amp; &amp amp; &am\u{200b}p; ＆amp; &; &x27;"
  numerals = "&#; &#x; &#39 &#+39; &#-39; &#3_9; &#٣٩; &#2f; &#xg; &#xX27; &#0x27;"
  numbers = "&#55296; &#xDFFF; &#1114112; &#x110000; &#4294967335; &#18446744073709551655;"
  for text in [names, numerals, numbers, "&amp ; & amp; &# 39;"] { expect unescape(text) == text }
}

const listed_names =
  "amp lt gt quot apos nbsp ndash mdash lsquo rsquo ldquo rdquo laquo raquo hellip lrm rlm"

test "the names are just those that README.md lists, and mean what they do in HTML" {
  expect Name.all.map(name => name.name).join(" ") == listed_names
  for name in listed_names.words() { expect unescape("&{name};") == html.entity(name) }
}

// ## A plain model

fn modeled_number(digits: Str, radix: Int) -> Text? {
  if digits.is_empty() { return none }
  var number = 0
  for digit in digits.chars {
    number = number * radix + try digit.to_digit(radix)
    if number > 1_114_111 { return none }
  }

  if 0xd800 <= number <= 0xdfff { return none }
  if number == 150 { return "–" }
  if number == 151 { return "—" }
  if number < 32 or 127 <= number < 160 { " " } else { "{Char(u32(number))}" }
}

fn modeled_escape(text: Str) -> Text? {
  body = try text.strip_suffix(";")
  for (start, radix) in [("&#", 10), ("&#x", 16), ("&#X", 16)] {
    if body.strip_prefix(start) is some(digits) and modeled_number(digits, radix) is some(meant) {
      return meant
    }
  }

  html.entity(try listed_names.words().first_where(name => body == "&{name}"))
}

// Replaces the last escape, where `unescape` begins with the first.
fn with_one_replaced(text: Str) -> Text? {
  for start in reverse 0..text.size {
    if text[start] != '&' { continue }
    end = start + 1 + (text[start..].find(';') else continue)
    if modeled_escape(text[start..end]) is some(meant) {
      return text[..start] + meant + text[end..]
    }
  }

  none
}

fn modeled(text: Str) -> Text { modeled(with_one_replaced(text) else return text) }

const fragments: List<Text> = ["&", "&#", "&#x", ";", "amp", "lt;", "38", "59", "3B;", "&#53;", "é"]

test "it agrees with the model on every text of up to five fragments" {
  var texts: List<Text> = [""]
  for _ in 0..5 {
    texts = texts.flat_map(text => fragments.map(fragment => text + fragment))
    for text in texts { expect (text, unescape(text)) == (text, modeled(text)) }
  }
}

test "it agrees with the model on every number up to 255, however that's written" {
  for number in 0..256 {
    hex = number.hex(1)
    for body in ["{number}", "00{number}", "x{hex}", "X00{hex.upper_ascii()}"] {
      for text in ["&#{body};", "&amp;#{body};"] {
        expect (text, unescape(text)) == (text, modeled(text))
      }
    }
  }
}

type Piece = any_text(Text) | fragment(u8) | decimal(u32) | hex(u16) | named(Name)

test "it agrees with the model on any text" (pieces: List<Piece>) {
  var text = ""
  for piece in pieces {
    text.add(match piece {
      :any_text(written) => written
      :fragment(choice) => fragments[Int(choice) % fragments.size]
      :decimal(number) => "&#{number};"
      :hex(number) => "&#x{number.hex(1)};"
      :named(name) => "&{name.name};"
    })
  }

  expect unescape(text) == modeled(text)
}
