// Reads the HTML escapes that feeds leave in their text. As with folding, the result is only for
// comparing. A browser's rules won't do, since it knows more names and can do without a semicolon.
import unicode

table Name | char: Char {
  amp      | '&'
  lt       | '<'
  gt       | '>'
  quot     | '"'
  apos     | '\''
  nbsp     | '\u{a0}'
  ndash    | '–'
  mdash    | '—'
  lsquo    | '‘'
  rsquo    | '’'
  ldquo    | '“'
  rdquo    | '”'
  laquo    | '«'
  raquo    | '»'
  hellip   | '…'
  lrm      | '\u{200e}'
  rlm      | '\u{200f}'
}

// Replaces each escape with its character, until none is left. One pass does that, however many
// times the text was escaped, since a replacement can be part of a later escape.
pub fn unescape(text: Str) -> Text {
  claim has_no_escape(result)
  claim if has_no_escape(text) { result == text }

  if not text.has('&') { return text }

  var plain = ""
  for char in text.chars {
    invariant has_no_escape(plain)
    invariant if has_no_escape(text) { plain.bytes + _rest.bytes == text.bytes }

    // Without this, the second invariant takes a long search.
    prove if has_no_escape(text) and char == ';' { open_escape(plain) is none }

    var next = char
    while next == ';' {
      invariant has_no_escape(plain)

      (start, meant) = open_escape(plain) else break
      plain.truncate(start)
      next = meant
    }

    plain.push_char(next)
  }

  plain
}

// If a semicolon after the text would end an escape, returns where that begins and what it means.
fn open_escape(text: Str) -> (Size, Char)? {
  // Stopping at a semicolon keeps a text that's full of them from being searched again for each.
  start = try text.bytes.find_last_where(byte => byte is '&' | ';')
  if text[start] != '&' { return none }
  (start, try meaning(text[start + 1..]))
}

// Takes what's between an escape's ampersand and its semicolon.
fn meaning(body: Str) -> Char? {
  claim if result is not none {
    every byte in body.bytes { byte is not '&' | ';' }
  }

  number = body.strip_prefix("#") else return Name.from_name(body)?.char
  hex = number.strip_prefix("x") else number.strip_prefix("X")
  code = try if hex is some(digits) { digits.parse_digits(16) } else { number.parse_digits(10) }
  char = try Char.of(try u32.of(code))
  match code {
    // These are control characters too, but browsers show them as dashes.
    150 => '–'
    151 => '—'
    else => if unicode.category(char) is :control { ' ' } else { char }
  }
}

spec fn has_no_escape(text: Str) -> Bool {
  every end in 0..text.size {
    every start in 0..end {
      if text[start] == '&' and text[end] == ';' { meaning(text[start + 1..end]) is none }
    }
  }
}
