// Sets aside a headline's credits. A credit is a listed outlet's name that stands by itself as a
// whole part, at the very start before a colon, or in round brackets.
//
// Each credit is found as its place ends, and those found so far don't get in the way of the next.
// So "WAM: Gulf News: Fire" and "Fire - Gulf News (WAM)" each have two.
import unicode
import ./escapes { unescape }
import ./folding { Folding }

// These set the parts of a headline apart, as " | " does.
const separators: List<Text> = [" - ", " – ", " — "]

const colon_and_brackets = ascii_set(":()")

type Item = token(Text) | credit(letters: Text) | separator

// What has been read of a headline, and where among the items each unclosed bracket began.
type Reader { folding: read Folding, items: List<Item> = [], brackets: List<Size> = [] }
  claim every start in @brackets { start <= @items.size }

// Returns the tokens of each of the headline's parts, without the credits. Some may be empty.
pub fn parts_without_credits(text: Str, folding: Folding) -> List<List<Text>> {
  var reader = Reader { folding }
  for part in parts_of(text) { reader.read_part(part) }

  reader.items.split_where(item => item is :separator).map(part => {
    part.filter_map(item => if item is :token(token) { token } else { none })
  })
}

// A separator is found as an editor sees it, whatever kind its spaces are, past any marks that
// set the direction of the text, and even if it's escaped.
fn parts_of(text: Str) -> List<Text> {
  var marked = ""
  for char in unescape(text).chars {
    if not unicode.is_default_ignorable(char) {
      marked.push_char(if char.is_space() { ' ' } else { char })
    }
  }

  for separator in separators { marked = marked.replace(separator, " | ") }

  marked.split_text(" | ").map(part => copy part)
}

fn Reader.read_part(edit self, part: Str) {
  var rest = part
  loop {
    end = rest.bytes.find_in(colon_and_brackets) else rest.size
    for token in take @folding.tokens(rest[..end]) { @items.push(:token(token)) }

    match rest.get(end) else break {
      ':' => @mark_credit(0)
      '(' => @brackets.push(@items.size)
      else => if @brackets.pop() is some(start) { @mark_credit(start) }
    }

    rest = rest[end + 1..]
  }

  @mark_credit(if @items.find_last(:separator) is some(at) { at + 1 } else { 0 })
  @items.push(:separator)
}

// If the items from `start` on spell an outlet's name, replaces them with one credit.
fn Reader.mark_credit(edit self, start: Size) {
  require start <= @items.size

  name = name_spelled_by(@items[start..], @folding) else return
  @items.truncate(start)
  for edit bracket in @brackets { bracket = min(bracket, start) }

  @items.push(:credit(name))
}

// A credit among the items may have been added to the name, or may be a piece of it, as in
// "Agence France-Presse (AFP)". So each is tried both ways.
fn name_spelled_by(items: [Item], folding: Folding) -> Text? {
  var readings: List<Text> = [""]
  for at, item in items {
    match item {
      :token(letters) => readings = continued(readings, letters, folding)
      :credit(letters) if is_near_token(items, at) => {
        for longer in continued(readings, letters, folding) { readings.push_unique(longer) }
      }
      :credit(_) | :separator => {}
    }

    if readings.is_empty() { return none }
  }

  readings.first_where(letters => folding.is_outlet_name(letters))
}

// A piece of a name is beside the rest of it, or across a separator. Trying the other credits too
// would make a headline that has hundreds of them slow to read.
fn is_near_token(items: [Item], at: Size) -> Bool {
  items[max(at - 2, 0)..min(at + 3, items.size)].any(item => item is :token(_))
}

fn continued(readings: [Text], letters: Str, folding: Folding) -> List<Text> {
  readings.map(reading => reading + letters).filter(longer => folding.begins_outlet_name(longer))
}
