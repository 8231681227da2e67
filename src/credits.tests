import ./folding { Tables }

// The parts that are left, under tables with names that hold a credit, a separator or a colon.
fn remains(text: Str) -> Text {
  outlets: List<(Text, List<Text>)> = [
    ("Agence France-Presse (AFP)", ["AFP"]),
    ("BBC - Arabic", ["BBC"]),
    ("Gulf News", []),
    ("News 24:7", []),
    ("البيان", []),
  ]
  tables = Tables { prefixes: ["ال"], outlets: Map.of_pairs(outlets) }
  folding = Folding(tables) catch e { panic("{e}") }
  parts_without_credits(text, folding)
    .filter(part => not part.is_empty())
    .map(part => part.join(" "))
    .join(" | ")
}

test remains {
  // A credit leaves the rest as it would be without it.
  "Fire(Gulf News)spreads"                  => "fire spreads"
  "Fire - Gulf News - three hurt"           => "fire | three hurt"
  "DUBAI (AFP) - Fire at 10:30"             => "dubai | fire at 10 30"
  "Fire ((Gulf News (AFP)))"                => "fire"
  "(AFP) BBC | Gulf News : Fire"            => "fire"

  // An escape counts as its character.
  "Fire&nbsp;&mdash;&rlm; Gulf&#32;News"    => "fire"
  "BBC &#124; Fire &#45; three hurt"        => "fire | three hurt"
  "BBC&#58; Fire &#40;AFP&amp;#x29;"        => "fire"
  "Fire &am\u{200b}p; smoke"                => "fire amp smoke"

  // A name is found whole, whatever marks it has.
  "Fire - Agence France-Presse (AFP)"       => "fire"
  "Fire - Agence France-Presse (AFP) (BBC)" => "fire"
  "BBC | Agence France-Presse (AFP): Fire"  => "fire"
  "(BBC - Arabic) Fire"                     => "fire"
  "Big (BBC - Arabic) fire"                 => "big fire"
  "BBC - Arabic: Fire"                      => "fire"
  "News 24:7: Fire"                         => "fire"

  // These names don't stand by themselves in a credit's place, or aren't listed.
  "Latest | Gulf News: Fire"                => "latest | gulf news fire"
  "Fire (Gulf News"                         => "fire gulf news"
  "Fire (live) Gulf News)"                  => "fire live gulf news"
  "Fire [Gulf News]"                        => "fire gulf news"
  "Fire -Gulf News"                         => "fire gulf news"
  "Gulf (Gulf News)"                        => "gulf"
  "Fire - Gulf Newsroom"                    => "fire | gulf newsroom"
  "بيان: حريق"                              => "بيان حريق"
}

test "where no outlet is listed, every token stays in its part" (pieces: List<(Text, u8)>) {
  marks = [":", "(", ")", " | ", " "]
  text = pieces.map(((piece, mark)) => "{piece}{marks[Int(mark) % marks.size]}").join("")
  folding = Folding(Tables {})
  expect parts_without_credits(text, folding).filter(part => not part.is_empty())
    == parts_of(text).map(part => folding.tokens(part)).filter(part => not part.is_empty())
}
