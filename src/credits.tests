import server/scenarios
import ./folding { Tables }
import ./server { no_stories, now, only_story, push, push_from, read_stories, with_server }

// The parts that are left, under tables with names that hold a credit, a separator or a colon.
fn remains(text: Str) -> Text {
  outlets: List<(Text, List<Text>)> = [
    ("Agence France-Presse (AFP)", ["AFP"]),
    ("BBC - Arabic", ["BBC"]),
    ("Gulf News", []),
    ("News 24:7", []),
    ("البيان", []),
  ]
  tables = Tables { prefixes: ["ال"], outlets: Map.of_pairs(outlets) }
  folding = Folding(tables) catch e { panic("{e}") }
  parts_without_credits(text, folding)
    .filter(part => not part.is_empty())
    .map(part => part.join(" "))
    .join(" | ")
}

test remains {
  // A credit leaves the rest as it would be without it.
  "Fire(Gulf News)spreads"                  => "fire spreads"
  "Fire - Gulf News - three hurt"           => "fire | three hurt"
  "DUBAI (AFP) - Fire at 10:30"             => "dubai | fire at 10 30"
  "Fire ((Gulf News (AFP)))"                => "fire"
  "(AFP) BBC | Gulf News : Fire"            => "fire"

  // An escape counts as its character.
  "Fire&nbsp;&mdash;&rlm; Gulf&#32;News"    => "fire"
  "BBC &#124; Fire &#45; three hurt"        => "fire | three hurt"
  "BBC&#58; Fire &#40;AFP&amp;#x29;"        => "fire"
  "Fire &am\u{200b}p; smoke"                => "fire amp smoke"

  // A name is found whole, whatever marks it has.
  "Fire - Agence France-Presse (AFP)"       => "fire"
  "Fire - Agence France-Presse (AFP) (BBC)" => "fire"
  "BBC | Agence France-Presse (AFP): Fire"  => "fire"
  "(BBC - Arabic) Fire"                     => "fire"
  "Big (BBC - Arabic) fire"                 => "big fire"
  "BBC - Arabic: Fire"                      => "fire"
  "News 24:7: Fire"                         => "fire"

  // These names don't stand by themselves in a credit's place, or aren't listed.
  "Latest | Gulf News: Fire"                => "latest | gulf news fire"
  "Fire (Gulf News"                         => "fire gulf news"
  "Fire (live) Gulf News)"                  => "fire live gulf news"
  "Fire [Gulf News]"                        => "fire gulf news"
  "Fire -Gulf News"                         => "fire gulf news"
  "Gulf (Gulf News)"                        => "gulf"
  "Fire - Gulf Newsroom"                    => "fire | gulf newsroom"
  "بيان: حريق"                              => "بيان حريق"
}

test "where no outlet is listed, every token stays in its part" (pieces: List<(Text, u8)>) {
  marks = [":", "(", ")", " | ", " "]
  text = pieces.map(((piece, mark)) => "{piece}{marks[Int(mark) % marks.size]}").join("")
  folding = Folding(Tables {})
  expect parts_without_credits(text, folding).filter(part => not part.is_empty())
    == parts_of(text).map(part => folding.tokens(part)).filter(part => not part.is_empty())
}

// ## At the real server

const quake_reports: List<Text> = [
  "B | Fujairah quake shakes homes",
  "C | Residents flee as quake hits Fujairah",
]

test "one headline with long credits is one voice, and its copies are quoted with them"
    with scenarios {
  with_server(() => {
    syndicated: List<Text> = [
      "WAM | Earthquake hits Fujairah",
      "South China Morning Post | Earthquake hits Fujairah - South China Morning Post",
      "Middle East Eye | Middle East Eye | Earthquake hits Fujairah",
    ]
    push_from(now() - 9m, syndicated)
    expect read_stories() == no_stories

    push_from(now() - 6m, quake_reports)
    expect only_story("pace 3 peak 3 headlines 5")[1..] == [
      "first {syndicated[0]}",
      "noticed",
      "original timely {syndicated[0]}",
      "copy timely {syndicated[1]}",
      "copy timely {syndicated[2]}",
      "original timely {quake_reports[0]}",
      "original timely {quake_reports[1]}",
    ]
  })
}

test "a credit before a colon or in brackets makes no new voice" with scenarios {
  with_server(() => {
    push_from(now() - 9m, [
      "WAM | Oil tanker seized near Strait of Hormuz",
      "Khaleej Times | Khaleej Times: Oil tanker seized near Strait of Hormuz",
      "Gulf News | Oil tanker seized near Strait of Hormuz (Gulf News)",
    ])
    expect read_stories() == no_stories
  })
}

test "an Arabic credit makes no new voice, even without its hamza" with scenarios {
  with_server(() => {
    push_from(now() - 9m, [
      "وام | زلزال يضرب الفجيرة",
      "الإمارات اليوم | الامارات اليوم: زلزال يضرب الفجيرة",
      "البيان | زلزال يضرب الفجيرة (البيان)",
    ])
    expect read_stories() == no_stories
  })
}

test "a credit makes no new voice when its dash has a direction mark or a no-break space"
    with scenarios {
  with_server(() => {
    push_from(now() - 9m, [
      "وام | زلزال يضرب الفجيرة",
      "البيان | زلزال يضرب الفجيرة \u{200f}- البيان",
      "الجزيرة | زلزال يضرب الفجيرة\u{a0}- الجزيرة",
    ])
    expect read_stories() == no_stories
  })
}

test "two headlines with the same long credit aren't copies" with scenarios {
  with_server(() => {
    outlet = "Asharq Al Awsat English"
    expect push("feed", now() - 10h, "{outlet} | Gold climbs - {outlet}") == "OK late"

    scoop = "{outlet} | Quake hits Fujairah - {outlet}"
    push_from(now() - 9m, [scoop] + quake_reports)
    expect only_story("pace 3 peak 3 headlines 3")[1..] == [
      "first {scoop}",
      "noticed",
      "original timely {scoop}",
      "original timely {quake_reports[0]}",
      "original timely {quake_reports[1]}",
    ]
  })
}

test "where one listed name contains another, the longer is the credit" with scenarios {
  with_server(() => {
    push_from(now() - 9m, [
      "WAM | Exams cancelled",
      "B | Al Jazeera - English: Exams cancelled",
      "C | Schools say exams cancelled",
    ])
    expect read_stories() == no_stories

    push_from(now() - 6m, ["D | Parents told exams cancelled"])
    expect only_story("pace 3 peak 3 headlines 4")
      .has("copy timely B | Al Jazeera - English: Exams cancelled")
  })
}

test "a credit that unrelated headlines share is no story" with scenarios {
  with_server(() => {
    push_from(now() - 9m, [
      "A | Gold prices climb again - Associated Press",
      "B | School term dates announced - Associated Press",
      "C | Tennis star wins final - Associated Press",
    ])
    expect read_stories() == no_stories
  })
}

test "a headline that's nothing but credits is accepted, and makes no story" with scenarios {
  with_server(() => {
    push_from(now() - 9m, [
      "A | Gulf News",
      "B | Khaleej Times: Gulf News",
      "C | Gulf News (Middle East Eye)",
    ])
    expect read_stories() == no_stories
  })
}

test "an outlet's name inside a sentence can be the news" with scenarios {
  with_server(() => {
    push_from(now() - 9m, [
      "A | Police raid Al Jazeera",
      "B | Al Jazeera taken off air",
      "C | Staff held at Al Jazeera",
    ])
    expect only_story("pace 3 peak 3 headlines 3")[0] == "phrases al jazeera"
  })
}

test "a short credit or label that isn't listed leaves a copy a copy" with scenarios {
  with_server(() => {
    push_from(now() - 9m, [
      "WAM | Fire breaks out in Marina tower",
      "A | Fire breaks out in Marina tower - Daily Copy",
      "B | Fire breaks out in Marina tower — latest",
    ])
    expect read_stories() == no_stories
  })
}
