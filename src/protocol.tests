test "a push has a time with its zone, an outlet, and the rest of the line" {
  expect parse("PUSH 2027-03-01T13:00:00+04:00 صحيفة البيان |  عاجل | حريـق\tفي دبي\u{200f} ")
    == :push(Push {
      published: time.parse("2027-03-01T09:00:00Z") else panic("that's a time"),
      outlet: "صحيفة البيان",
      text: " عاجل | حريـق\tفي دبي\u{200f} ",
    })
}

test "a malformed request is told why" {
  for (line, expected) in [
    ("", Rejection.unknown),
    ("push 2027-03-01T09:00:00Z WAM | Rain", :unknown),
    ("PUSH", :usage),
    ("STORY", :usage),
    ("STORY 0", :usage),
    ("JOIN 1", :usage),
    ("JOIN 1 0", :usage),
    ("JOIN 1 2 3", :usage),
    ("SPLIT", :usage),
    ("SPLIT 1", :usage),
    ("SPLIT 0 fire", :usage),
    ("SPLIT tower fire", :usage),
    ("DISMISS", :usage),
    ("DISMISS 0", :usage),
    ("RESTORE 1 2", :usage),
    ("RESTORE one", :usage),
    ("STORIES -1", :usage),
    ("STORIES 1 2", :usage),
    ("STORIES 99999999999999999999", :usage),
    ("PUSH 2027-03-01T09:00:00Z WAM Rain", :usage),
    ("PUSH 2027-03-01T09:00:00Z | Rain", :usage),
    ("PUSH 2027-03-01T09:00:00 WAM | Rain", :time),
    ("PUSH 2027-02-30T09:00:00Z WAM | Rain", :time),
    ("PUSH 2027-03-01T09:00:00Z   | Rain", :outlet),
    ("PUSH 2027-03-01T09:00:00Z WAM |  ", :headline),
    ("PUSH 2027-03-01T09:00:00Z WAM | Rain\rOK 0", :headline),
    ("PUSH 2027-03-01T09:00:00Z WAM | Rain\u{1b}[2J", :headline),
    ("PUSH 2027-03-01T09:00:00Z WAM | Rain\u{2028}OK 0", :headline),
  ] {
    expect parse(line) fails reason and reason == expected
  }

  expect parse(concat(["PUSH 2027-03-01T09:00:00Z WAM | ", [0xff]])) fails :encoding
}
