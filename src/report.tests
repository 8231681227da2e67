import ./samples { noon, sample_folding, sent }

fn report_of(text: Str) -> Report { Report(sent(noon, "WAM", text), sample_folding()) }

test "the phrases are the key words, and each two in a row" {
  expect report_of("Fire in the Marina tower").phrases()
    == ["fire", "marina", "fire marina", "tower", "marina tower"]
  expect report_of("إخلاء المدرسة").phrases() == ["اخلاء", "مدرسه", "اخلاء مدرسه"]
  expect report_of("?!").phrases().is_empty()
}

test "a copy keeps its wording through a change of case, spelling, label or credit" {
  wording = report_of("Fire at Sheikh Zayed Road tower").wording
  for text in [
    "FIRE AT SHAIKH ZAYED ROAD TOWER!",
    "Breaking: Fire at Sheikh Zayed Road tower (Reuters)",
    "Fire at Sheikh Zayed Road tower - Gulf News",
    "Khaleej Times | Fire at Sheikh Zayed Road tower — latest",
  ] {
    expect report_of(text).wording == wording
  }

  expect report_of("Blaze at Sheikh Zayed Road tower").wording != wording
}

test "a very long headline has phrases from its start, and a wording from all of it" {
  start = List.filled_by(40, i => "w{i}").join(" ")
  expect report_of(start).phrases().last() == "w30 w31"
  expect report_of("{start} up north").wording != report_of("{start} down south").wording
}
