import ./samples { noon }

fn heard(items: [(Duration, Text)]) -> List<Voice> {
  items.map(((since_noon, outlet)) => Voice { time: noon + since_noon, outlet })
}

test "three voices have to be from three outlets, and less than an hour apart" {
  expect latest_rise([]) is none and peak([]) == 0
  expect latest_rise(heard([(0s, "a"), (0s, "b"), (1h - 1s, "c")])) == noon + 1h - 1s
  expect latest_rise(heard([(0s, "a"), (0s, "b"), (1h, "c")])) is none
  expect latest_rise(heard([(0s, "a"), (0s, "b"), (0s, "a"), (0s, "b")])) is none
}

type Few = Int where 0 <= it < 5
type Drawn = List<(Few, Few)> where it.size <= 16

test "the rise, pace and peak are those found by trying every three and every half hour" (
  drawn: Drawn,
  wait: Few,
) {
  gaps = [0s, 10m, 20m, 30m, 1h]
  var voices = List<Voice>(), time = noon
  for (gap, outlet) in drawn {
    time += gaps[gap]
    voices.push(Voice { time, outlet: "n{outlet}" })
  }

  var rises = List<Moment>()
  for a in voices {
    for b in voices {
      for c in voices {
        times = [a.time, b.time, c.time].sorted()
        are_three = Set.of([a.outlet, b.outlet, c.outlet]).size == 3
        if are_three and times[2] - times[0] < 1h { rises.push(times[2]) }
      }
    }
  }

  expect latest_rise(voices) == rises.max()
  expect pace(voices, time + gaps[wait]) == outlets_in_half_hour(voices, time + gaps[wait])
  expect peak(voices) == (voices.map(last => outlets_in_half_hour(voices, last.time)).max() else 0)
}

fn outlets_in_half_hour(voices: [Voice], end: Moment) -> Int {
  ["n0", "n1", "n2", "n3", "n4"].count(outlet => {
    voices.any(voice => voice.outlet == outlet and end - 30m < voice.time <= end)
  })
}
