import server/scenarios
import ./folding { Tables }
import ./review { Cache, review }
import ./samples {
  add_and_review, copy_marks, from_wire, japan_seven, marina_fire, noon, save, sent,
}
import ./server {
  arrive, arrive_in_turn, headings, line_of, move_clock_to, tomorrow_at, with_server,
}

test "copies don't raise a story's peak once their originals are a day old" {
  var state = State.new()
  wire = List.filled_by(8, i => sent(noon - 20h, "wire", "Marina tower {i}"))
  reprints = List.filled_by(8, i => sent(noon, "N{i}", "Marina tower {i}"))
  add_and_review(edit state, wire + reprints + marina_fire(), noon + 5m)
  expect state.stories.get(1)?.peak_pace == 3

  add_and_review(edit state, [], noon + 4h + 5m)
  expect state.stories.get(1)?.peak_pace == 3
}

test "a copy from outside its busiest half hour lowers no peak, even if outlets have been merged" {
  var state = State.new()
  follow_up = sent(noon + 1h, "E", "Marina tower reopens")
  add_and_review(edit state, List.filled_by(5, i => sent(noon, "N{i}", "Marina tower {i}")), noon)
  add_and_review(edit state, [follow_up], noon + 1h)

  sisters = Folding(Tables { outlets: Map.of_pairs([("N0", ["N1"])]) })
  _ = state.add_headline(sent(noon + 39m, "wire", follow_up.text, delay: 22m), sisters)
  save(edit state, review(state, Cache(), sisters, noon + 61m).0, noon + 61m)
  expect copy_marks(state).last() == true and state.stories.get(1)?.peak_pace == 5
}

test "a wire's late originals leave a story breaking, in either order, until it has no voices"
    with scenarios {
  is_backlog_first = each(false, true)
  with_server(() => {
    wire = from_wire(japan_seven)
    move_clock_to(12)
    if is_backlog_first { arrive(wire[..4], tomorrow_at(11, 39), "OK late") }
    arrive_in_turn(japan_seven)

    move_clock_to(12, 1)
    reply = if is_backlog_first { "OK duplicate" } else { "OK late" }
    arrive_in_turn(wire[..4], tomorrow_at(11, 39), reply)
    expect headings() == ["story 1 breaking began 11:39 pace 3 peak 3 headlines 11"]
    expect line_of(1, "first") == "11:39 Wire | Japan earthquake shakes Tokyo"

    arrive_in_turn(wire[4..], tomorrow_at(11, 39), "OK late")
    expect headings() == ["story 1 fading began 11:39 pace 0 peak 3 headlines 14"]
  })
}
