// Sample data for the other tests.
import json
import ./folding { Folding, Tables }
import ./headline { Headline, Timing }

pub const tables_json: [u8] = embed "../tables.json"

// Folds by the tables that come with the program.
pub fn sample_folding() -> Folding {
  tables = json.decode<Tables>(tables_json) catch e { panic("tables.json is malformed: {e}") }
  Folding(tables) catch e { panic("{e}") }
}

// Noon in Dubai on 2027-03-01.
pub const noon = Moment.from_seconds(1_803_888_000)

// A headline that was published at `time`, and took `delay` to arrive.
pub fn headline(time: Moment, outlet: Str, text: Str, delay: Duration = 0s) -> Headline {
  Headline { outlet, text, timing: Timing { published: time, received: time + delay } }
}
