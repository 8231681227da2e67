// Sample data for the other tests.
import json
import ./folding { Folding, Tables }

pub const tables_json: [u8] = embed "../tables.json"

// Folds by the tables that come with the program.
pub fn sample_folding() -> Folding {
  tables = json.decode<Tables>(tables_json) catch e { panic("tables.json is malformed: {e}") }
  Folding(tables) catch e { panic("{e}") }
}
