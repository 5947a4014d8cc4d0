// The files in a county's folder.
import io
import json
import ./county { County }
import ./damage { find_damage }
import ./picture
import ./series { BookNumber }
import ./travel_table

// A folder that has no county yet gives an empty one. Any other trouble is a failure, since saving
// an empty county would erase hers.
pub fn load(folder: Path) -> County {
  claim if succeeds { json.decode_saved never failed }
  claim if succeeds {
    json.decode_saved<County> returned result or io.read failed io.Error { reason: :missing, .. }
  }

  saved = io.read("{folder}/county.json") catch io.Error { reason: :missing, .. } {
    return County.new()
  }

  json.decode_saved<County>(saved) catch problem {
    if find_damage(saved) is some(damage) { fail damage }
    fail problem
  }
}

pub fn save(folder: Path, county: County) { io.save("{folder}/county.json", to_json(county)) }

pub fn to_json(county: County) -> Text { json.pretty(json.encode(county)) + "\n" }

// Writes one book's map and travel table, and says where they are.
pub fn export(folder: Path, county: County, book: BookNumber) -> Text {
  (map_name, table_name) = ("book-{book}-map.svg", "book-{book}-travel.csv")
  io.save("{folder}/{map_name}", picture.to_svg(county, book))
  io.save("{folder}/{table_name}", travel_table.to_csv(county, book))
  "Wrote {map_name} and {table_name} in the county's folder."
}
