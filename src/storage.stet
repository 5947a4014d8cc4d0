// The files in a county's folder.
import file_changes { Snapshot }
import file_details
import io
import json
import ./county { County }
import ./damage { find_damage }
import ./kept_files { KeptFiles }
import ./picture
import ./series { BookNumber }
import ./travel_table

// What this window last read or saved. `bytes` are those of a county.json that a save may replace,
// since they're that county's, or else have been copied.
pub type Saved { pub readonly county: County, bytes: Frozen<List<u8>>? }

// A folder that has no county yet gives an empty one. Any other trouble is a failure, since saving
// an empty county would erase hers.
pub fn load(folder: Path) -> Saved {
  claim if succeeds { json.decode_saved never failed }
  claim if succeeds {
    json.decode_saved<County> returned result.county
      or io.read failed io.Error { reason: :missing, .. }
  }

  bytes = io.read("{folder}/county.json") catch io.Error { reason: :missing, .. } {
    return Saved { county: County.new(), bytes: none }
  }

  county = json.decode_saved<County>(bytes) catch problem {
    if find_damage(bytes) is some(damage) { fail damage }
    fail problem
  }

  Saved { county, bytes: Frozen.of(bytes) }
}

// If something else has changed the file, it's copied first. The copy's name is added to `kept`,
// even if the save then fails.
pub fn save(folder: Path, county: County, edit saved: Saved, edit kept: KeptFiles) {
  claim before Snapshot.replace_if_unchanged(replaced, path, written) {
    replaced.bytes is none
      or replaced.bytes is some(bytes) and (bytes == written or bytes == (old saved).bytes?.value)
      or keep_copy(file: path) returned _
  }

  claim never uses files except [files.read, file_details.copy_new, Snapshot.replace_if_unchanged]

  file: Path = "{folder}/county.json"
  (found, bytes) = (file_changes.snapshot(file), to_json(county).into_bytes())

  // A save that failed at its very end has left this county's own bytes there.
  if found.bytes is some(theirs) and theirs != saved.bytes?.value and theirs != bytes {
    kept.add(keep_copy(folder, file))
    saved.bytes = Frozen.of(theirs)
  }

  found.replace_if_unchanged(file, bytes)
  saved = Saved { county, bytes: Frozen.of(bytes) }
}

// Copies the file to a name that nothing in the folder has, and returns that name.
fn keep_copy(folder: Path, file: Path) -> Text {
  claim if succeeds { file_details.copy_new(from: file) returned _ }

  // What's still being written can't be kept whole yet.
  if io.is_open_for_writing(file) == true { fail io.error(file, :busy) }

  var number = 0
  loop {
    number += 1
    name = "county-kept-{number}.json"
    file_details.copy_new(file, "{folder}/{name}") catch io.Error { reason: :exists, .. } {
      continue
    }

    return name
  }
}

pub fn to_json(county: County) -> Text { json.pretty(json.encode(county)) + "\n" }

// Writes one book's map and travel table, and says where they are.
pub fn export(folder: Path, county: County, book: BookNumber) -> Text {
  (map_name, table_name) = ("book-{book}-map.svg", "book-{book}-travel.csv")
  io.save("{folder}/{map_name}", picture.to_svg(county, book))
  io.save("{folder}/{table_name}", travel_table.to_csv(county, book))
  "Wrote {map_name} and {table_name} in the county's folder."
}
