// The files in a county's folder.
import io
import json
import ./county { County }

// A folder that has no county yet gives an empty one. Any other trouble is a failure, since saving
// an empty county would erase hers.
pub fn load(folder: Path) -> County {
  saved = io.read("{folder}/county.json") catch io.Error { reason: :missing, .. } {
    return County.new()
  }

  json.decode_saved<County>(saved)
}

pub fn save(folder: Path, county: County) { io.save("{folder}/county.json", to_json(county)) }

pub fn to_json(county: County) -> Text { json.pretty(json.encode(county)) + "\n" }
