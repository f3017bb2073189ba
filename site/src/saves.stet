// Reads the text of a save, whole if it can be, and otherwise a part at a time.
import json { Json }
import ./flats { Flat }
import ./progress { Finish, Kept, Progress }

// Returns none if any of it is damaged. A name that isn't known may be a damaged one.
pub fn read_whole(text: Str) -> Progress? {
  progress = json.decode_strict<Progress>(text) catch _ { return none }
  if progress.is_sound() { progress } else { none }
}

// One wrong character can leave a text that isn't JSON, so each part is looked for by itself.
pub fn salvage(text: Str) -> Progress {
  objects = objects_in(text)
  Progress.salvaged(
    objects.filter_map(object => json.try_decode<Finish>(object)),
    member<u32>(text, "lodgers_met") else 0,
    objects.filter_map(object => json.try_decode<Kept>(object)),
    member<Flat>(text, "latest_move"),
  )
}

// Each stretch from a brace to the one that closes it, if it's no more than two deep, as parts are.
fn objects_in(text: Str) -> List<Str> {
  var objects = List<Str>(), starts = List<Int>()
  for at, byte in text.bytes {
    if byte == '{' { starts.push(at) }
    if starts.size > 2 { _ = starts.remove(0) }
    if byte == '}' and starts.pop() is some(start) { objects.push(text[start..at + 1]) }
  }

  objects
}

const value_ends = ascii_set(",}")

// The value after this name, which is a number or an object with one member.
fn member<T: Json + Owned>(text: Str, name: Str) -> T? {
  after_name = try text.cut_text(json.quote(name)).1
  rest = (try after_name.trim().strip_prefix(":")).trim()
  end = try rest.find_in(value_ends)
  json.try_decode<T>(
    rest[..if rest.starts_with("\{") and rest[end] == '}' { end + 1 } else { end }]
  )
}
