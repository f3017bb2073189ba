// Reads the text of a save, whole if it can be, and otherwise a part at a time.
import json { Json }
import ./drafts { Draft, first_draft }
import ./finishes { FloorFinish, GuestFinish }
import ./flats { Flat }
import ./guest_book { GuestBook, Listing }
import ./progress { Kept, Progress }

// Returns none if any of it is damaged. A name that isn't known may be a damaged one.
pub fn read_whole(text: Str) -> Progress? {
  progress = json.decode_strict<Progress>(text) catch _ { return none }
  if progress.is_sound() { progress } else { none }
}

// One wrong character can leave a text that isn't JSON, so each part is looked for by itself.
pub fn salvage(text: Str) -> Progress {
  objects = objects_in(text)
  Progress.salvaged(
    objects.filter_map(object => json.try_decode<FloorFinish>(object)),
    member<u32>(text, "lodgers_met") else 0,
    objects.filter_map(object => json.try_decode<Kept>(object)),
    member<Flat>(text, "latest_move"),
    member<Draft>(text, "draft") else first_draft,
    GuestBook.salvaged(
      objects.filter_map(object => json.try_decode<Listing>(object)),
      objects.filter_map(object => json.try_decode<GuestFinish>(object)),
    ),
  )
}

// Each stretch from a brace to the one that closes it, if it's no more than three deep, as parts
// are.
fn objects_in(text: Str) -> List<Str> {
  var objects = List<Str>(), starts = List<Int>()
  for at, byte in text.bytes {
    if byte == '{' { starts.push(at) }
    if starts.size > 3 { _ = starts.remove(0) }
    if byte == '}' and starts.pop() is some(start) { objects.push(text[start..at + 1]) }
  }

  objects
}

// The value after this name, which is a number or an object.
fn member<T: Json + Owned>(text: Str, name: Str) -> T? {
  after_name = try text.cut_text(json.quote(name)).1
  rest = (try after_name.trim().strip_prefix(":")).trim()
  var depth = 0
  for at, byte in rest.bytes {
    if depth == 0 and byte is ',' | '}' { return json.try_decode<T>(rest[..at]) }
    if byte == '{' { depth += 1 }
    if byte == '}' { depth -= 1 }
    if byte == '}' and depth == 0 { return json.try_decode<T>(rest[..at + 1]) }
  }

  none
}
