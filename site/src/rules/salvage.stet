// Reads the saved logbook, whatever has happened to its text. Each trip either opens, or is kept as
// the text that it was.
import json { Json }
import ./logbook { Logbook, Unread, sample_id }
import ./trip { Trip }

// A logbook whose trips are still text, each of them `[id, trip]`.
data Outline is Json {
  trips: List<json.RawJson>,
  next_id: Int = 1,
  last_opened: Int = sample_id,
  unread: List<Unread> = [],
}

pub fn read(text: Str) -> Logbook {
  // Nothing that's been saved is lost: it's all read, or sorted trip by trip, or kept whole.
  claim exactly<Logbook>(text) == result
    or (exactly<Outline>(text) is some(outline) and has_all_of(outline, result))
    or any unread in result.unread { unread.text == text }

  if exactly<Logbook>(text) is some(book) { return book }
  if exactly<Outline>(text) is some(outline) { return from_outline(outline, first_free_id(text)) }
  from_scraps(text)
}

spec fn has_all_of(outline: Outline, book: Logbook) -> Bool {
  (every unread in outline.unread { book.unread.has(unread) })
    and every saved in outline.trips { is_kept(saved.text(), book.trips, book.unread) }
}

spec fn is_kept(text: Str, trips: Map<Int, Trip>, unread: [Unread]) -> Bool {
  (read_trip(text) is some((id, trip)) and trips.get(id) == trip)
    or any it in unread { it.text == text }
}

// A name that isn't known counts as damage. If it were skipped, a slip in "entries" would open an
// empty trip, and the next save would erase its papers.
fn exactly<T: Json + Owned>(text: Str) -> T? {
  json.decode_strict<T>(text) catch _ { return none }
}

fn read_trip(text: Str) -> (Int, Trip)? {
  (id, trip) = try exactly<(Int, Trip)>(text)
  if id == Int.max_value() { none } else { (id, trip) }
}

fn from_outline(outline: Outline, free_id: Int) -> Logbook {
  claim has_all_of(outline, result)

  var trips = Map<Int, Trip>(), unread = outline.unread
  for at, saved in outline.trips {
    invariant every earlier in outline.trips[..at] { is_kept(earlier.text(), trips, unread) }

    if read_trip(saved.text()) is some((id, trip)) and not trips.has(id) {
      trips[id] = trip
    } else {
      unread.push(Unread { text: saved.text(), trip_count: 1 })
    }
  }

  logbook_of(trips, unread, max(outline.next_id, free_id), outline.last_opened)
}

// One lost quote leaves no telling where anything ends. So this picks out the trips that are still
// whole, and keeps all of the text.
fn from_scraps(text: Str) -> Logbook {
  var trips = Map<Int, Trip>()
  starts = trip_starts(text)
  for (at, _) in starts {
    if read_trip(through_closing_bracket(text[at..])) is some((id, trip)) and not trips.has(id) {
      trips[id] = trip
    }
  }

  lost = Set.of(starts.map(((_, id)) => id).filter(id => not trips.has(id)))
  last_opened = number_after(`"last_opened":`, text) else sample_id
  logbook_of(trips, [Unread { text, trip_count: lost.size }], first_free_id(text), last_opened)
}

// If the sample isn't among the trips, a fresh one takes its place.
fn logbook_of(opened: Map<Int, Trip>, unread: [Unread], free_id: Int, last_opened: Int) -> Logbook {
  claim result.unread == unread and every id, trip in opened { result.trips.get(id) == trip }

  var trips = Logbook().trips, next_id = max(free_id, sample_id + 1)
  for id, trip in opened {
    trips[id] = trip
    next_id = max(next_id, id + 1)
  }

  Logbook { trips, next_id, last_opened, unread }
}

// The lowest number that this text doesn't show to have been given out.
pub fn first_free_id(text: Str) -> Int {
  // Each sheet has a `next_id` too, but only the logbook's follows the list of trips.
  recorded = number_after(`]],"next_id":`, text) else 1
  max(recorded, trip_starts(text).map(((_, id)) => id + 1).max() else 1)
}

// The position and the number of each thing that begins as a trip does, such as `[2,{`.
fn trip_starts(text: Str) -> List<(Int, Int)> {
  var starts = List<(Int, Int)>(), at = -1
  for part in text.split('[') {
    if at >= 0 and part.cut(',') is (number, some(rest)) and rest.trim().starts_with("\{") {
      if number.trim().to_int() is some(id) and id < Int.max_value() { starts.push((at, id)) }
    }

    at += 1 + part.size
  }

  starts
}

fn through_closing_bracket(text: Str) -> Str {
  var depth = 0, is_quoted = false, is_escaped = false
  for at, byte in text.bytes {
    if byte == '"' and not is_escaped { is_quoted = not is_quoted }
    is_escaped = byte == '\\' and not is_escaped
    if is_quoted { continue }
    if byte == '[' { depth += 1 }
    if byte == ']' { depth -= 1 }
    if depth == 0 { return text[..at + 1] }
  }

  text
}

fn number_after(label: Str, text: Str) -> Int? {
  rest = try text.cut_text(label).1
  rest[..rest.bytes.find_where(byte => not byte.is_digit()) else rest.size].to_int()
}
