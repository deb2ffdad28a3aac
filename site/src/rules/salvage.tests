import json
import ./papers { saved_logbook }
import ./sheet { Details }
import ./trip { Trip }

type Damage = dropped | letter | digit | quote | bracket | cut_off

fn damaged(text: Str, at: Int, damage: Damage) -> Text {
  (before, after) = (text[..at], text[at + 1..])
  match damage {
    :dropped => before + after
    :letter => "{before}x{after}"
    :digit => "{before}7{after}"
    :quote => "{before}\"{after}"
    :bracket => "{before}]{after}"
    :cut_off => before
  }
}

// Where a trip's text begins and ends in the saved logbook.
fn span_of(id: Int) -> (Int, Int) {
  start = saved_logbook.find_bytes("[{id},") else panic("the trip is there")
  ending = `"2027-01-08"}]`
  (start, start + (saved_logbook[start..].find_bytes(ending) else panic("it ends")) + ending.size)
}

// A trip's papers, towns and prices, any of which a misspelled name could drop.
fn count_facts(trip: Trip) -> Int {
  trip.sheet.entries.sum(entry => {
    1 + Int(not entry.place.is_empty()) + Int(entry.receipt()?.cost is not none)
  })
}

test "damage anywhere loses no trip, and hides none but the one that it's in" {
  set_time_limit(120s)  // It reads the logbook twice for each byte.
  (whole, damage) = (read(saved_logbook), Damage.all[each(0..Damage.all.size)])
  for at in 0..saved_logbook.size {
    text = damaged(saved_logbook, at, damage)
    var book = read(text)
    new_id = book.start_trip(Details {})
    saved_again = json.encode(book)
    expect read(saved_again) == book
    for id in [1, 2] {
      (start, end) = span_of(id)
      trip = whole.trips.get(id) else panic("the trip is there")
      if damage == :cut_off and at < start + 4 { continue }

      expect new_id != id
      if at < start or at >= end {
        expect book.trips.get(id) == trip
        continue
      }

      // Some damage only changes a figure. Otherwise the trip's text has to be kept.
      what_is_left = json.quote(text[start..min(end - 1, text.size)])
      expect saved_again.contains(what_is_left[1..what_is_left.size - 1])
        or book.trips.any((_, it) => count_facts(it) == count_facts(trip))
    }
  }
}

fn summary(text: Str) -> Text {
  book = read(text)
  opened = book.trips.keys().map(id => "{id}").join(" ")
  "{opened}, unread {book.unread.map(it => "{it.trip_count}").join(" ")}, next {book.next_id}"
}

test "each kind of damage is counted, and no number is given out again" {
  expect summary(saved_logbook) == "0 1 2, unread , next 3"
  expect summary(saved_logbook.replace(`"ohio"`, `"ohi"`)) == "0, unread 1 1, next 3"
  expect summary(saved_logbook.replace(`"entries"`, `"entrie"`)) == "0, unread 1 1 1, next 3"
  expect summary(saved_logbook.replace("[2,", "[1,")) == "0 1, unread 1, next 3"
  expect summary(saved_logbook.replace("[2,", "[{Int.max_value()},")) == "0 1, unread 1, next 3"
  expect summary(saved_logbook.replace(`"next_id":3`, `"next_id":1`)) == "0 1 2, unread , next 3"
  expect summary(`{"trips":[null,[4,null]],"next_id":5}`) == "0, unread 1 1, next 5"
  expect summary(saved_logbook.replace(`"`, "")) == "0, unread 3, next 3"
  expect summary("") == "0, unread 0, next 1"

  // Trips 3 to 8 have been deleted.
  unquoted = saved_logbook.replace(`"Ben"`, `"Ben`).replace(`"next_id":3`, `"next_id":9`)
  expect summary(unquoted) == "0 1, unread 1, next 9" and read(unquoted).last_opened == 1
}

test "a trip is picked out of broken text, whatever its names hold and however it's spaced" (
  driver: Text,
  is_indented: Bool,
) {
  var book = Logbook()
  _ = book.start_trip(Details { driver: driver + `]}]"[\`, unit: driver })
  text = if is_indented { json.pretty(json.encode(book)) } else { json.encode(book) }
  expect read("{text}x").trips == book.trips
}

test "what was set aside before outlasts text that's broken later" {
  once = read(saved_logbook.replace(`"Ben"`, "7"))
  twice = json.encode(once).replace(`"Ada"`, `"Ada`)
  expect read(twice).unread == [Unread { text: twice, trip_count: 2 }]
}
