import json
import ./papers { saved_logbook }
import ./sheet { Details }
import ./trip { Trip }

type Damage = dropped | letter | digit | quote | bracket | cut_off

fn damaged(text: Str, at: Int, damage: Damage) -> Text {
  (before, after) = (text[..at], text[at + 1..])
  match damage {
    :dropped => before + after
    :letter => "{before}x{after}"
    :digit => "{before}7{after}"
    :quote => "{before}\"{after}"
    :bracket => "{before}]{after}"
    :cut_off => before
  }
}

// Where a trip's text begins and ends in the saved logbook.
fn span_of(id: Int) -> (Int, Int) {
  start = saved_logbook.find_bytes("[{id},") else panic("the trip is there")
  ending = `"2027-01-08"}]`
  (start, start + (saved_logbook[start..].find_bytes(ending) else panic("it ends")) + ending.size)
}

// A trip's papers, towns and prices, any of which a misspelled name could drop.
fn count_facts(trip: Trip) -> Int {
  trip.sheet.entries.sum(entry => {
    1 + Int(not entry.place.is_empty()) + Int(entry.receipt()?.cost is not none)
  })
}

test "damage anywhere loses no trip, and hides none but the one that it's in" {
  set_time_limit(120s)
  (whole, damage) = (read(saved_logbook), Damage.all[each(0..Damage.all.size)])
  for at in 0..saved_logbook.size {
    text = damaged(saved_logbook, at, damage)
    var book = read(text)
    new_id = book.start_trip(Details {})
    saved_again = json.encode(book)
    expect read(saved_again) == book
    for id in [1, 2] {
      (start, end) = span_of(id)
      trip = whole.trips.get(id) else panic("the trip is there")
      if damage == :cut_off and at < start + 4 { continue }

      expect new_id != id
      if at < start or at >= end {
        expect book.trips.get(id) == trip
        continue
      }

      // Some damage only changes a figure. Otherwise the trip's text has to be kept.
      what_is_left = json.quote(text[start..min(end - 1, text.size)])
      expect saved_again.contains(what_is_left[1..what_is_left.size - 1])
        or book.trips.any((_, it) => count_facts(it) == count_facts(trip))
    }
  }
}
