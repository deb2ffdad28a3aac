// Reads the saved logbook, whatever has happened to its text.
import json
import ./logbook { Logbook }

pub fn read(text: Str) -> Logbook { json.try_decode<Logbook>(text) else Logbook() }
