// All that a driver has written down about one trip.
import ./blockers
import ./entry { Entry }
import ./questions { Question }
import ./route { Route }
import ./tank { Truck }

pub data Details { driver: Text = "", unit: Text = "", truck: Truck = Truck {} }

pub type Explanation = Text where not it.is_blank()
pub data Answer { question: Question, explanation: Explanation }

// The entries are in the order that they were entered.
pub type Sheet {
  pub readonly details: Details,
  pub readonly entries: List<Entry>,
  pub readonly answers: List<Answer>,
  pub readonly next_id: Int,
}
  // Corrections, notes and explanations all find their paper by its id.
  claim has_sound_ids(@entries, @next_id)

spec fn has_sound_ids(entries: [Entry], next_id: Int) -> Bool {
  every later, entry in entries {
    entry.id < next_id and every earlier in 0..later { entries[earlier].id != entry.id }
  }
}

// `seen` is what the sheet had when the driver began to change it.
pub type Change =
  | add(Entry)
  | correct(seen: Entry, entry: Entry)
  | remove(id: Int)
  | restore(Entry)
  | explain(question: Question, seen: Explanation?, given: Explanation?)
  | set_details(seen: Details, details: Details)

pub type Refusal = duplicate | gone | changed | finished | not_ready

pub fn Sheet.new(details: Details, papers: [Entry] = []) -> Sheet {
  claim are_same_papers(result.entries, papers)

  entries = List.filled_by(papers.size, at => Entry { ..papers[at], id: at + 1 })
  Sheet { details, entries, answers: [], next_id: papers.size + 1 }
}

// The same sheet, but its new papers get no id that `earlier` has given out.
pub fn Sheet.following(self, earlier: Sheet) -> Sheet {
  Sheet { ..self, next_id: max(@next_id, earlier.next_id) }
}

pub fn Sheet.apply(edit self, change: Change) {
  claim if fails { identical(self, old self) }
  claim succeeds == is_allowed(change, old self)
  claim if succeeds { does_just_that(change, old self, self) }

  // Nothing is written over unless the driver has seen it, whatever another tab has done meanwhile.
  claim if change is :correct(seen, _) {
    every entry in old @entries { entry == seen or @entries.has(entry) }
  }

  claim if change is :explain(question, seen, _)
      and old @explanation_of(question) is some(earlier) {
    earlier == seen or @explanation_of(question) == earlier
  }

  claim if change is :set_details(seen, _) { old @details == seen or @details == old @details }

  // A stop is turned away as a duplicate only if another paper already says all that it does.
  claim if fails Refusal.duplicate
      and change is :add(entry) | :correct(_, entry) | :restore(entry)
      and entry.paper is :stop(_) {
    any other in @entries { other == Entry { ..entry, id: other.id } }
  }

  match change {
    :add(entry) => {
      if is_duplicate(entry, @entries) { fail Refusal.duplicate }
      @entries.push(Entry { ..entry, id: @next_id })
      @next_id += 1
    }
    :correct(seen, entry) => {
      at = @entries.find_where(other => other.id == entry.id) else fail Refusal.gone
      if @entries[at] != seen { fail Refusal.changed }
      if is_duplicate(entry, @entries_besides(entry.id)) { fail Refusal.duplicate }
      @entries[at] = entry
    }
    :remove(id) => @entries.retain(entry => entry.id != id)
    :restore(entry) => {
      if is_duplicate(entry, @entries_besides(entry.id)) { fail Refusal.duplicate }
      if @entry(entry.id) is not none { return }

      @next_id = max(@next_id, entry.id + 1)
      @entries.push(entry)
    }
    :explain(question, seen, given) => {
      if @explanation_of(question) is some(earlier) and earlier != seen { fail Refusal.changed }
      @answers.retain(answer => answer.question != question)
      if given is some(explanation) { @answers.push(Answer { question, explanation }) }
    }
    :set_details(seen, details) => {
      if @details != seen { fail Refusal.changed }
      @details = details
    }
  }
}

pub spec fn does_just_that(change: Change, earlier: Sheet, later: Sheet) -> Bool {
  has_answers = if change is :explain(question, _, given) {
    later.explanation_of(question) == given
      and later.answers.filter(it => it.question != question)
        == earlier.answers.filter(it => it.question != question)
  } else {
    later.answers == earlier.answers
  }

  details = if change is :set_details(_, chosen) { chosen } else { earlier.details }

  // The ids only go up, so a new paper never gets a removed one's, or its explanations.
  later.next_id >= earlier.next_id
    and later.entries == entries_after(change, earlier)
    and later.details == details
    and has_answers
}

spec fn entries_after(change: Change, sheet: Sheet) -> [Entry] {
  match change {
    :add(entry) => sheet.entries + [Entry { ..entry, id: sheet.next_id }]
    :correct(_, entry) =>
      sheet.entries.map(other => if other.id == entry.id { entry } else { other })
    :remove(id) => sheet.entries.filter(other => other.id != id)
    :restore(entry) if sheet.entries.all(other => other.id != entry.id) => sheet.entries + [entry]
    else => sheet.entries
  }
}

pub spec fn is_allowed(change: Change, sheet: Sheet) -> Bool {
  match change {
    :add(entry) => not duplicates(entry, sheet.entries)
    :correct(seen, entry) => seen.id == entry.id
      and sheet.entries.has(seen)
      and not duplicates(entry, sheet.entries.filter(it => it.id != entry.id))
    :remove(_) => true
    :restore(entry) => not duplicates(entry, sheet.entries.filter(it => it.id != entry.id))
    :explain(question, seen, _) =>
      sheet.explanation_of(question) is none or sheet.explanation_of(question) == seen
    :set_details(seen, _) => sheet.details == seen
  }
}

spec fn duplicates(entry: Entry, others: [Entry]) -> Bool {
  tied = others.filter(other => other.odometer == entry.odometer)
  :crossing(crossing) = entry.paper else return any other in tied {
    (other.paper, other.place) == (entry.paper, entry.place)
      and (entry.paper is :fuel(_) or other.day == entry.day)
  }

  times = tied.count(other => other.paper == entry.paper)
  times > tied.count(other => other.paper is :crossing(back) and back.from == crossing.to)
    or times > tied.count(other => other.paper is :crossing(back) and back.to == crossing.from)
}

// The place tells apart two stops or receipts that are otherwise alike. The date tells stops apart
// too, since a truck can stand for days. A border can be crossed again at one reading only if other
// crossings there could have brought the truck back.
fn is_duplicate(entry: Entry, others: [Entry]) -> Bool {
  tied = others.filter(other => other.odometer == entry.odometer)
  :crossing(crossing) = entry.paper else {
    alike = tied.filter(other => other.paper == entry.paper and other.place == entry.place)
    return alike.any(other => not entry.is_stop() or other.day == entry.day)
  }

  ways_out = tied.count(other => other.paper is :crossing(back) and back.from == crossing.to)
  ways_in = tied.count(other => other.paper is :crossing(back) and back.to == crossing.from)
  tied.count(other => other.paper == entry.paper) > min(ways_out, ways_in)
}

pub fn Sheet.entry(self, id: Int) -> Entry? { @entries.first_where(entry => entry.id == id) }

fn Sheet.entries_besides(self, id: Int) -> List<Entry> { @entries.filter(entry => entry.id != id) }

pub fn Sheet.route(self) -> Route { Route(@entries) }

// Explaining a question doesn't take it off this list.
pub fn Sheet.questions(self) -> List<Question> { questions.find(@route(), @details.truck) }

pub fn Sheet.explanation_of(self, question: Question) -> Explanation? {
  @answers.first_where(answer => answer.question == question)?.explanation
}

pub fn Sheet.open_questions(self) -> List<Question> {
  @questions().filter(question => @explanation_of(question) is none)
}

pub fn Sheet.is_ready(self) -> Bool {
  claim result
    == (blockers.find(Route(@entries)).is_empty()
      and every question in questions.find(Route(@entries), @details.truck) {
        any answer in @answers { answer.question == question }
      })

  prove if @open_questions().first() is some(open) {
    @questions().has(open) and every answer in @answers { answer.question != open }
  }

  blockers.find(@route()).is_empty() and @open_questions().is_empty()
}

pub data SavedSheet {
  details: Details = Details {},
  entries: List<Entry> = [],
  answers: List<Answer> = [],
  next_id: Int = 1,
}

pub fn Sheet.saved(self) -> SavedSheet {
  SavedSheet { details: @details, entries: @entries, answers: @answers, next_id: @next_id }
}

// The first release could save two papers under one id. Refusing that would lose the whole logbook,
// so such a sheet is numbered afresh, and each explanation follows its paper.
pub fn Sheet.load(saved: SavedSheet) -> Sheet {
  claim are_same_papers(result.entries, saved.entries) and result.details == saved.details
  claim if has_sound_ids(saved.entries, saved.next_id) { result.saved() == saved }

  SavedSheet { details, entries, answers, next_id } = saved
  if not has_clashing_ids(entries, next_id) { return Sheet { details, entries, answers, next_id } }

  var sheet = Sheet(details, entries)
  for answer in answers {
    asked = answer.question
    at = entries.find_where(it => (it.id, it.odometer) == (asked.entry_id, asked.odometer))
      else continue
    sheet.answers.push(Answer {
      ..answer,
      question: Question { ..asked, entry_id: sheet.entries[at].id },
    })
  }

  sheet
}

fn has_clashing_ids(entries: [Entry], next_id: Int) -> Bool {
  claim result != has_sound_ids(entries, next_id)

  var taken = Set<Int>()
  for at, entry in entries {
    invariant every id: Int {
      taken.has(id) == any earlier in 0..at { entries[earlier].id == id }
    }

    if entry.id >= next_id or taken.has(entry.id) { return true }
    taken.add(entry.id)
  }

  false
}

pub spec fn are_same_papers(entries: [Entry], others: [Entry]) -> Bool {
  entries.size == others.size
    and every at, entry in entries { entry == Entry { ..others[at], id: entry.id } }
}
