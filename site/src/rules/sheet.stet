// All that a driver has written down about one trip.
import ./blockers
import ./entry { Entry }
import ./questions { Question }
import ./route { Route }
import ./tank { Truck }

pub data Details { driver: Text = "", unit: Text = "", truck: Truck = Truck {} }

pub type Explanation = Text where not it.is_blank()
pub data Answer { question: Question, explanation: Explanation }

// The entries are in the order that they were entered.
pub data Sheet {
  details: Details = Details {},
  entries: List<Entry> = [],
  answers: List<Answer> = [],
  next_id: Int = 1,
}

pub type Change =
  | add(Entry)
  | correct(Entry)
  | remove(id: Int)
  | restore(Entry)
  | explain(Question, Explanation?)
  | set_details(Details)

pub type Refusal = duplicate | gone | finished | not_ready

pub fn Sheet.apply(edit self, change: Change) {
  claim if fails { identical(self, old self) }

  if change is :add(entry) | :correct(entry) | :restore(entry) and @has_twin(entry) {
    fail Refusal.duplicate
  }

  match change {
    :add(entry) => {
      @entries.push(Entry { ..entry, id: @next_id })
      @next_id += 1
    }
    :correct(entry) => {
      at = @entries.find_where(other => other.id == entry.id) else fail Refusal.gone
      @entries[at] = entry
    }
    :remove(id) => @entries.retain(entry => entry.id != id)
    :restore(entry) => if @entry(entry.id) is none { @entries.push(entry) }
    :explain(question, given) => {
      @answers.retain(answer => answer.question != question)
      if given is some(explanation) { @answers.push(Answer { question, explanation }) }
    }
    :set_details(details) => @details = details
  }
}

// Whether this paper is already on the sheet. The place tells apart two stops or receipts that are
// otherwise alike, but the same border can't be crossed twice at once.
fn Sheet.has_twin(self, entry: Entry) -> Bool {
  @entries.any(other => {
    is_alike =
      other.id != entry.id and other.odometer == entry.odometer and other.paper == entry.paper
    is_alike and (other.place == entry.place or entry.paper is :crossing(_))
  })
}

pub fn Sheet.entry(self, id: Int) -> Entry? { @entries.first_where(entry => entry.id == id) }

pub fn Sheet.route(self) -> Route { Route(@entries) }

// Explaining a question doesn't take it off this list.
pub fn Sheet.questions(self) -> List<Question> { questions.find(@route(), @details.truck) }

pub fn Sheet.explanation_of(self, question: Question) -> Explanation? {
  @answers.first_where(answer => answer.question == question)?.explanation
}

pub fn Sheet.open_questions(self) -> List<Question> {
  @questions().filter(question => @explanation_of(question) is none)
}

pub fn Sheet.is_ready(self) -> Bool {
  blockers.find(@route()).is_empty() and @open_questions().is_empty()
}
