// The notes that stand among the papers, wherever something is missing or in doubt.
import icons { Icon }
import locale
import unicode
import ../advice
import ../rules/blockers { Blocker }
import ../rules/borders
import ../rules/entry { Entry }
import ../rules/questions { Question, Topic }
import ../rules/sheet { Explanation }
import ../rules/typed_paper { TypedPaper }
import ../store
import ./entry_form { correct, suggest }

// An explanation that's being typed. It outlasts its note, which goes whenever the screen or the
// question's figures change.
data Reply { trip_id: Int, topic: Topic, seen: Explanation?, text: Text }

fn Reply.answers(self, trip_id: Int, question: Question) -> Bool {
  @trip_id == trip_id and @topic == question.topic()
}

var replies: List<Reply> = []

// A reply counts only while its question is still asked.
pub fn has_typing(trip_id: Int) -> Bool {
  trip = store.trips.get(trip_id) else return false
  @replies.any(reply => {
    reply.text != (reply.seen else "")
      and trip.sheet.questions().any(it => reply.answers(trip_id, it))
  })
}

pub view BlockerNote(blocker: Blocker) {
  live words = advice.on_blocker(blocker, store.route)

  <div class="finding blocker">
    <Icon name={icons.octagon_x}/>
    <h3>{@words.title}</h3>
    <p>{@words.detail}</p>
    <div class="row"><BlockerRemedies blocker={blocker}/></div>
  </div>
}

view BlockerRemedies(blocker: Blocker) {
  match blocker {
    :no_start => <button class="small" on.click={suggest(TypedPaper {})}>
      "Add the first stop"
    </button>
    :no_end => <button class="small" on.click={suggest(TypedPaper {})}>"Add the last stop"</button>
    :impossible_crossing(entry) => <CorrectButton entry={entry}/>
    :jump(jump) => {
      narrowed = jump.narrowed(store.route)
      hint = advice.between(narrowed.earliest, narrowed.latest)
      for next in borders.next_states(jump.from, jump.to) {
        crossing = TypedPaper { kind: :crossing, state: jump.from.label, to_state: next.label }
        <button class="small" on.click={suggest(crossing, hint)}>
          "Add {jump.from.code} → {next.code}"
        </button>
      }
    }
  }
}

pub view QuestionNote(question: Question, entry: Entry) {
  var was_opened_here = false
  live words = advice.on_question(question, store.route, store.truck)
  live explanation = store.trip.sheet.explanation_of(question)
  live reply = @replies.first_where(it => it.answers(store.trip_id, question))

  fn set_reply(next: Reply?) {
    @replies.retain(it => not it.answers(store.trip_id, question))
    if next is some(kept) { @replies.push(kept) }
  }

  fn begin_reply() {
    @was_opened_here = true
    seen = @explanation
    set_reply(Reply { trip_id: store.trip_id, topic: question.topic(), seen, text: seen else "" })
  }

  <div class="finding question" class.explained={@explanation is not none} tabindex="-1">
    <Icon name={icons.triangle_alert}/>
    <h3>{@words.title}</h3>
    <p>{@words.detail}</p>
    if @reply is some(reply) {
      <ExplanationForm
        question={question}
        reply={reply}
        takes_focus={@was_opened_here}
        on.write={set_reply(Reply { ..reply, text: value })}
        on.close={set_reply(none)}
      />
    } else if @explanation is some(explanation) {
      <div class="row">
        <q>{explanation}</q>
        <button class="link" on.click={begin_reply()}>"Change explanation"</button>
      </div>
    } else {
      <div class="row">
        <QuestionRemedies question={question} entry={entry}/>
        <button class="small" on.click={begin_reply()}>"Explain it"</button>
      </div>
    }
  </div>
}

// `entry` is the paper that the question stands at.
view QuestionRemedies(question: Question, entry: Entry) {
  match question.doubt {
    :tank(_) if question.suggests_a_receipt() => {
      (from, to) = question.where_to_look(store.route, store.truck)
      <button
        class="small"
        on.click={suggest(TypedPaper { kind: :fuel }, advice.between(from, to))}
      >
        "Add the receipt"
      </button>
    }
    :far_apart(day, earliest_day, earliest_odometer) => {
      if store.route.paper_at(earliest_odometer, earliest_day) is some(earliest) {
        <CorrectButton entry={earliest} what={locale.date(earliest_day)}/>
      }
      <CorrectButton entry={entry} what={locale.date(day)}/>
    }
    else => <CorrectButton entry={entry}/>
  }
}

view CorrectButton(entry: Entry, what: Str = "it") {
  <button class="small" on.click={correct(entry)}>"Correct {what}"</button>
}

// Saving a blank explanation withdraws it.
view ExplanationForm(
  question: Question,
  reply: Reply,
  takes_focus: Bool,
  on.write: Text,
  on.close,
) {
  fn save() {
    given = Explanation.of(unicode.trim(reply.text))
    if store.apply(:explain(question, reply.seen, given)) { on.close() }
  }

  <form on.submit={save()}>
    <label>
      "Your explanation, for the report"
      <input autofocus={takes_focus} value={reply.text} on.input={on.write(value)}/>
    </label>
    <div class="row">
      <button class="small">"Save explanation"</button>
      <button type="button" class="small ghost" on.click={on.close()}>"Never mind"</button>
    </div>
  </form>
}
