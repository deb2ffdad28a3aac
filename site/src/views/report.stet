// The report that goes to the leasing company. Until the trip is finished, it's stamped as a draft.
import locale
import ../advice
import ../store
import ../wording
import ./report_tables { PaperTable, StateTable }

pub view Report() {
  <article class="card report">
    <Letterhead/>
    <Readings/>
    <section><h3>"Miles and fuel by state"</h3><StateTable/></section>
    if not store.blocking.is_empty() { <Blockers/> }
    if not store.questions.is_empty() { <Questions/> }
    <section><h3>"Papers"</h3><PaperTable/></section>
    if store.trip.is_finished() {
      <footer><span>"Driver's signature"</span><span>"Date"</span></footer>
    }
  </article>
}

view Letterhead() {
  live details = store.trip.sheet.details

  <header>
    <hgroup>
      <p class="kicker">"Trip mileage report · {wording.trip_number(store.trip_id)}"</p>
      <h2>{wording.trip_name(store.route)}</h2>
      <p class="byline">
        "{@details.driver} · Unit {@details.unit}"
        if wording.dates(store.route) is some(dates) { " · {dates}" }
      </p>
      <p>
        "Tank: {store.truck.tank_size} gallons · Usually {store.truck.mpg} mpg · "
        "Gauge at the start: {store.truck.gauge_at_start.label}"
      </p>
    </hgroup>
    <p class="stamp" class.finished={store.trip.is_finished()}>
      if store.trip.finished_on is some(day) { "Finished {locale.date(day)}" } else { "Draft" }
    </p>
  </header>
}

view Readings() {
  live entries = store.route.entries

  if @entries.first() is some(first) and @entries.last() is some(last) {
    <dl class="stats">
      <div><dt>"First reading"</dt><dd>{first.odometer.with_commas()}</dd></div>
      <div><dt>"Last reading"</dt><dd>{last.odometer.with_commas()}</dd></div>
      <div><dt>"Miles driven"</dt><dd>{store.distance.with_commas()}</dd></div>
      <div><dt>"Gallons bought"</dt><dd>{wording.gallons(store.grand_total.gallons)}</dd></div>
    </dl>
  }
}

view Blockers() {
  <section class="to-fix">
    <h3>"To fix before finishing"</h3>
    <ul>
      for blocker in store.blocking key blocker {
        words = advice.on_blocker(blocker, store.route)
        <li><strong>{words.title}</strong><p>{words.detail}</p></li>
      }
    </ul>
  </section>
}

view Questions() {
  <section class="questions">
    <h3>"Questions"</h3>
    <ul>
      for question in store.questions.sorted_by(it => it.odometer) key question {
        words = advice.on_question(question, store.route, store.truck)
        <li>
          <strong>"At {question.odometer.with_commas()}: {words.title}"</strong>
          <p>{words.detail}</p>
          <em>
            match store.trip.sheet.explanation_of(question) {
              some(explanation) => "The driver says: {explanation}"
              none => "Not answered yet."
            }
          </em>
        </li>
      }
    </ul>
  </section>
}
