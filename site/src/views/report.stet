// The reports that go to the leasing company, for a trip and for a unit's quarter.
import locale
import ../advice
import ../rules/figures { Figures }
import ../rules/mileage { Totals }
import ../rules/missing_trip
import ../rules/problems { Problem }
import ../rules/quarter { Quarter }
import ../rules/unit { Unit }
import ../store
import ../wording
import ./report_tables { PaperTable, StateTable, TripTable }

// Until the trip is finished, it's stamped as a draft.
pub view Report() {
  live states = mileage.by_state(store.route, store.measure)

  <article class="card report">
    <Letterhead/>
    <StillInMiles what="The list of papers, the notes and the questions"/>
    <Readings total={mileage.grand_total(@states)}/>
    <section>
      <h3>"{store.measure.label} and fuel by state"</h3>
      <StateTable states={@states}/>
    </section>
    if not store.blocking.is_empty() { <Blockers/> }
    if not store.questions.is_empty() { <Questions/> }
    <section><h3>"Papers"</h3><PaperTable/></section>
    if store.trip.is_finished() {
      <footer><span>"Driver's signature"</span><span>"Date"</span></footer>
    }
  </article>
}

view Letterhead() {
  live details = store.trip.sheet.details

  <header>
    <hgroup>
      <p class="kicker">"Trip mileage report · {wording.trip_number(store.trip_id)}"</p>
      <h2>{wording.trip_name(store.route)}</h2>
      <p class="byline">
        "{@details.driver} · Unit {@details.unit}"
        if wording.dates(store.route) is some(dates) { " · {dates}" }
      </p>
      <p>
        "Tank: {store.truck.tank_size} gallons · Usually {store.truck.mpg} mpg · "
        "Gauge at the start: {store.truck.gauge_at_start.label}"
      </p>
    </hgroup>
    <p class="stamp" class.finished={store.trip.is_finished()}>
      if store.trip.finished_on is some(day) { "Finished {locale.date(day)}" } else { "Draft" }
    </p>
  </header>
}

view StillInMiles(what: Str) {
  if store.measure == :kilometers {
    <p class="muted">
      "Readings and distances are in kilometers (km). "
      "{what} stay in miles, since they're checked against the papers."
    </p>
  }
}

// `shown` is already in the chosen measure.
view Reading(name: Str, shown: Int?) {
  <div>
    <dt>
      {name}
      if store.measure == :kilometers { " (km)" }
    </dt>
    <dd>{shown?.with_commas() else "—"}</dd>
  </div>
}

view Readings(total: Totals) {
  live entries = store.route.entries

  if @entries.first() is some(first) and @entries.last() is some(last) {
    <dl class="stats">
      <Reading name="First reading" shown={store.measure.reading(first.odometer)}/>
      <Reading name="Last reading" shown={store.measure.reading(last.odometer)}/>
      <div><dt>"{store.measure.label} driven"</dt><dd>{total.distance.with_commas()}</dd></div>
      <div><dt>"Gallons bought"</dt><dd>{wording.gallons(total.gallons)}</dd></div>
    </dl>
  }
}

view Blockers() {
  <section class="to-fix">
    <h3>"To fix before finishing"</h3>
    <ul>
      for blocker in store.blocking key blocker {
        words = advice.on_blocker(blocker, store.route)
        <li><strong>{words.title}</strong><p>{words.detail}</p></li>
      }
    </ul>
  </section>
}

view Questions() {
  <section class="questions">
    <h3>"Questions"</h3>
    <ul>
      for question in store.questions.sorted_by(it => it.odometer) key question {
        words = advice.on_question(question, store.route, store.truck)
        <li>
          <strong>"At {question.odometer.with_commas()}: {words.title}"</strong>
          <p>{words.detail}</p>
          <em>
            match store.trip.sheet.explanation_of(question) {
              some(explanation) => "The driver says: {explanation}"
              none => "Not answered yet."
            }
          </em>
        </li>
      }
    </ul>
  </section>
}

pub view QuarterReport(name: Str, unit: Unit, quarter: Quarter?, found: List<Problem>) {
  <article class="card report">
    <header>
      <hgroup>
        <p class="kicker">"Quarterly mileage report"</p>
        <h2>
          "Unit {name}"
          if quarter is some(chosen) { " · {chosen.label()}" }
        </h2>
      </hgroup>
      if quarter is not none {
        <p class="stamp" class.finished={found.is_empty()}>{problems.status(found)}</p>
      }
    </header>
    <StillInMiles what="A quarter's problems"/>
    if not found.is_empty() { <Problems unit={unit} found={found}/> }
    if quarter is some(chosen) {
      <QuarterFigures figures={figures.add_up(unit, chosen, store.measure)}/>
    } else {
      <p>"There's nothing to total yet, since none of this unit's papers has a date."</p>
    }
  </article>
}

view Problems(unit: Unit, found: List<Problem>) {
  <section class="problems">
    <h3>"Problems"</h3>
    <ul>
      for problem in found key problem {
        words = advice.on_problem(problem)
        <li>
          <strong>{words.title}</strong>
          <p>{words.detail}</p>
          <div class="row remedies">
            if problem is :gap(gap) and missing_trip.for_gap(gap, unit) is some(missing) {
              <button class="small" on.click={store.start_trip(missing.details, missing.papers)}>
                "Start the missing trip"
              </button>
            }
            for id in problem.trip_ids() {
              <button class="small" on.click={store.open_trip(id)}>"Open trip {id}"</button>
            }
          </div>
        </li>
      }
    </ul>
  </section>
}

view QuarterFigures(figures: Figures) {
  live economy = figures.miles_per_gallon().map(it => locale.number(it, decimals: 2))

  <dl class="stats five">
    <Reading name="Lowest reading" shown={figures.readings?.0}/>
    <Reading name="Highest reading" shown={figures.readings?.1}/>
    <div>
      <dt>"{store.measure.label} counted"</dt><dd>{figures.total.distance.with_commas()}</dd>
    </div>
    <div><dt>"Gallons bought"</dt><dd>{wording.gallons(figures.total.gallons)}</dd></div>
    <div><dt>"Miles per gallon"</dt><dd>{@economy else "—"}</dd></div>
  </dl>
  <section>
    <h3>"{store.measure.label} and fuel by state"</h3><StateTable states={figures.states}/>
  </section>
  <section><h3>"Trips counted"</h3><TripTable shares={figures.shares}/></section>
}
