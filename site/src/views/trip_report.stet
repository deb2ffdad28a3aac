// The open trip's report, which goes to the leasing company.
import locale
import ../advice { Advice }
import ../rules/mileage { Totals }
import ../rules/spreadsheet
import ../store
import ../wording
import ./report {
  GallonsBought, Letterhead, Note, Notes, Reading, ReportButtons, ReportCard, Section, Stat,
  StatesSection, Stats, StillInMiles,
}
import ./report_tables { PaperTable }

fn download() {
  name = wording.trip_number(store.trip_id)
  text = spreadsheet.write_trip(name, store.trip, store.measure)
  report.download_csv("{name}, unit {store.trip.sheet.details.unit}", text)
}

pub view TripReport() {
  live states = mileage.by_state(store.route, store.measure)

  <div class="stack">
    <ReportButtons on.download={download()}/>
    <ReportCard>
      <TripLetterhead/>
      <StillInMiles what="The list of papers, the notes and the questions"/>
      <TripStats total={mileage.grand_total(@states)}/>
      <StatesSection states={@states}/>
      if not store.blocking.is_empty() { <Blockers/> }
      if not store.questions.is_empty() { <Questions/> }
      <Section title="Papers"><PaperTable/></Section>
      if store.trip.is_finished() {
        <footer><span>"Driver's signature"</span><span>"Date"</span></footer>
      }
    </ReportCard>
  </div>
}

view TripLetterhead() {
  live details = store.trip.sheet.details

  <Letterhead
    kicker="Trip mileage report · {wording.trip_number(store.trip_id)}"
    title={wording.trip_name(store.route)}
    stamp={store.trip.finished_on.map(day => "Finished {locale.date(day)}") else "Draft"}
    is_done={store.trip.is_finished()}
  >
    <p class="byline">
      "{@details.driver} · Unit {@details.unit}"
      if wording.dates(store.route) is some(dates) { " · {dates}" }
    </p>
    <p>
      "Tank: {store.truck.tank_size} gallons · Usually {store.truck.mpg} mpg · "
      "Gauge at the start: {store.truck.gauge_at_start.label}"
    </p>
  </Letterhead>
}

view TripStats(total: Totals) {
  if store.route.entries.first() is some(first) and store.route.entries.last() is some(last) {
    <Stats>
      <Reading name="First reading" shown={store.measure.reading(first.odometer)}/>
      <Reading name="Last reading" shown={store.measure.reading(last.odometer)}/>
      <Stat name="{store.measure.label} driven" figure={total.distance.with_commas()}/>
      <GallonsBought total={total}/>
    </Stats>
  }
}

view Blockers() {
  <Notes title="To fix before finishing" class="to-fix">
    for blocker in store.blocking key blocker {
      <Note words={advice.on_blocker(blocker, store.route)}/>
    }
  </Notes>
}

view Questions() {
  <Notes title="Questions" class="questions">
    for question in store.questions.sorted_by(it => it.odometer) key question {
      words = advice.on_question(question, store.route, store.truck)
      <Note
        words={Advice { ..words, title: "At {question.odometer.with_commas()}: {words.title}" }}
      >
        <em>
          match store.trip.sheet.explanation_of(question) {
            some(explanation) => "The driver says: {explanation}"
            none => "Not answered yet."
          }
        </em>
      </Note>
    }
  </Notes>
}
