// The report of one unit's quarter, for its fuel tax.
import locale
import ../advice
import ../rules/figures { Figures }
import ../rules/missing_trip
import ../rules/problems { Problem }
import ../rules/quarter { Quarter }
import ../rules/spreadsheet
import ../rules/unit { Unit }
import ../store
import ./report {
  GallonsBought, Letterhead, Note, Notes, Reading, ReportButtons, ReportCard, Section, Stat,
  StatesSection, Stats, StillInMiles,
}
import ./report_tables { TripTable }

// `quarter` is none if the unit has none. Any `children` go beside the buttons.
pub view QuarterReport(name: Text, unit: Unit, quarter: Quarter?, children: view()) {
  live found = problems.find(unit, quarter, not store.unread.is_empty())

  fn download() {
    chosen = quarter else panic("only a quarter can be downloaded")
    states = figures.add_up(unit, chosen, store.measure).states
    text = spreadsheet.write_quarter(name, chosen, @found, states, store.measure)
    report.download_csv("Unit {name}, {chosen.label()}", text)
  }

  <ReportButtons can_download={quarter is not none} on.download={download()}>
    children()
  </ReportButtons>
  <ReportCard>
    <Letterhead
      kicker="Quarterly mileage report"
      title={quarter.map(it => "Unit {name} · {it.label()}") else "Unit {name}"}
      stamp={quarter.map(_ => problems.status(@found))}
      is_done={@found.is_empty()}
    />
    <StillInMiles what="A quarter's problems"/>
    if not @found.is_empty() { <Problems unit={unit} found={@found}/> }
    if quarter is some(chosen) {
      <QuarterFigures figures={figures.add_up(unit, chosen, store.measure)}/>
    } else {
      <p>"There's nothing to total yet, since none of this unit's papers has a date."</p>
    }
  </ReportCard>
}

view Problems(unit: Unit, found: List<Problem>) {
  <Notes title="Problems" class="problems">
    for problem in found key problem {
      <Note words={advice.on_problem(problem)}>
        <div class="row remedies">
          if problem is :gap(gap) and missing_trip.for_gap(gap, unit) is some(missing) {
            <button class="small" on.click={store.start_trip(missing.details, missing.papers)}>
              "Start the missing trip"
            </button>
          }
          for id in problem.trip_ids() {
            <button class="small" on.click={store.open_trip(id)}>"Open trip {id}"</button>
          }
        </div>
      </Note>
    }
  </Notes>
}

view QuarterFigures(figures: Figures) {
  live economy = figures.miles_per_gallon().map(it => locale.number(it, decimals: 2))

  <Stats class="five">
    <Reading name="Lowest reading" shown={figures.readings?.0}/>
    <Reading name="Highest reading" shown={figures.readings?.1}/>
    <Stat name="{store.measure.label} counted" figure={figures.total.distance.with_commas()}/>
    <GallonsBought total={figures.total}/>
    <Stat name="Miles per gallon" figure={@economy}/>
  </Stats>
  <StatesSection states={figures.states}/>
  <Section title="Trips counted"><TripTable shares={figures.shares}/></Section>
}
