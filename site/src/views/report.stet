// The parts that a trip's report and a quarter's are both made of.
import browser
import icons { Icon }
import ../advice { Advice }
import ../rules/mileage { Totals }
import ../rules/states { State }
import ../store
import ../wording
import ./measure_choice { MeasureChoice }
import ./report_tables { StateTable }

// The row above a report. Any `children` come before its buttons.
pub view ReportButtons(can_download: Bool = true, on.download, children: view()) {
  <div class="row report-buttons">
    children()
    <MeasureChoice/>
    <button on.click={Window.print()}><Icon name={icons.printer}/>"Print"</button>
    if can_download {
      <button on.click={on.download()}><Icon name={icons.download}/>"Download CSV"</button>
    }
  </div>
}

pub fn download_csv(name: Str, text: Str) { Files.download(File([text], "{name}.csv")) }

pub view ReportCard(children: view()) { <article class="card report">children()</article> }

// `is_done` turns the stamp from red to green. Any `children` go under the title.
pub view Letterhead(kicker: Str, title: Str, stamp: Text?, is_done: Bool, children: view()) {
  <header>
    <hgroup><p class="kicker">{kicker}</p><h2>{title}</h2>children()</hgroup>
    if stamp is some(words) { <p class="stamp" class.finished={is_done}>{words}</p> }
  </header>
}

pub view StillInMiles(what: Str) {
  if store.measure == :kilometers {
    <p class="muted">
      "Readings and distances are in kilometers (km). "
      "{what} stay in miles, since they're checked against the papers."
    </p>
  }
}

pub view Stats(children: view(), ...dl) {<dl class="stats" ...>children()</dl>}

pub view Stat(name: Str, figure: Text?) { <div><dt>{name}</dt><dd>{figure else "—"}</dd></div> }

// `shown` is already in the chosen measure.
pub view Reading(name: Str, shown: Int?) {
  <Stat
    name={if store.measure == :kilometers { "{name} (km)" } else { Text(name) }}
    figure={shown?.with_commas()}
  />
}

pub view GallonsBought(total: Totals) {
  <Stat name="Gallons bought" figure={wording.gallons(total.gallons)}/>
}

pub view Section(title: Str, children: view()) { <section><h3>{title}</h3>children()</section> }

pub view StatesSection(states: Map<State, Totals>) {
  <Section title="{store.measure.label} and fuel by state"><StateTable states={states}/></Section>
}

// A section whose `children` are each a Note.
pub view Notes(title: Str, children: view(), ...section) {
  <section ...><h3>{title}</h3><ul>children()</ul></section>
}

pub view Note(words: Advice, children: view()) {
  <li><strong>{words.title}</strong><p>{words.detail}</p>children()</li>
}
