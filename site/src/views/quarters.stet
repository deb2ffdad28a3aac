// The screen on which the office chooses a unit and one of its quarters.
import icons { Icon }
import locale
import ../rules/logbook { sample_id }
import ../rules/unit { Unit }
import ../store
import ./notices { Notices }
import ./quarter_report { QuarterReport }

// The choice outlasts a look at a trip.
var chosen_unit: Text? = none
var chosen_quarter = ""

fn unit_names() -> List<Text> {
  var names = unit.names(store.trips)
  locale.sort_by(edit names, name => name)
  names
}

pub view Quarters() {
  live names = unit_names()
  live wanted = @chosen_unit else store.trip.sheet.details.unit
  live name = @names.first_where(it => unit.is_same(it, @wanted)) else @names.first()

  <main>
    <Notices/>
    <header class="row trip-heading">
      <hgroup><h1>"Quarters"</h1><p>"Each truck's miles and fuel, for its fuel tax."</p></hgroup>
      <div class="row">
        <button on.click={store.open_trip(store.trip_id)}>
          <Icon name={icons.arrow_left}/>
          if store.trip_id == sample_id {
            "Back to the sample"
          } else {
            "Back to trip {store.trip_id}"
          }
        </button>
      </div>
    </header>
    if @name is some(name) {
      <UnitScreen name={name} names={@names}/>
    } else {
      <p class="card empty">
        "There's nothing to total yet. Start a trip of your own, and date at least one of its papers."
      </p>
    }
  </main>
}

view UnitScreen(name: Text, names: List<Text>) {
  live unit = Unit(name, store.trips)
  live quarters = @unit.quarters()
  live quarter = @quarters.first_where(it => it.label() == @chosen_quarter) else @quarters.last()

  <QuarterReport name={name} unit={@unit} quarter={@quarter}>
    <div class="pair quarter-choice">
      <label>
        "Unit"
        <select value={name} on.change={@chosen_unit = value}>
          for choice in names { <option value={choice}>{choice}</option> }
        </select>
      </label>
      if @quarter is some(quarter) {
        <label>
          "Quarter"
          <select value={quarter.label()} on.change={@chosen_quarter = value}>
            for choice in @quarters.reversed() key choice.label() {
              <option value={choice.label()}>{choice.label()}</option>
            }
          </select>
        </label>
      }
    </div>
  </QuarterReport>
}
