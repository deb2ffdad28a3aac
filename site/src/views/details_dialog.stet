// Asks who's driving what, for a new trip or the open one.
import router
import unicode
import widgets/dialog
import ../rules/sheet { Details }
import ../rules/tank { Gauge, Mpg, TankSize, Truck }

pub view DetailsDialog(title: Str, accept: Str, initial: Details, on.save: Details, on.close) {
  var driver = initial.driver
  var unit = initial.unit
  var tank_size: TankSize? = initial.truck.tank_size
  var mpg: Mpg? = initial.truck.mpg
  var gauge = initial.truck.gauge_at_start

  // Another tab can change `initial` while this is open.
  var began_as = initial

  task warn_before_leaving {
    run while (@driver, @unit) != (@began_as.driver, @began_as.unit)
      or @tank_size != @began_as.truck.tank_size
      or @mpg != @began_as.truck.mpg
      or @gauge != @began_as.truck.gauge_at_start

    await router.ask_before_leaving("Leave without saving?")
  }

  fn submit() {
    if @tank_size is some(tank_size) and @mpg is some(mpg) {
      truck = Truck { tank_size, mpg, gauge_at_start: @gauge }
      on.save(Details { driver: unicode.trim(@driver), unit: unicode.trim(@unit), truck })
    }
  }

  <dialog.AlertDialog aria-labelledby="details-title" on.close={on.close()}>
    <form on.submit={submit()}>
      <h2 id="details-title">{title}</h2>
      <div class="pair">
        <label>
          "Driver" <input required pattern=".*\\S.*" autocomplete="name" value={edit @driver}/>
        </label>
        <label>"Unit number" <input required pattern=".*\\S.*" value={edit @unit}/></label>
      </div>
      <div class="pair">
        <label>
          "Tank size (gal)" <input required inputmode="numeric" value={edit @tank_size}/>
        </label>
        <label>"Usual mpg" <input required inputmode="decimal" value={edit @mpg}/></label>
      </div>
      <label>
        "Fuel gauge at the start"
        <select value={edit @gauge}>
          for choice in Gauge.all { <option value={choice.name}>{choice.label}</option> }
        </select>
      </label>
      <small class="muted">
        "If the truck has two tanks, add them together. These figures only check the receipts, and never change a total."
      </small>
      <footer>
        <button type="button" on.click={on.close()}>"Cancel"</button>
        <button class="primary">{accept}</button>
      </footer>
    </form>
  </dialog.AlertDialog>
}
