// What the page has to say about the trips that are saved in this browser.
import browser
import icons { Icon }
import locale
import widgets/dialog
import ../rules/logbook { Unread }
import ../store

pub view Notices() {
  if store.has_save_failed {
    <p class="alert danger" role="alert">
      "This browser couldn't save your changes. Print or download the report before you leave."
    </p>
  }
  if not store.unread.is_empty() { <UnreadNotice/> }
}

pub view LapseNotice() {
  if store.trip.lapsed_finish is some(day) {
    <div class="alert warning">
      <p>
        <strong>"This trip had been finished on {locale.date(day)}."</strong>
        " It was reopened because it no longer passes the checks."
      </p>
    </div>
  }
}

view UnreadNotice() {
  <div class="alert danger" role="alert">
    <div class="stack">
      <p>
        <strong>"{what_is_unread(store.unread)} couldn't be read."</strong>
        " The saved text is kept in this browser until you discard it."
      </p>
      <div class="row">
        <button class="small" on.click={download_unread()}>
          <Icon name={icons.download}/>"Download the saved text"
        </button>
        <button class="small" on.click={ask_to_discard()}>"Discard it…"</button>
      </div>
    </div>
  </div>
}

fn what_is_unread(unread: [Unread]) -> Text {
  count = unread.sum(it => it.trip_count)
  if count == 0 { return "Some of what was saved" }
  trips = count.with_noun("trip", "trips")
  if unread.any(it => it.trip_count == 0) { "{trips} and more of what was saved" } else { trips }
}

fn download_unread() {
  Files.download(File([store.unread.map(it => it.text).join("\n")], "Unreadable trips.txt"))
}

action ask_to_discard() {
  skip if running

  seen = copy store.unread
  question = "Discard what couldn't be read?"
  detail = "Its saved text will be gone for good, unless you've downloaded it."
  if await dialog.confirm(question, detail, accept: "Discard", is_destructive: true) {
    store.discard_unread(seen)
  }
}
