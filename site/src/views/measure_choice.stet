// The choice of miles or kilometers, which stands beside Print on both reports.
import ../rules/measure { Measure }
import ../store

pub view MeasureChoice() {
  <div class="segmented" role="group" aria-label="Show distances in">
    for choice in Measure.all {
      <button aria-pressed={store.measure == choice} on.click={store.choose_measure(choice)}>
        {choice.label}
      </button>
    }
  </div>
}
