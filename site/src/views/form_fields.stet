// The fields of the form for a paper.
import browser
import widgets/combobox
import ../rules/states

// This takes a state's code or the start of its name. A Combobox doesn't tell which row is
// highlighted, so this puts its list under a plain input.
pub view StateField(id: HtmlName, label: Str, edit text: Text, problem: Text?) {
  live offered = states.matching(@text)

  // A blank field names no state, so there's none for Enter to take.
  live mode: combobox.Mode = if @text.is_blank() { :suggest } else { :auto_highlight }
  live list = combobox.choices(@offered, mode: @mode, on.pick: @text = value.label)

  // The first row is highlighted unasked, so Tab takes a row only after an arrow key.
  var was_moved = false

  fn press(key: KeyEvent) {
    if not @list.is_open { @was_moved = false }
    if key.key == "Tab" and @was_moved and @list.active is some(row) { return @list.pick(row) }
    if @list.press(key) and key.key is "ArrowDown" | "ArrowUp" { @was_moved = true }
  }

  fn open() {
    if not @list.is_open { @was_moved = false }
    @list.open()
  }

  // Spelling the state out shows the driver how a code such as MI or MS was taken.
  fn spell_out() {
    if states.read(@text) is some(state) { @text = state.label }
  }

  <Field id={id} label={label} problem={problem}>
    <input
      id={id}
      type="text"
      role="combobox"
      autocomplete="off"
      placeholder="Name or code"
      value={edit @text}
      aria-labelledby="{id}-label"
      aria-autocomplete="list"
      aria-expanded={@list.is_showing}
      aria-controls={@list.id}
      aria-activedescendant={@list.active_id}
      aria-invalid={problem is not none}
      aria-describedby="{id}-problem"
      on.input={
        @was_moved = false
        @list.start_over()
      }
      on.keydown={press(event)}
      on.click={open()}
      on.blur={@list.close()}
      on.focusout={spell_out()}
    />
    <combobox.Listbox list={@list} no_options="No state has that name">
      view row(state) { "{state.label} ({state.code})" }
    </combobox.Listbox>
  </Field>
}

// The browser neither tells what a half-typed date says nor lets it be put back. So this notes that
// there is one, and asks for it again if the input is drawn anew. It shows `text` only as it
// appears, since writing to the input would wipe such a date, so give it a new key for each paper.
pub view DateField(
  id: HtmlName,
  label: Str,
  edit text: Text,
  edit is_half_typed: Bool,
  problem: Text?,
) {
  var input: HTMLInputElement? = none
  var is_showing_half = false
  live is_lost = @is_half_typed and not @is_showing_half
  live message: Text? = if @is_lost {
    "The date that you began couldn't be kept. Type it again."
  } else {
    problem
  }

  fn fill(element: HTMLInputElement) {
    element.value = @text
    @input = element
  }

  // No `input` event comes while a date lacks a part, so this follows the keys and the focus too.
  fn look(may_be_cleared: Bool) {
    element = @input else panic("the input has been drawn")
    @is_showing_half = element.validity.bad_input
    if @is_showing_half or may_be_cleared { @is_half_typed = @is_showing_half }
  }

  fn go_without() {
    @is_half_typed = false
    Window.focus(id)
  }

  <Field id={id} label={label} problem={@message}>
    <input
      id={id}
      type="date"
      aria-labelledby="{id}-label"
      aria-invalid={@message is not none}
      aria-describedby="{id}-problem"
      on.mount={fill(element)}
      on.input={
        @text = value
        look(true)
      }
      on.keyup={look(event.key is "Backspace" | "Delete")}
      on.focusout={look(false)}
    />
    if @is_lost {
      <button type="button" class="small go-without" on.click={go_without()}>
        "Go without a date"
      </button>
    }
  </Field>
}

// The label and the problem for the control in `children`, which has the given id.
pub view Field(id: HtmlName, label: Str, problem: Text? = none, children: view()) {
  <div class="field">
    <label id="{id}-label" for={id}>{label}</label>
    children()
    if problem is some(message) { <small id="{id}-problem" class="danger">{message}</small> }
  </div>
}

pub view NumberField(id: HtmlName, label: Str, edit text: Text, problem: Text?, ...input) {
  <Field id={id} label={label} problem={problem}>
    <input
      id={id}
      value={edit @text}
      aria-labelledby="{id}-label"
      aria-invalid={problem is not none}
      aria-describedby="{id}-problem"
      ...
    />
  </Field>
}
