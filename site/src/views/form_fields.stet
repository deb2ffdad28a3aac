// A field for a state, which takes its code or the start of its name.
import widgets/combobox
import ../rules/states

pub view StateField(id: HtmlName, label: Str, edit text: Text, problem: Text?) {
  // Spelling the state out shows the driver how a code such as MI or MS was taken.
  fn spell_out() {
    if states.read(@text) is some(state) { @text = state.label }
  }

  <Field id={id} label={label} problem={problem}>
    <combobox.Combobox
      id={id}
      text={@text}
      options={states.matching(@text)}
      mode={:auto_highlight}
      no_options="No state has that name"
      placeholder="Name or code"
      aria-invalid={problem is not none}
      aria-describedby="{id}-problem"
      on.input={@text = value}
      on.pick={@text = value.label}
      on.focusout={spell_out()}
    >
      view row(state) { "{state.label} ({state.code})" }
    </combobox.Combobox>
  </Field>
}

// The label and the problem for the control in `children`, which has the given id.
pub view Field(id: HtmlName, label: Str, problem: Text? = none, children: view()) {
  <div class="field">
    <label id="{id}-label" for={id}>{label}</label>
    children()
    if problem is some(message) { <small id="{id}-problem" class="danger">{message}</small> }
  </div>
}

pub view NumberField(id: HtmlName, label: Str, edit text: Text, problem: Text?, ...input) {
  <Field id={id} label={label} problem={problem}>
    <input
      id={id}
      value={edit @text}
      aria-labelledby="{id}-label"
      aria-invalid={problem is not none}
      aria-describedby="{id}-problem"
      ...
    />
  </Field>
}
