// The controls that the forms share.

// A label for the input in `children`, with its unit beside it and a hint below.
pub view Field(label: Str, unit: Str, hint: Str = "", children: view()) {
  <label>
    {label}
    <span class="input">children()<span class="muted">{unit}</span></span>
    if not hint.is_empty() { <small>{hint}</small> }
  </label>
}

pub view Switch(label: Str, hint: Str, is_on: Bool, on.flip: Bool) {
  <label>
    <input
      type="checkbox"
      role="switch"
      aria-label={label}
      checked={is_on}
      on.change={on.flip(checked)}
    />
    {label}
    <small>{hint}</small>
  </label>
}
