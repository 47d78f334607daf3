// The controls that the forms share.
import json { Json }
import ../refusals
import ./entry { Refused, read_number }

// What's typed is parsed at Enter or on leaving. If it's refused, `shown` comes back.
pub view EntryInput<T: Owned + Copy>(
  shown: Str,
  parse: fn(Str) -> T fails Refused,
  on.enter: T,
  ...input,
) {
  fn enter(typed: Str) {
    entered = parse(typed) catch refused { return refusals.show(refused.message) }
    on.enter(entered)
  }

  <input value={shown} on.change={enter(value)} .../>
}

// A number that can't be left blank, within the limits of its type.
pub view NumberInput<T: Json + Shown + Owned + Copy>(label: Str, number: T, on.enter: T, ...input) {
  <EntryInput
    aria-label={label}
    inputmode="decimal"
    shown="{number}"
    parse={typed => read_number<T>(typed, label, ending: ", so it's still {number}.")}
    on.enter={on.enter(value)}
    ...
  />
}

pub view NumberField<T: Json + Shown + Owned + Copy>(
  label: Str,
  unit: Str,
  hint: Str,
  number: T,
  on.enter: T,
) {
  <label>
    {label}
    <span class="input">
      if unit == "$" { <span class="muted">{unit}</span> }
      <NumberInput label={label} number={number} on.enter={on.enter(value)}/>
      if unit != "$" { <span class="muted">{unit}</span> }
    </span>
    <small>{hint}</small>
  </label>
}

pub view Switch(label: Str, hint: Str, is_on: Bool, on.flip: Bool) {
  <label>
    <input
      type="checkbox"
      role="switch"
      aria-label={label}
      checked={is_on}
      on.change={on.flip(checked)}
    />
    {label}
    <small>{hint}</small>
  </label>
}
