// The controls that the forms share.
import json { Json }
import widgets/toasts
import ./entry { read_number }

// A number that's taken at Enter or on leaving. If it's refused, the old one comes back.
pub view NumberInput<T: Json + Shown + Owned + Copy>(label: Str, number: T, on.enter: T, ...input) {
  fn enter(typed: Str) {
    entered = read_number<T>(typed) catch refused {
      toasts.show("{label} {refused.reason}, so it's still {number}.", kind: :error, duration: 8s)
      return
    }

    on.enter(entered)
  }

  <input aria-label={label} inputmode="decimal" value="{number}" on.change={enter(value)} .../>
}

pub view NumberField<T: Json + Shown + Owned + Copy>(
  label: Str,
  unit: Str,
  hint: Str,
  number: T,
  on.enter: T,
) {
  <label>
    {label}
    <span class="input">
      if unit == "$" { <span class="muted">{unit}</span> }
      <NumberInput label={label} number={number} on.enter={on.enter(value)}/>
      if unit != "$" { <span class="muted">{unit}</span> }
    </span>
    <small>{hint}</small>
  </label>
}

pub view Switch(label: Str, hint: Str, is_on: Bool, on.flip: Bool) {
  <label>
    <input
      type="checkbox"
      role="switch"
      aria-label={label}
      checked={is_on}
      on.change={on.flip(checked)}
    />
    {label}
    <small>{hint}</small>
  </label>
}
