// A labeled row of buttons, of which one is chosen.
pub view Choice<T: Equal + Owned + Copy>(
  label: Str,
  options: [T],
  chosen: T?,
  name: fn(T) -> Text,
  face: view(T),
  on.choose: T,
  ...div,
) {
  <div role="group" aria-label={label} ...>
    for i, option in options key i {
      <button
        aria-label={name(option)}
        aria-pressed={chosen == option}
        on.click={on.choose(option)}
      >
        face(option)
      </button>
    }
  </div>
}
