// The small button that the toolbar, the heading and the tray all use.

// One that's only pressed, and never stays chosen, leaves out `is_chosen`.
pub view Choice(
  title: Str,
  is_chosen: Bool? = none,
  tip: Str? = none,
  children: view(),
  ...button,
) {
  <button
    class="plain choice"
    aria-label={title}
    aria-pressed={is_chosen}
    data-tip={if tip is some(more) { "{title}: {more}" } else { title }}
    ...
  >
    children()
  </button>
}
