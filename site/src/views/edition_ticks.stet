import ../rules/menu { Edition }

// A button for each edition. A tick that isn't in `allowed` has no effect, because the block's
// course is left out of that edition.
pub view EditionTicks(
  name: Str,
  ticked: Set<Edition>,
  allowed: Set<Edition> = Set.of(Edition.all),
  on.change: Set<Edition>,
) {
  fn flip(edition: Edition) {
    on.change(Set.of(Edition.all.filter(it => ticked.has(it) != (it == edition))))
  }

  <div class="ticks">
    for edition in Edition.all {
      <button
        type="button"
        class="plain"
        data-edition={edition}
        aria-label="{name} at {edition.name}"
        aria-pressed={ticked.has(edition) and allowed.has(edition)}
        data-tip={
          if allowed.has(edition) {
            "{edition.label} edition"
          } else {
            "This course isn’t in the {edition.name} edition"
          }
        }
        disabled={not allowed.has(edition)}
        on.click={flip(edition)}
      >
        {edition.label.first_bytes(1)}
      </button>
    }
  </div>
}
