import ../rules/menu { Edition }

// A button for each edition. A tick that isn't in `allowed` has no effect, because the block's
// course is left out of that edition. Nor has one in `sizeless`, where all its sizes are unticked.
pub view EditionTicks(
  name: Str,
  ticked: Set<Edition>,
  allowed: Set<Edition> = Set.of(Edition.all),
  sizeless: [Edition] = [],
  on.change: Set<Edition>,
) {
  fn barrier(edition: Edition) -> Text? {
    if not allowed.has(edition) { return "This course isn’t in the {edition.name} edition" }
    if sizeless.has(edition) {
      return "Tick one of its sizes for {edition.name} to bring it back"
    }

    none
  }

  <div class="ticks">
    for edition in Edition.all {
      <EditionTick
        name={name}
        edition={edition}
        is_ticked={ticked.has(edition)}
        barrier={barrier(edition)}
        on.flip={on.change(Set.of(Edition.all.filter(it => ticked.has(it) != (it == edition))))}
      />
    }
  </div>
}

// `barrier` says why the tick has no effect, if it hasn't.
pub view EditionTick(
  name: Str,
  edition: Edition,
  is_ticked: Bool,
  barrier: Text? = none,
  on.flip,
  ...button,
) {
  <button
    type="button"
    class="plain"
    data-edition={edition}
    aria-label="{name} at {edition.name}"
    aria-pressed={is_ticked and barrier is none}
    data-tip={barrier else "{edition.label} edition"}
    disabled={barrier is not none}
    on.click={on.flip()}
    ...
  >
    {edition.label.first_bytes(1)}
  </button>
}
