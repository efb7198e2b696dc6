import ../rules/parts { PartKind }

// A printout has no close-up to name the overview's colors, so it has this.
pub view ColorKey() {
  <ul class="color-key print-only" aria-label="Key to the colors">
    for kind in PartKind.all.filter(kind => kind != :ramp_down) {
      <li class="swatch part-{kind.name}">
        if kind == :ramp_up { "Ramp" } else { {kind.title} }
      </li>
    }
    <li class="swatch key-finding">"Finding"</li>
    <li class="swatch key-level">"Where the level lies"</li>
  </ul>
}
