// Where each version is put in Before, After or neither.
import ../rules/figures
import ../rules/sides { Side }
import ../rules/versions { Band }
import ../store

const choices: List<Side?> = [Side.before, Side.after, none]

pub view SideChooser(versions: [Band]) {
  <section class="card versions" aria-label="Sides">
    for at, version in versions {
      <div class="version" role="radiogroup" aria-label={version.name}>
        <div class="name">
          <b>{version.name}</b> <small class="muted">{figures.reviews(version.size)}</small>
        </div>
        for position, choice in choices key position {
          label = choice?.label else "Neither"
          <label>
            <input
              type="radio"
              name="side-{at}"
              aria-label="{version.name} in {label}"
              checked={store.study.sides.get(version.name) == choice}
              on.change={store.set_side(version.name, choice)}
            />
            {label}
          </label>
        }
      </div>
    }
  </section>
}
