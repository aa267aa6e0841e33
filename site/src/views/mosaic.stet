// All the reviews as one rectangle, cut into a tile for each group. A tile's area follows its
// group's size, except that none is too small to see.
import ../rules/figures
import ../rules/coverage { coverage_of }
import ../rules/estimate { Tally }
import ../rules/versions { by_version_and_batch }
import ../store

const most_dots = 60

// With `tallies`, each tile is filled as far as its reviews have the theme, so that the colored
// area is the estimate. Without, it has a dot for each card that was dealt from it.
pub view Mosaic(tallies: [Tally] = [], ...div) {
  live bands = by_version_and_batch(store.study.groups)

  <div class="mosaic" ...>
    for band in @bands {
      <div class="band" style.flex-grow={band.size}>
        <span class="band-name">{band.name}</span>
        <div class="tiles">
          for group in band.groups {
            <GroupTile group={group} tally={tallies.get(group)}/>
          }
        </div>
      </div>
    }
  </div>
}

// A small tile's tally is only in its tooltip, so the keyboard stops there. Its other figures are
// in the Groups table.
view GroupTile(group: Size, tally: Tally?) {
  live about = coverage_of(store.study, group)
  live caption: Text = match tally {
    _ if @about.read == 0 => "unknown"
    some(it) => "{it.hits} of {it.read}"
    none => "{@about.read} read"
  }

  live description = "{@about.name}, {figures.reviews(@about.size)}: {@caption}"

  <div
    class="tile"
    class.unknown={@about.read == 0}
    style.flex-grow={@about.size}
    role="img"
    tabindex={if tally is not none { 0 }}
    aria-label={@description}
    data-tip={@description}
  >
    if tally is some(it) {
      <div class="fill" style.height="{100 * it.hits / max(1, it.read)}%"></div>
    }
    <b>"{store.study.groups[group].label.stars}★"</b>
    <small>{@caption}</small>
    if tally is none and @about.dealt <= most_dots {
      <div class="dots">
        for card in 0..@about.dealt { <i class.read={card < @about.read}></i> }
      </div>
    }
  </div>
}
