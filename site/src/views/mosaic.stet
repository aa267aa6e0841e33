// All the reviews as one rectangle, cut into a tile for each group. A tile's area follows its
// group's size, except that none is too small to see.
import ../rules/figures
import ../rules/coverage { coverage_of }
import ../rules/names { by_release }
import ../store

// `count` of the tile's `out_of` are filled in, and it's striped if `is_unknown`.
pub data Tile { count: Int, out_of: Int, is_unknown: Bool, caption: Text }

pub view Mosaic(tiles: [Tile], ...div) {
  live bands = by_release(store.study.groups)

  <div class="mosaic" ...>
    for band in @bands {
      <div class="band" style.flex-grow={band.size}>
        <span class="band-name">{band.name}</span>
        <div class="tiles">
          for group in band.groups {
            tile = tiles.get(group) else continue
            <GroupTile group={group} tile={tile}/>
          }
        </div>
      </div>
    }
  </div>
}

view GroupTile(group: Size, tile: Tile) {
  live about = coverage_of(store.study, group)
  live description = "{@about.name}, {figures.reviews(@about.size)}: {tile.caption}"

  <div
    class="tile"
    class.unknown={tile.is_unknown}
    style.flex-grow={@about.size}
    role="img"
    aria-label={@description}
    data-tip={@description}
  >
    <div class="fill" style.height="{100 * tile.count / max(1, tile.out_of)}%"></div>
    <b>"{store.study.groups[group].label.stars}★"</b>
    <small>{tile.caption}</small>
  </div>
}

// Each tile fills up as the cards dealt from its group are read.
pub view ProgressMosaic(...Mosaic) {
  live tiles = List.filled_by(store.study.groups.size, group => {
    about = coverage_of(store.study, group)
    caption: Text = if about.read == 0 { "unknown" } else { "{about.read} read" }
    Tile { count: about.read, out_of: about.dealt, is_unknown: about.read == 0, caption }
  })

  <Mosaic tiles={@tiles} .../>
}
