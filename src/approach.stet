// The two ways to fit a tile that has to be divided, and the choice between them.

import ./cells { Cells }
import ./covering { Piece, Planes }
import ./flats { Flats }
import ./fronts { Solids }
import ./rays { Rays }

pub type Approach =
  // The tile finely mixes a few flat solids. Their planes come first, and have nearly every ray.
  | by_fronts(Solids)

  // Any other tile. Its squares search for planes, and each brick polls the cells that find none.
  | by_search

pub fn Approach.choose(rays: Rays, known: Cells, edit planes: Planes) -> Approach {
  proved require rays.is_tile() and known.have_misses(rays) and planes.all_fit(rays)
  claim planes.extends(old planes, rays)

  if not fronts.is_fine_mix(rays, known) { return :by_search }
  solids = fronts.add_solids(rays, edit planes, known.all_hits(rays)) else return :by_search
  :by_fronts(solids)
}

// Returns the flats that a brick's divided cells are shared out between.
pub fn Approach.flats_in(self, rays: Rays, planes: Planes, take pieces: List<Piece>) -> Flats {
  match self {
    :by_fronts(solids) => solids.flats_in(rays, planes, pieces)
    :by_search => Flats.by_fit(rays, planes, pieces)
  }
}
