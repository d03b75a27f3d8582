// The scores for the verdict on contacts, which count each place where the teams meet once. They
// don't come from the contacts that were listed, since those depend on the spacing that was asked
// for.
import bitset { BitSet }
import graph { UnionFind }
import ./favor { Scores }
import ./race { Race }
import ./sightings { Sighting }
import ./strip { Strip }

// This is part of the rule for a verdict. It happens to equal protocol.stet's `default_spacing`,
// but the two needn't agree, and a change to that default mustn't change any verdict.
const verdict_spacing = 4

// Takes all of a race's sightings, in order. No limit applies to them, so each one looks only at
// those on its own strip, and no strip is kept.
pub fn scores(race: Race, sightings: [Sighting]) -> Scores {
  grid = race.grid
  edges = sightings.map(sighting => sighting.edge(race))
  var by_a_cell = List.filled(grid.cell_count(), List<Size>())
  for at, sighting in sightings { by_a_cell[grid.index_of(sighting.a)].push(at) }

  var hidden = BitSet(), places = UnionFind()
  for at, contact in sightings {
    if hidden.has(at) { continue }
    strip = Strip.around(grid, contact.a, contact.b, verdict_spacing)
    for a_cell in strip.cells.iter() {
      for other_at in by_a_cell[a_cell] {
        other = sightings[other_at]
        if hidden.has(other_at) or not strip.has(grid, other.b) { continue }
        if contact.is_before(other) {
          hidden.add(other_at)
        } else if other.rank == contact.rank and edges[other_at] == edges[at] {
          _ = places.union(at, other_at)
        }
      }
    }
  }

  var total = Scores {}
  for at, edge in edges {
    if not hidden.has(at) and places.find(at) == at { total.add(edge) }
  }

  total
}
