// A bog: its road, its stumps, and what a rod finds in it.
import ./hex { Cell }
import ./road { Road }
import ./wood { Wood }

pub type Bog { pub readonly road: Road, pub readonly stumps: List<Wood> }
  // A stump is off the road, and neither end of its grain leads to another stump.
  claim every stump in @stumps { @road.terms.is_bog(stump.cell) and not @road.has(stump.cell) }
  claim every stump in @stumps {
    every other in @stumps { not stump.leads_to(other.cell) }
  }
  // Anyone who can reach a stump from the road can also reach one of those ends.
  claim every stump in @stumps { can_be_exposed(@road, stump) }

fn can_be_exposed(road: Road, stump: Wood) -> Bool {
  road.timbers.all(timber => {
    not road.terms.can_reach(timber.cell, stump.cell)
      or road.terms.can_reach(timber.cell, stump.behind())
      or road.terms.can_reach(timber.cell, stump.ahead())
  })
}

pub fn Bog.new(take road: Road) -> Bog { Bog { road, stumps: [] } }

// Adds the stump if its place is a fair one, and otherwise returns false.
pub fn Bog.sink_stump(edit self, stump: Wood) -> Bool {
  claim identical(@road, old @road)

  is_fair = @road.terms.is_bog(stump.cell)
    and not @road.has(stump.cell)
    and @stumps.all(other => are_apart(stump, other))
    and can_be_exposed(@road, stump)
  if is_fair { @stumps.push(stump) }
  is_fair
}

fn are_apart(a: Wood, b: Wood) -> Bool {
  a.cell != b.cell and not a.leads_to(b.cell) and not b.leads_to(a.cell)
}

// The wood that a rod strikes in this cell, or none for bare peat. It doesn't say which kind.
pub fn Bog.probe(self, cell: Cell) -> Wood? {
  claim (result is none) == (not @road.has(cell) and @stumps.all(stump => stump.cell != cell))
  claim if result is some(found) {
    found.cell == cell
      and if @road.has(cell) { @road.timbers.has(found) } else { @stumps.has(found) }
  }

  if @road.timbers.first_where(timber => timber.cell == cell) is some(timber) { return timber }
  @stumps.first_where(stump => stump.cell == cell)
}

// Whether probing `cell` shows that `suspect` is a stump: its grain leads there, and finds bare
// peat, or wood whose grain doesn't lead back.
spec fn exposes(bog: Bog, cell: Cell, suspect: Wood) -> Bool {
  suspect.leads_to(cell) and not (bog.probe(cell) is some(found) and found.leads_to(suspect.cell))
}

// Wherever you stand on the road, a stump that you can strike is one that you can expose.
pub proof fn one_more_probe_exposes_a_stump(bog: Bog, stump: Wood, underfoot: Wood) {
  require bog.stumps.has(stump) and bog.road.timbers.has(underfoot)
  require bog.road.terms.can_reach(underfoot.cell, stump.cell)
  claim any cell in [stump.behind(), stump.ahead()] {
    bog.road.terms.can_reach(underfoot.cell, cell) and exposes(bog, cell, stump)
  }
}

// That test never makes anyone give up on a real timber, since both ends of its grain are met.
pub proof fn no_probe_exposes_a_timber(bog: Bog, index: Int, cell: Cell) {
  require 0 <= index < bog.road.timbers.size and bog.road.terms.is_bog(cell)
  require bog.road.timbers[index].leads_to(cell)
  claim bog.probe(cell) is some(found) and found.leads_to(bog.road.timbers[index].cell)
}
