// All that the player knows about a bog. Hints are worked out from this alone, so they can't peek.
import ./hex { Cell, Heading }
import ./road { Road, Terms }
import ./wood { Wood }

// What one probe found, where none is bare peat.
pub data Reading { cell: Cell, wood: Wood? }

pub type Stock = Int where it >= 0

pub data Notes {
  terms: Terms,
  // The cells that have been walked, ending with the one underfoot.
  trail: List<Cell>,
  // In the order that they were taken. The first is of the timber that shows at the shore.
  readings: List<Reading>,
  // Where a step went through the moss.
  holes: List<Cell> = [],
  is_across: Bool = false,
  // The probes that were in hand at the near shore, or none if they never run out.
  stock: Stock? = none,
}

pub fn Notes.here(self) -> Cell { @trail[@trail.size - 1] }

pub fn Notes.can_reach(self, cell: Cell) -> Bool { @terms.can_reach(@here(), cell) }

pub fn Notes.cells_in_reach(self) -> List<Cell> {
  @here().within(@terms.reach).filter(cell => @can_reach(cell))
}

pub fn Notes.reading_at(self, cell: Cell) -> Reading? {
  @readings.first_where(reading => reading.cell == cell)
}

pub fn Notes.wood_at(self, cell: Cell) -> Wood? { (try @reading_at(cell)).wood }

// All the wood that's been struck.
pub fn Notes.finds(self) -> List<Wood> { @readings.filter_map(reading => reading.wood) }

// The heading by which each cell of the trail was entered.
pub fn Notes.headings(self) -> List<Heading> {
  claim result.size == @trail.size
  claim every real: Road {
    if real.starts_along(@trail) { real.sets_out(result) }
  }

  List.filled_by(@trail.size, i => {
    if i == 0 { return Heading.north }
    @trail[i - 1].heading_to(@trail[i]) else panic("a trail only goes forward")
  })
}

pub type Verdict = timber | stump | unsure

// What the two ends of its grain have shown about a piece of wood so far.
pub fn Notes.verdict(self, found: Wood) -> Verdict {
  if @trail.has(found.cell) { return :timber }
  if @holes.has(found.cell) { return :stump }
  end = @readings.first_where(reading => found.leads_to(reading.cell)) else return :unsure
  if end.wood is some(next) and next.leads_to(found.cell) { :timber } else { :stump }
}
