// One attempt to cross one bog.
import ./bog { Bog }
import ./hex { Cell, Heading }
import ./notes { Notes, Reading, Stock, Verdict }
import ./road { Road }
import ./wood { Wood }

// Each false step costs a boot, and nobody goes on barefoot.
pub const boots = 2

pub type Outcome = under_way | crossed | bogged
pub type Refusal = out_of_reach | over | no_probes
pub type Footing = firm | sank

// The bog is private, so code in other files has only the notes until `raised` gives it up.
pub type Game { bog: Bog, pub readonly notes: Notes }
  claim @notes.terms == @bog.road.terms
  // The walker has followed the road from its start, without missing a timber.
  claim 1 <= @notes.trail.size <= @bog.road.timbers.size
  claim every i in 0..@notes.trail.size { @notes.trail[i] == @bog.road.timbers[i].cell }
  claim @notes.is_across == (@notes.trail.size == @bog.road.timbers.size)
  // Every reading is true, and no cell has been charged for twice.
  claim every reading in @notes.readings {
    @notes.terms.is_bog(reading.cell) and reading.wood == @bog.probe(reading.cell)
  }
  claim every later in 0..@notes.readings.size {
    every earlier in 0..later { @notes.readings[earlier].cell != @notes.readings[later].cell }
  }
  // The first reading is free, and no more probes have been used than were in hand.
  claim @notes.readings.size >= 1
  claim if @notes.stock is some(stock) { @notes.readings.size - 1 <= stock }
  // Nobody has sunk where there's road, or where it runs out onto the far shore.
  claim every hole in @notes.holes { not @bog.road.has(hole) }
  claim not @notes.holes.has(@bog.road.landfall())
  claim @notes.holes.size <= boots
  // Nobody gets across barefoot, which is how a score tells that they crossed.
  claim not (@notes.is_across and @notes.holes.size == boots)

pub fn Game.new(take bog: Bog, stock: Stock? = none) -> Game {
  claim identical(result.bog, bog) and result.in_hand() == stock
  claim result.notes.trail == [hex.origin] and result.notes.holes.is_empty()
  claim result.notes.readings.size == 1 and result.notes.readings[0].cell == hex.origin

  landing = Reading { cell: hex.origin, wood: bog.probe(hex.origin) }
  is_across = bog.road.timbers.size == 1
  notes = Notes {
    terms: bog.road.terms,
    trail: [hex.origin],
    readings: [landing],
    is_across,
    stock,
  }

  Game { bog, notes }
}

// Claims may look under the moss through these two, which no code can call.
pub spec fn Game.buried(self) -> Bog { @bog }
pub spec fn Game.road(self) -> Road { @bog.road }

pub fn Game.raised(self) -> read Bog? {
  claim if @outcome() == :under_way { result is none } else { result == @bog }

  if @outcome() == :under_way { none } else { @bog }
}

pub fn Game.probes_used(self) -> Int { @notes.readings.size - 1 }

// This is none if probes never run out.
pub fn Game.in_hand(self) -> Int? {
  claim if result is some(count) { count >= 0 }

  (try @notes.stock) - @probes_used()
}

pub fn Game.boots_left(self) -> Int { boots - @notes.holes.size }

pub fn Game.outcome(self) -> Outcome {
  claim (result == :crossed) == @notes.is_across
  claim (result == :bogged) == (@notes.holes.size == boots)

  if @notes.trail.size == @bog.road.timbers.size { return :crossed }
  if @boots_left() == 0 { :bogged } else { :under_way }
}

// Pushes the rod in. A cell that's been probed before costs nothing.
pub fn Game.probe(edit self, cell: Cell) -> Wood? {
  spec underfoot = old @bog.road.timbers[@notes.trail.size - 1].cell
  spec is_repeat = (old @notes.readings).any(reading => reading.cell == cell)
  spec is_in_reach = old @outcome() == :under_way and old @bog.road.terms.can_reach(underfoot, cell)
  claim succeeds == (is_in_reach and (is_repeat or old @in_hand() != 0))
  claim if fails { identical(self, old self) } else { result == @bog.probe(cell) }
  claim identical(@bog, old @bog)
  claim identical(@notes, Notes { ..old @notes, readings: @notes.readings })
  claim if succeeds {
    if is_repeat {
      identical(self, old self)
    } else {
      @notes.readings == old @notes.readings + [Reading { cell, wood: result }]
    }
  }

  claim if succeeds and old @in_hand() is some(count) {
    @in_hand() == count - (if is_repeat { 0 } else { 1 })
  }

  // It never contradicts an earlier probe of the same cell.
  claim if succeeds {
    every earlier in old @notes.readings { earlier.cell != cell or earlier.wood == result }
  }

  if @outcome() != :under_way { fail Refusal.over }
  if not @notes.can_reach(cell) { fail Refusal.out_of_reach }
  is_new = @notes.reading_at(cell) is none
  if is_new and @in_hand() == 0 { fail Refusal.no_probes }
  found = @bog.probe(cell)
  if is_new { @notes.readings.push(Reading { cell, wood: found }) }
  found
}

// Takes one step. Only the road bears weight, and a walker who sinks scrambles back.
pub fn Game.step(edit self, heading: Heading) -> Footing {
  claim succeeds == (old @outcome() == :under_way)
  claim if fails { identical(self, old self) }
  claim identical(@bog, old @bog) and identical(@notes.readings, old @notes.readings)
  claim if succeeds {
    (result == :firm) == @bog.road.has((old @notes.here()).step(heading))
  }

  // The cell that was stepped on joins the trail or the holes, and all that was there stays.
  claim if succeeds and result == :firm {
    @notes.trail == old @notes.trail + [(old @notes.here()).step(heading)]
      and @notes.holes == old @notes.holes
  }

  claim if succeeds and result == :sank {
    @notes.holes == old @notes.holes + [(old @notes.here()).step(heading)]
      and @notes.trail == old @notes.trail
  }

  if @outcome() != :under_way { fail Refusal.over }
  cell = @notes.here().step(heading)

  // It's enough to look at the next timber, since no other is one step forward.
  proof road.has_no_shortcut(@bog.road, @notes.trail.size - 1, heading, cell)
  if cell == @bog.road.timbers[@notes.trail.size].cell {
    @notes.trail.push(cell)
    @notes.is_across = @notes.trail.size == @bog.road.timbers.size
    :firm
  } else {
    @notes.holes.push(cell)
    :sank
  }
}

pub spec fn Game.bears_out(self, verdict: Verdict, cell: Cell) -> Bool {
  match verdict {
    :timber => @bog.road.has(cell)
    :stump => not @bog.road.has(cell) and @bog.stumps.any(stump => stump.cell == cell)
    :unsure => true
  }
}

// Wood that the notes call a timber is on the road, and wood that they call a stump isn't.
pub proof fn verdicts_are_true(game: Game, found: Wood) {
  require game.bog.probe(found.cell) == found
  claim if game.notes.verdict(found) == :timber { game.bog.road.has(found.cell) }
  claim if game.notes.verdict(found) == :stump { not game.bog.road.has(found.cell) }
}

// A reading that was taken on the road is of the timber there, which is never called a stump.
pub proof fn notes_know_a_timber(game: Game, index: Int) {
  require 0 <= index < game.bog.road.timbers.size

  spec timber = game.bog.road.timbers[index]
  claim if game.notes.reading_at(timber.cell) is some(reading) { reading.wood == timber }
  claim game.notes.verdict(timber) != :stump and not game.notes.holes.has(timber.cell)

  verdicts_are_true(game, timber)
}
