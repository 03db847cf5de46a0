// Four bogs on one stock of probes. The stock is never saved, but is worked out from the scores.
import ./game
import ./notes { Stock }
import ./score { Score, Star }
import ./sites { BogNumber, Dig, Site }

pub const first_stock = 4
pub const boot_price = 2
pub const most_stars = Site.all.size * Star.all.size

// How the stock was made up on arriving at a bog.
pub data Arrival { carried: Int, added: Int, paid: Int }

pub fn Arrival.stock(self) -> Stock { @carried + @added - @paid }

// One bog of an expedition, once it's been crossed or lost.
pub data Leg { site: Site, arrival: Arrival, score: Score }

pub type Progress = under_way(Site) | lost(Site) | completed

pub type Expedition {
  pub readonly number: BogNumber,
  pub readonly legs: List<Leg> = [],
  // The probes that were in hand as the last of those ended.
  pub readonly left: Int = first_stock,
}
  // The sites are taken in order, and nobody goes on from a bog that they didn't cross.
  claim @legs.size <= 4 and every i in 0..@legs.size { Int(@legs[i].site) == i }
  claim every i in 0..@legs.size - 1 { @legs[i].score.boots_left > 0 }
  // What's left is what was granted, less what was spent and paid, and is never below zero.
  claim @left == 4 + @legs.sum(leg => leg.score.par - leg.score.probes - leg.arrival.paid)
  claim @left >= 0

pub fn Expedition.new(number: BogNumber) -> Expedition { Expedition { number } }

pub fn Expedition.progress(self) -> Progress {
  claim (result is :lost(_)) == @legs.any(leg => leg.score.boots_left <= 0)
  claim match result {
    :under_way(site) => Int(site) == @legs.size
    :lost(site) => Int(site) == @legs.size - 1
    :completed => @legs.size == 4
  }

  if @legs.last() is some(last) and not last.score.earns(:crossed) { return :lost(last.site) }
  :under_way(Site.all.get(@legs.size) else return :completed)
}

pub fn Expedition.is_over(self) -> Bool { @progress() is not :under_way(_) }

// Its first unfinished bog, or the one where it ended.
pub fn Expedition.stands_at(self) -> Dig {
  site = match @progress() {
    :under_way(reached) | :lost(reached) => reached
    :completed => Site.forest
  }

  Dig { site, number: @number }
}

fn Expedition.next_arrival(self, par: Size) -> Arrival {
  claim result.carried == @left and result.added == par
  claim if @legs.is_empty() or @legs[@legs.size - 1].score.boots_left == 2 {
    result.stock() == @left + par
  } else {
    result.stock() == max(@left + par - 2, 0)
  }

  needs_boot = @legs.last() is some(last) and not last.score.earns(:dry)
  paid = if needs_boot { min(boot_price, @left + par) } else { 0 }
  Arrival { carried: @left, added: par, paid }
}

// This is none for a bog that hasn't been reached.
pub fn Expedition.arrival_at(self, site: Site, par: Size) -> Arrival? {
  claim (result is none) == (Int(site) > Int(@stands_at().site))

  if @progress() == :under_way(site) { @next_arrival(par) } else { @legs.get(Int(site))?.arrival }
}

pub spec fn Expedition.can_afford(self, score: Score) -> Bool {
  Size.of(score.par) is some(par) and 0 <= score.probes <= @next_arrival(par).stock()
}

// Whether this is `before` with one more leg.
pub spec fn Expedition.follows(self, before: Expedition, site: Site, score: Score) -> Bool {
  arrival = before.next_arrival(score.par)
  @legs == before.legs + [Leg { site, arrival, score }] and @left == arrival.stock() - score.probes
}

// Ends the bog that's under way. It refuses a score that the stock couldn't have paid for, which
// only a damaged save can hold.
pub fn Expedition.finish_leg(edit self, score: Score) -> Bool {
  claim @number == old @number
  claim if (old self).progress() is :under_way(next) and (old self).can_afford(score) {
    result and @follows(old self, next, score)
  } else {
    not result and identical(self, old self)
  }

  :under_way(site) = @progress() else return false
  arrival = @next_arrival(Size.of(score.par) else return false)
  if not (0 <= score.probes <= arrival.stock()) { return false }
  @left = arrival.stock() - score.probes
  @legs.push(Leg { site, arrival, score })
  true
}

pub fn Expedition.stars(self) -> Int { @legs.sum(leg => leg.score.stars()) }

// Its score, which only a completed expedition has.
pub fn Expedition.to_spare(self) -> Int? {
  claim if @legs.size == 4 and @legs.all(leg => leg.score.boots_left > 0) {
    result == @left
  } else {
    result is none
  }

  if @progress() == :completed { @left } else { none }
}

pub fn best(all: [Expedition]) -> Expedition? {
  claim (result is none) == all.all(other => other.to_spare() is none)
  claim if result is some(winner) { all.has(winner) and winner.to_spare() is not none }
  claim if result is some(winner) {
    every other in all { other.to_spare() is none or not beats(other, winner) }
  }

  completed = all.filter(one => one.progress() == :completed)
  completed.min_by(one => (-one.left, -one.stars(), one.number))
}

spec fn beats(one: Expedition, other: Expedition) -> Bool {
  if one.left != other.left { return one.left > other.left }
  if one.stars() != other.stars() { return one.stars() > other.stars() }
  one.number < other.number
}
