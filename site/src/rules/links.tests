import ./attempt { Attempt }
import ./hex { Cell, Heading }
import ./listing { Row }
import ./sites { Site }
import ./surveyor
import ./writing

// With two numbers and two tabs, deeds often meet in one bog.
type Number = Int where 1 <= it <= 2
type TabIndex = Int where 0 <= it <= 1

type Deed =
  | open_bog(Site, Number)
  | open_expedition(Number)
  | open_latest
  | remove_dig(Site, Number)
  | remove_expedition(Number)
  | probe(u8)
  | sink
  | cross
  | cross_and_go_on

// The rules in README.md, with a stock that's counted up and down as it's played.
data PlainDig { moves: Int = 0, is_over: Bool = false, in_hand: Int? = none }
data PlainExpedition { site: Site = :moor, in_hand: Int, is_lost: Bool = false }

data PlainBook {
  digs: Map<Dig, PlainDig> = Map(),
  expeditions: Map<Int, PlainExpedition> = Map(),
  // The rows of Bogs, with the dig that was played last at the front.
  listed_digs: List<Dig> = [],
  listed_expeditions: Set<Int> = Set(),
}

fn PlainBook.played_last(self) -> Link {
  dig = @listed_digs.first() else return :bog(Dig { site: :moor, number: 1 })
  if @holds(dig) { :expedition(dig.number) } else { :bog(dig) }
}

fn PlainBook.remove(edit self, row: Row) {
  match row {
    :bog(dig) => @listed_digs.retain(other => other != dig)
    :expedition(number) => {
      @listed_expeditions.swap_remove(number)
      @listed_digs = @listed_digs.filter(dig => dig.number != number or not @holds(dig))
    }
  }
}

fn PlainBook.holds(self, dig: Dig) -> Bool {
  @expeditions.get(dig.number) is some(expedition)
    and (not expedition.is_lost or Int(dig.site) <= Int(expedition.site))
}

fn PlainBook.in_the_way(self, number: BogNumber) -> Dig? {
  if @expeditions.has(number) { return none }
  Site.all.map(site => Dig { site, number }).first_where(dig => @digs.has(dig))
}

// The dig that a link shows, and whether it's a leg.
fn PlainBook.opens(self, link: Link) -> (Dig, Bool) {
  match link {
    :bog(dig) if not @holds(dig) => (dig, false)
    :bog(dig) if @digs.get(dig)?.is_over == true => (dig, true)
    :bog(dig) => @opens(:expedition(dig.number))
    :expedition(number) if @in_the_way(number) is not none => @opens(@played_last())
    :expedition(number) => (Dig { site: @expeditions.get(number)?.site else :moor, number }, true)
  }
}

// Takes in a tab's latest move, unless that tab was out of date.
fn PlainBook.hear(edit self, tab: Attempt) -> Bool {
  dig = tab.dig
  if tab.moves.size != (@digs.get(dig)?.moves else 0) + 1 { return false }
  if (if tab.is_leg() { @in_the_way(dig.number) is not none } else { @holds(dig) }) { return false }
  (holes, is_across) = (tab.game.notes.holes.size, tab.game.notes.is_across)
  @digs[dig] = PlainDig { moves: tab.moves.size, is_over: is_across or holes == 2 }
  @listed_digs = [dig] + @listed_digs.filter(other => other != dig)
  if not tab.is_leg() { return true }

  @listed_expeditions.add(dig.number)
  if not @expeditions.has(dig.number) {
    @expeditions[dig.number] = PlainExpedition { in_hand: 4 + surveyor.par(dig) }
  }

  edit expedition = @expeditions[dig.number]
  if tab.moves.last() is some(:probe(_, _)) { expedition.in_hand -= 1 }
  @digs[dig].in_hand = expedition.in_hand
  expedition.is_lost = holes == 2
  if is_across and Site.all.get(Int(dig.site) + 1) is some(site) {
    expedition.site = site
    expedition.in_hand = max(0, expedition.in_hand + surveyor.par(Dig { ..dig, site }) - 2 * holes)
  }

  true
}

data World {
  book: Logbook = Logbook {},
  removed: Removed = Removed {},
  model: PlainBook = PlainBook {},
}

fn World.open(self, link: Link?) -> Attempt {
  landing = follow(if link is some(named) { :link(named) } else { :nothing }, @book, @removed)
  expect (landing.dig, landing.is_leg) == @model.opens(link else @model.played_last())
  in_the_way = if link is some(:expedition(number)) { @model.in_the_way(number) } else { none }
  expect landing.snag == in_the_way.map(dig => Snag.already_dug(dig))
  expect follow(:link(landing.link), @book, @removed) == Landing { ..landing, snag: none }

  dig = landing.dig
  arrival = holdings.expedition(@book, dig.number).arrival_at(dig.site, surveyor.par(dig))
  Attempt.resume(@book, dig, if landing.is_leg { arrival?.stock() } else { none })
}

// A tab whose move is refused opens its bog's link afresh.
fn World.save(edit self, edit tab: Attempt) {
  // Two tabs may happen to make the same move, which then counts once.
  is_saved = @book.entry_for(tab.dig) is some(entry)
    and entry.moves == tab.moves
    and entry.is_leg == tab.is_leg()
  if is_saved { return }

  par = if tab.game.outcome() == :under_way { 0 } else { surveyor.par(tab.dig) }
  is_written = writing.write(edit @book, tab.entry(par))
  expect is_written == @model.hear(tab)
  if not is_written {
    tab = @open(:bog(tab.dig))
  } else {
    @removed.list_again(tab.dig, tab.is_leg())
    expect tab.game.in_hand() == @model.digs[tab.dig].in_hand
  }
}

fn World.remove(edit self, row: Row) {
  @removed.add(row, @book)
  @model.remove(row)
}

fn true_heading(tab: Attempt) -> Heading {
  tab.dig.bog().road.timbers[tab.game.notes.trail.size - 1].grain.out
}

fn World.act(edit self, edit tab: Attempt, deed: Deed) {
  match deed {
    :open_bog(site, number) => tab = @open(:bog(Dig { site, number }))
    :open_expedition(number) => tab = @open(:expedition(number))
    :open_latest => tab = @open(none)
    :remove_dig(site, number) => @remove(:bog(Dig { site, number }))
    :remove_expedition(number) => @remove(:expedition(number))
    :probe(count) => for _ in 0..count % 32 {
      notes = tab.game.notes
      cell = notes.cells_in_reach().first_where(near => notes.reading_at(near) is none) else break
      _ = tab.probe(cell) catch _ { break }
      @save(edit tab)
    }
    :sink => {
      _ = tab.step(if true_heading(tab) == :north { :north_west } else { :north }) catch _ {
        return
      }

      @save(edit tab)
    }
    :cross => while tab.game.outcome() == :under_way {
      _ = tab.step(true_heading(tab))
      @save(edit tab)
    }
    :cross_and_go_on => {
      @act(edit tab, :cross)
      tab = @open(:expedition(tab.dig.number))
    }
  }
}

type Deeds = List<(TabIndex, Deed)> where it.size <= 40

fn check_against_model(deeds: Deeds) -> World {
  var world = World {}
  var tabs = List.filled(2, world.open(:expedition(1)))
  for (index, deed) in deeds {
    world.act(edit tabs[index], deed)
    digs = listing.digs(world.book, world.removed).map(entry => entry.dig)
    expect digs == world.model.listed_digs
    listed = listing.expeditions(world.book, world.removed)
    expect listed.size == world.model.listed_expeditions.size
    for number, expedition in world.model.expeditions {
      expect listed.has(holdings.expedition(world.book, number))
        == world.model.listed_expeditions.has(number)
      is_over = world.model.digs.get(Dig { site: expedition.site, number })?.is_over == true
      score = if is_over and not expedition.is_lost { some(expedition.in_hand) } else { none }
      expect expedition.in_hand >= 0 and holdings.expedition(world.book, number).to_spare() == score
    }
  }

  world
}

test "two tabs that never hear of each other's moves keep to a plain model" (deeds: Deeds) {
  set_time_limit(120s)
  _ = check_against_model(deeds)
}

test "a tab that's left behind on the moor gains nothing for an expedition that went on" {
  onward: Deeds = List.filled(3, (0, Deed.cross_and_go_on))
  start: Deeds = [(0, :probe(20)), (0, :sink), (0, :cross_and_go_on), (1, :cross)]
  expect holdings.expedition(check_against_model(start + onward).book, 1).to_spare()
    == 15 - 2 + 21 + 21
}

test "with no dig listed, an address that names nothing shows the first bog, even if it's held" {
  completed: Deeds = List.filled(4, (0, Deed.cross_and_go_on))
  world = check_against_model(completed + [(0, :remove_expedition(1))])
  landing = follow(:nothing, world.book, world.removed)
  expect landing.dig == Dig { site: :moor, number: 1 } and landing.is_leg
}
