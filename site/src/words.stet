// What the page says about each thing that happens. No sentence has a space before or after it.
import ./rules/expedition { Arrival, Expedition, most_stars }
import ./rules/game { Game, Refusal }
import ./rules/hex { Cell, Way }
import ./rules/lines { Settled }
import ./rules/links { Snag }
import ./rules/listing { Loss }
import ./rules/notes { Notes }
import ./rules/route { Misfit }
import ./rules/wood { Grain, Wood }

pub fn welcome(arrival: Arrival?) -> Text {
  opening = if arrival is some(sums) {
    paid = if sums.paid == 0 { "nothing paid" } else { "{sums.paid} paid for a boot" }
    "You arrive with {sums.stock().with_noun("probe", "probes")}: {sums.carried} carried, {sums.added} added and {paid}."
  } else {
    "The first timber shows at your feet, and runs north."
  }

  "{opening} Pick a cell ahead to probe."
}

pub fn snag(reason: Snag) -> Text {
  match reason {
    :unknown_bog => "There's no such bog."
    :unknown_expedition => "There's no such expedition."
    :already_dug(dig) => "That expedition can't begin: {dig.site.title} {dig.number} has been dug."
  }
}

// The line under the question that Remove asks.
pub table warning(loss: Loss) -> Str {
  :nothing          => ""
  :dig              => "It's finished, so this can't be undone."
  :finished_bogs    => "Its bogs' rows go with it, and a finished bog's can't come back."
  :whole_expedition => "Its bogs' rows go with it. It's finished, so this can't be undone."
}

pub const welcome_back = "You're back where you left off."
pub const stopped = "You stop, and the moss settles."
const ashore = "That's dry land."

pub table refused_probe(reason: Refusal, is_ashore: Bool) -> Str {
  :no_probes | _     => "You have no probes in hand. Mark your best guess, and walk it."
  _          | true  => ashore
  _          | false => "That's beyond your rod. Mark a route and walk closer."
}

pub fn misfit(reason: Misfit, straights: Int) -> Text {
  match reason {
    :ashore => ashore
    :out_of_line =>
      "Mark a cell in a straight line north, north-west or north-east of your route's end."
    :too_sharp => "The road can't turn so sharply: {wood.sharpest_turn}° at most, and then {straights.with_noun("straight cell", "straight cells")}."
    :blocked(:hole) => "That route runs into the hole that took your boot."
    :blocked(:peat) => "That route runs into bare peat."
    :blocked(:stump) => "That route runs into a stump."
    :blocked(:grain) => "That route cuts across the grain of known wood."
  }
}

pub fn staked(count: Int) -> Text {
  if count == 0 { return "No stakes are set." }
  "{count.with_noun("stake", "stakes")} set. Walk when you trust the route."
}

pub fn pulled_up(count: Int) -> Text { "{count.with_noun("stake comes", "stakes come")} up." }

pub fn walked(count: Int) -> Text {
  "The moss trembles, but holds. That's {count.with_noun("step", "steps")} along the road."
}

pub const sank =
  "In to the waist! There's no road there, and the bog keeps a boot. You have one left."

fn grain(of: Grain) -> Text {
  if of.is_bend() { "bends from {of.into.label} to {of.out.label}" } else { "runs {of.into.label}" }
}

pub fn reading(struck: Wood?, notes: Notes) -> Text {
  // A player risks a boot on these words.
  claim every game: Game {
    if game.notes == notes and struck is some(found) {
      not result.ends_with(
        if game.road().has(found.cell) { "It's a stump." } else { "It's the road." }
      )
    }
  }

  found = struck else return "Soft peat all the way down."
  verdict = match lines.verdicts(notes)[found.cell] {
    :timber => "It's the road."
    :stump => "It's a stump."
    :unsure => "Road, or a stump?"
  }

  "Wood at {found.depth} cm. The grain {grain(found.grain)}. {verdict}"
}

pub fn same_reading(struck: Wood?, notes: Notes) -> Text {
  "Same as before. {reading(struck, notes)}"
}

fn along(way: Way) -> Text {
  "{way.north.abs()} {if way.north < 0 { "south" } else { "north" }}"
}

fn aside(way: Way) -> Text? {
  if way.north_west > 0 { return "{way.north_west} north-west" }
  if way.north_east > 0 { "{way.north_east} north-east" } else { none }
}

// Where a cell lies from the walker, as the keys' aim is announced.
pub fn bearing(here: Cell, cell: Cell) -> Text {
  way = here.way_to(cell)
  if aside(way) is some(side) { "{along(way)}, {side}" } else { along(way) }
}

// Where a find lies. Unlike a bearing, it has no part that's 0.
fn place(here: Cell, cell: Cell) -> Text {
  way = here.way_to(cell)
  if way.north != 0 { return "{bearing(here, cell)} of you" }
  if aside(way) is some(side) { "{side} of you" } else { "underfoot" }
}

// What a probe or a step has settled about wood that was in doubt. It's empty if that's nothing.
pub fn settled(before: Notes, after: Notes) -> Text {
  finds = lines.newly_settled(before, after)
  if finds.size >= 3 {
    return "That settles {finds.size} earlier finds: {counted(finds)}."
  }

  finds
    .map(find => {
      kind = if find.is_road { "road" } else { "a stump" }
      "So the find {place(after.here(), find.cell)} is {kind}."
    })
    .join(" ")
}

fn counted(finds: [Settled]) -> Text {
  timbers = finds.count(find => find.is_road)
  stumps = finds.size - timbers
  if stumps == 0 { return "all are road" }
  if timbers == 0 { return "all are stumps" }
  "{timbers.with_noun("is road", "are road")}, and {stumps.with_noun("is a stump", "are stumps")}"
}

pub fn ending(finished: Game, par: Int) -> Text {
  if finished.outcome() == :bogged and finished.raised() is some(bog) {
    left = bog.road.timbers.size - finished.notes.trail.size
    return "Both boots gone, with {left.with_noun("step", "steps")} to go. Here's where the road lay."
  }

  probes = finished.probes_used()
  standing = if probes == par {
    "level with"
  } else if probes < par {
    "{par - probes} under"
  } else {
    "{probes - par} over"
  }

  "Across in {probes.with_noun("probe", "probes")}, {standing} par. Up come the timbers!"
}

// How an expedition that's over came out.
pub fn outcome(expedition: Expedition) -> Text {
  spare = expedition.to_spare()
    else return "The expedition is lost at {expedition.stands_at().site.title}."
  "The expedition is completed, with {spare.with_noun("probe", "probes")} to spare."
}

pub fn stars_of(expedition: Expedition) -> Text { "{expedition.stars()} of {most_stars} stars" }
