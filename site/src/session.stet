// The dig that's showing. Every probe and step is made and saved here.
import ./navigation
import ./rules/attempt { Attempt }
import ./rules/expedition { Arrival, Expedition }
import ./rules/game { Footing }
import ./rules/hex { Cell, Heading }
import ./rules/holdings
import ./rules/lines
import ./rules/score
import ./rules/surveyor
import ./rules/wood { Wood }
import ./saved

pub live dig = navigation.landing.dig
pub live par = surveyor.par(@dig)

pub live expedition: Expedition? = if navigation.landing.is_leg {
  holdings.expedition(saved.book, @dig.number)
} else {
  none
}

// The expedition, if this is the bog where it ended.
pub live ended_expedition: Expedition? = if @expedition is some(expedition)
    and expedition.is_over()
    and expedition.stands_at() == @dig {
  expedition
} else {
  none
}

pub live arrival: Arrival? = @expedition?.arrival_at(@dig.site, @par)

pub var current = resumed()

pub live play = @current.game
pub live is_under_way = @play.outcome() == :under_way
pub live verdicts = lines.verdicts(@play.notes)
pub live result = score.of(@play, @par)

fn resumed() -> Attempt { Attempt.resume(saved.book, @dig, @arrival?.stock()) }

// Takes up the dig as the logbook has it.
pub fn resume() { @current = resumed() }

// Returns false if another tab got there first. Nothing of the move may then be shown or sounded,
// since it hasn't been paid for, and other_tabs.stet takes it back.
pub fn save() -> Bool {
  // Otherwise a later load, as after another tab's move, would say again what was wrong with the
  // address that led here.
  navigation.forget_snag()
  saved.write(@current.entry(@par))
}

// Only a move lists a removed dig again. Putting back a save or mending a score doesn't.
fn save_move() -> Bool {
  if not save() { return false }
  saved.list_again(@current.dig, @current.is_leg())
  true
}

// A probe is too late if another tab got there first.
pub type Answer = new(Wood?) | repeated(Wood?) | too_late

pub fn probe(cell: Cell) -> Answer {
  is_new = @play.notes.reading_at(cell) is none
  found = @current.probe(cell)
  if not is_new { return :repeated(found) }
  if save_move() { :new(found) } else { :too_late }
}

// This is none if another tab got there first.
pub fn take_step(heading: Heading) -> Footing? {
  footing = @current.step(heading) catch _ { panic("the route is cleared when the game ends") }
  if save_move() { footing } else { none }
}
