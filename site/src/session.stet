// The dig that's in progress, and all that the player can do to it.
import ./navigation
import ./picture/stage { Stage }
import ./rules/attempt { Attempt }
import ./rules/expedition { Arrival, Expedition }
import ./rules/hex { Cell }
import ./rules/holdings
import ./rules/lines
import ./rules/links
import ./rules/notes { Notes }
import ./rules/route { Route }
import ./rules/score
import ./rules/surveyor
import ./saved
import ./sound
import ./words

// This isn't live, since an expedition's address leads on as soon as a bog is crossed, and the
// finale has to stay.
var landing = links.follow(navigation.request, saved.book, saved.removed)

pub live dig = @landing.dig
pub live par = surveyor.par(@dig)

pub live journey: Expedition? = if @landing.is_leg {
  holdings.expedition(saved.book, @dig.number)
} else {
  none
}

// The expedition, if this is the bog where it ended.
pub live ended: Expedition? = if @journey is some(trip)
    and trip.is_over()
    and trip.stands_at() == @dig {
  trip
} else {
  none
}

live arrival: Arrival? = @journey?.arrival_at(@dig.site, @par)
live saved_moves = saved.book.moves_in(@dig)
live saved_score = saved.book.entry_for(@dig)?.score
live is_admitted = holdings.admits(saved.book, @dig, @landing.is_leg)

var current = resumed()
pub var plan = Route {}
pub var is_walking = false
pub var has_just_ended = false
pub var message: Text = words.welcome(@arrival)
pub var scene = Stage {}

pub live play = @current.game
pub live verdicts = lines.verdicts(@play.notes)
pub live stakes = @plan.stakes(@play.notes.here())
pub live result = score.of(@play, @par)
pub live can_act = @play.outcome() == :under_way and not @is_walking

task begin { load() }

task follow_address {
  restart on navigation.request

  if navigation.request != :link(@landing.link) { open_address() }
}

pub fn open_address() {
  @landing = links.follow(navigation.request, saved.book, saved.removed)
  is_showing = @current.dig == @dig and @current.is_leg() == @landing.is_leg
  if not is_showing or @landing.snag is not none { load() }
  navigation.set_address(@landing.link)
}

task follow_other_tabs {
  restart on @saved_moves, @saved_score, @is_admitted, @arrival

  if not @is_admitted { return open_address() }
  if @current.game.notes.stock != @arrival?.stock() { return load() }

  // An expedition goes on only from a sound score, so a damaged one is written again.
  is_scored = not @landing.is_leg or @saved_score == @result
  if @saved_moves == @current.moves and is_scored { return }

  // A browser has no lock, so another tab can save over moves that it never saw.
  if @current.moves.starts_with(@saved_moves) { _ = save() } else { load() }
}

fn resumed() -> Attempt { Attempt.resume(saved.book, @dig, @arrival?.stock()) }

fn load() {
  @current = resumed()
  @plan = Route {}
  @is_walking = false
  @has_just_ended = false
  @scene = stage.opening(@play.notes.here(), @scene.camera)
  @message = if @current.moves.is_empty() { words.welcome(@arrival) } else { words.welcome_back }
  finish_if_over()
  if @landing.snag is some(snag) { @message = "{words.snag(snag)} {@message}" }
}

// Returns false if another tab got there first. Nothing of the move may then be shown or sounded,
// since it hasn't been paid for, and `follow_other_tabs` takes it back.
fn save() -> Bool {
  @landing.snag = none
  saved.write(@current.entry(@par))
}

// Only a move lists a removed dig again. Putting back a save or mending a score doesn't.
fn save_move() -> Bool {
  if not save() { return false }
  saved.list_again(@current.dig, @current.is_leg())
  true
}

pub fn advance(seconds: F64, width: F64, height: F64) {
  @scene.is_still = Window.matches_media("(prefers-reduced-motion: reduce)")
  @scene.advance(seconds, @play.notes.here(), width, height)
}

pub fn probe(cell: Cell) {
  if not @can_act { return }
  before = @play.notes
  found = @current.probe(cell) catch refusal {
    @message = if refusal == :no_probes {
      words.no_probes
    } else if before.terms.is_bog(cell) {
      words.out_of_reach
    } else {
      words.ashore
    }

    return
  }

  if before.reading_at(cell) is none {
    if not save_move() { return }
    @message = words.reading(found, @play.notes)
    if not pull_up_false_stakes(before) { add_to_message(words.settled(before, @play.notes)) }
    @scene.push_rod(cell)
    if found is none { sound.squelch() } else { sound.knock() }
  } else {
    @message = "Same as before. {words.reading(found, @play.notes)}"
  }
}

fn add_to_message(sentences: Str) {
  if sentences != "" { @message += " {sentences}" }
}

// If a move has shown that some stakes are false, this pulls them up, says which finds the move has
// settled and how many stakes came up, and returns true.
fn pull_up_false_stakes(before: Notes) -> Bool {
  pulled = @plan.pull_up_false_stakes(@play.notes)
  if pulled == 0 { return false }
  add_to_message(words.settled(before, @play.notes))
  add_to_message(words.pulled_up(pulled))
  true
}

// Marking the last stake again pulls it up.
pub fn mark(cell: Cell) {
  if not @can_act { return }
  if @stakes.last() == cell { return pull_stake() }
  @plan.end_at(cell, @play.notes) catch reason {
    @message = words.misfit(reason, @play.notes.terms.straights)
    return
  }

  @message = words.staked(@stakes.size)
}

// A drag passes over cells that aren't meant, so it says nothing about those that don't fit.
pub fn drag_to(cell: Cell) {
  if not @can_act { return }
  @plan = @plan.dragged_to(cell, @play.notes) catch _ { return }
  @message = words.staked(@stakes.size)
}

// The cell where it's released is meant, so the player is told if that's known to be false.
pub fn end_drag(cell: Cell) {
  if not @can_act { return }
  _ = @plan.dragged_to(cell, @play.notes) catch reason {
    if reason is :blocked(_) { @message = words.misfit(reason, @play.notes.terms.straights) }
  }
}

pub fn pull_stake() {
  if not @can_act { return }
  @plan.steps.pop()
  @message = words.staked(@stakes.size)
}

pub fn walk() {
  if @can_act and not @stakes.is_empty() { @is_walking = true }
}

pub fn stop() {
  if not @is_walking { return }
  @is_walking = false
  @message = words.stopped
}

task follow_route {
  run while @is_walking

  loop {
    before = @play.notes
    take_step()

    // A step can show that wood ahead is a stump. The walk stops, or its next step would hide why.
    if pull_up_false_stakes(before) or @stakes.is_empty() { break }
    await sleep(Duration.from_ms((stage.step_seconds * 1000.0).to_int_clamped()))
  }

  @is_walking = false
}

fn take_step() {
  cell = @stakes[0]
  heading = @plan.steps.remove(0)
  footing = @current.step(heading) catch _ { panic("the route is cleared when the game ends") }
  if not save_move() { return }
  if footing == :firm {
    @scene.tread(cell)
    if @play.outcome() == :crossed { sound.fanfare() } else { sound.footfall() }
    @message = words.walked(@play.notes.trail.size - 1)
  } else {
    @scene.fall_into(cell)
    sound.plunge()
    @message = words.sank
  }

  if footing == :sank or @play.outcome() != :under_way { @plan = Route {} }
  @has_just_ended = @play.outcome() != :under_way
  finish_if_over()
}

// The buttons that lead on take Walk's place, where a second press would skip the finale.
task hold_finale {
  run while @has_just_ended

  await sleep(2s)
  @has_just_ended = false
}

fn finish_if_over() {
  if @play.outcome() == :under_way { return }
  @scene.raise(@play)
  @message = words.ending(@play, @par)
  if @ended is some(trip) { add_to_message(words.outcome(trip)) }
}
