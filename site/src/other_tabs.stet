// Keeping the dig that's showing in step with what other tabs save.
import ./loading
import ./navigation
import ./rules/holdings
import ./saved
import ./session

live saved_moves = saved.book.moves_in(session.dig)
live saved_score = saved.book.entry_for(session.dig)?.score
live is_admitted = holdings.admits(saved.book, session.dig, navigation.landing.is_leg)

// How the logbook can differ from the dig that's showing.
type Difference =
  // The bog is no longer open to this kind of dig, whether that's a leg or a single one.
  | bog_taken
  // The expedition's earlier legs now add up to another stock.
  | stock_changed
  // Another tab has made a move that this one hasn't.
  | moved_elsewhere
  // A browser has no lock, so another tab can save over moves that it never saw.
  | saved_over
  // An expedition goes on only from a sound score.
  | score_damaged

fn difference() -> Difference? {
  moves = session.current.moves
  if not @is_admitted { return :bog_taken }
  if session.play.notes.stock != session.arrival?.stock() { return :stock_changed }
  if not moves.starts_with(@saved_moves) { return :moved_elsewhere }
  if moves.size > @saved_moves.size { return :saved_over }
  if navigation.landing.is_leg and @saved_score != session.result { :score_damaged } else { none }
}

task follow_other_tabs {
  restart on @saved_moves, @saved_score, @is_admitted, session.arrival

  found = difference() else return
  match found {
    :bog_taken => loading.open_address()
    :stock_changed | :moved_elsewhere => loading.load()
    :saved_over | :score_damaged => _ = session.save()
  }
}
