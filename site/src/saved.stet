// The logbook as the browser keeps it, and the address by which each bog and expedition is reached.
import browser
import router
import storage
import ./rules/holdings
import ./rules/links { Link, Request }
import ./rules/listing { Loss, Removed, Row }
import ./rules/logbook { Entry, Logbook }
import ./rules/sites { BogNumber, Dig, Site }
import ./rules/writing

live slot = storage.slot("logbook", Logbook {}, from_text: logbook.from_text)

// This is kept apart from the logbook, so that removing a row can never save over a move.
live removed_slot = storage.slot("removed", Removed {})

pub live book = @slot.value
pub live removed = @removed_slot.value

pub live request =
  read_address(router.query("expedition"), router.query("site"), router.query("bog"))

pub fn write(entry: Entry) -> Bool { @slot.change(it => writing.write(edit it, entry)) }

// Returns false, and removes nothing, if another tab's moves have made the warning out of date.
pub fn remove(row: Row, warned: Loss) -> Bool {
  // An expedition takes even a bog that this tab hasn't yet heard of.
  @slot.read_again()
  newest = @book
  if listing.loss(row, newest) != warned { return false }
  @removed_slot.change(it => it.add(row, newest))
  true
}

// Most moves have nothing to list again, and then don't risk saving over another tab's removal.
pub fn list_again(dig: Dig, is_leg: Bool) {
  @removed_slot.read_again()
  if listing.rows_of(dig, is_leg).any(row => @removed.has(row)) {
    @removed_slot.change(it => it.list_again(dig, is_leg))
  }
}

pub fn address(link: Link) -> Href {
  match link {
    :bog(dig) => "?site={dig.site.name}&bog={dig.number}"
    :expedition(number) => "?expedition={number}"
  }
}

pub fn whole_address(link: Link) -> Text { "{window.location.href.cut('?').0}{address(link)}" }

fn read_address(expedition: Text?, site: Text?, bog: Text?) -> Request {
  // An address is read as just the bog or expedition that it names, and as bare only if it is.
  claim (result is :nothing) == (expedition is none and site is none and bog is none)
  claim every dig: Dig {
    (result == :link(:bog(dig)))
      == (expedition is none and site == dig.site.name and bog?.to_int() == dig.number)
  }

  claim every number: BogNumber {
    (result == :link(:expedition(number))) == (expedition?.to_int() == number)
  }

  if expedition is not none {
    return :link(:expedition(read_number(expedition) else return :unknown_expedition))
  }

  if site is none and bog is none { return :nothing }
  :link(:bog(read_dig(site, bog) else return :unknown_bog))
}

fn read_dig(site: Text?, number: Text?) -> Dig? {
  Dig { site: try Site.from_name(try site), number: try read_number(number) }
}

fn read_number(text: Text?) -> BogNumber? { BogNumber.of(try (try text).to_int()) }

pub fn go_to_new_bog(site: Site) {
  router.push(address(:bog(holdings.untouched_bog(@book, site, Random.below(sites.last_number)))))
}

// Returns false if there's none that can begin.
pub fn go_to_new_expedition() -> Bool {
  numbers = holdings.untouched_expeditions(@book)
  if numbers.is_empty() { return false }
  router.push(address(:expedition(numbers[Random.below(numbers.size)])))
  true
}

// The finale that's left gets its own address, so that Back returns to it.
pub fn go_on(from: Dig, site: Site) {
  set_address(:bog(from))
  router.push(address(:bog(Dig { ..from, site })))
}

// The address is made to name what's showing, so that it can always be shared.
pub fn set_address(link: Link) {
  if @request != :link(link) { router.replace(address(link)) }
}
