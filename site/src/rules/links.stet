// How an address is written and read, and where it leads, given what's been dug.
import ./holdings
import ./listing { Removed }
import ./logbook { Logbook }
import ./sites { BogNumber, Dig, Site }

const first_bog = Dig { site: :moor, number: 1 }

// Each of these has an address of its own.
pub type Link = bog(Dig) | expedition(BogNumber)

// What an address asks for.
pub type Request = link(Link) | unknown_bog | unknown_expedition | nothing

// Why an address opens something else.
pub type Snag = unknown_bog | unknown_expedition | already_dug(Dig)

// The dig to show, and the link for the address to have meanwhile.
pub data Landing { dig: Dig, is_leg: Bool, link: Link, snag: Snag? = none }

pub fn address(link: Link) -> Href {
  match link {
    :bog(dig) => "?site={dig.site.name}&bog={dig.number}"
    :expedition(number) => "?expedition={number}"
  }
}

pub fn read_address(expedition: Text?, site: Text?, bog: Text?) -> Request {
  // An address is read as just the bog or expedition that it names, and as bare only if it is.
  claim (result is :nothing) == (expedition is none and site is none and bog is none)
  claim every dig: Dig {
    (result == :link(:bog(dig)))
      == (expedition is none and site == dig.site.name and bog?.to_int() == dig.number)
  }

  claim every number: BogNumber {
    (result == :link(:expedition(number))) == (expedition?.to_int() == number)
  }

  if expedition is not none {
    return :link(:expedition(read_number(expedition) else return :unknown_expedition))
  }

  if site is none and bog is none { return :nothing }
  :link(:bog(read_dig(site, bog) else return :unknown_bog))
}

fn read_dig(site: Text?, number: Text?) -> Dig? {
  Dig { site: try Site.from_name(try site), number: try read_number(number) }
}

fn read_number(text: Text?) -> BogNumber? { BogNumber.of(try (try text).to_int()) }

pub fn follow(request: Request, book: Logbook, removed: Removed) -> Landing {
  // No address opens a held bog with endless probes, or a leg that hasn't been reached.
  claim holdings.admits(book, result.dig, result.is_leg)
  claim if request is :link(:bog(dig)) and not holdings.holds(book, dig) {
    result.dig == dig and not result.is_leg
  }

  claim if request is :link(:expedition(number))
      and (holdings.has_begun(book, number) or holdings.first_dug(book, number) is none) {
    result.is_leg and result.dig == holdings.expedition(book, number).stands_at()
  }

  // A save from before expeditions has no legs, so each of its bogs opens as a single dig.
  claim if request is :link(:bog(dig)) and book.entries.all(entry => not entry.is_leg) {
    result.dig == dig and not result.is_leg
  }

  // Whoever follows a link that names nothing real is told so.
  claim request is :link(_) | :nothing or result.snag is not none

  // An address that names nothing real goes by the last played of the digs that are listed.
  spec last_listed = book.entries.first_where(entry => not removed.has(:bog(entry.dig)))?.dig
  claim if request is not :link(_) {
    match last_listed {
      some(dig) if holdings.holds(book, dig) =>
        result.dig == holdings.expedition(book, dig.number).stands_at()
      some(dig) => result.dig == dig
      none => result.dig == Dig { site: :moor, number: 1 }
    }
  }

  match request {
    :link(:bog(dig)) => at_bog(dig, book)
    :link(:expedition(number)) => {
      if not holdings.has_begun(book, number) and holdings.first_dug(book, number) is some(dug) {
        return Landing { ..latest(book, removed), snag: :already_dug(dug) }
      }

      at_expedition(number, book)
    }
    :unknown_bog => Landing { ..latest(book, removed), snag: :unknown_bog }
    :unknown_expedition => Landing { ..latest(book, removed), snag: :unknown_expedition }
    :nothing => latest(book, removed)
  }
}

fn at_bog(dig: Dig, book: Logbook) -> Landing {
  is_leg = holdings.holds(book, dig)
  if is_leg and Int(dig.site) >= holdings.expedition(book, dig.number).legs.size {
    return at_expedition(dig.number, book)
  }

  Landing { dig, is_leg, link: :bog(dig) }
}

fn at_expedition(number: BogNumber, book: Logbook) -> Landing {
  Landing {
    dig: holdings.expedition(book, number).stands_at(),
    is_leg: true,
    link: :expedition(number),
  }
}

fn latest(book: Logbook, removed: Removed) -> Landing {
  dig = listing.digs(book, removed).first()?.dig else return at_bog(first_bog, book)
  if holdings.holds(book, dig) { at_expedition(dig.number, book) } else { at_bog(dig, book) }
}
