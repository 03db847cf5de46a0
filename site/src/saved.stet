// The logbook as the browser keeps it, and the address by which each bog is reached.
import router
import storage
import ./rules/logbook { Entry, Logbook }
import ./rules/sites { BogNumber, Dig, Site }

live slot = storage.slot("logbook", Logbook {}, from_text: logbook.from_text)

pub live book = @slot.value
pub live linked_dig = read_address(router.query("site"), router.query("bog"))
pub live latest_dig = @book.entries.first()?.dig else Dig { site: :moor, number: 1 }

pub fn write(entry: Entry) -> ignorable Bool { @slot.change(it => it.write(entry)) }

pub fn address(dig: Dig) -> Href { "?site={dig.site.name}&bog={dig.number}" }

fn read_address(site: Text?, number: Text?) -> Dig? {
  Dig { site: try Site.from_name(try site), number: try BogNumber.of(try (try number).to_int()) }
}

pub fn go_to_new_bog(site: Site) {
  router.push(address(@book.untouched(site, Random.below(sites.last_number))))
}

// An address that names no bog is given one, so that it can always be shared.
task name_a_bog {
  run while @linked_dig is none

  router.replace(address(@latest_dig))
}
