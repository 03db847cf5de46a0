// The page's address, and going from one bog or expedition to another.
import browser
import router
import ./rules/holdings
import ./rules/links { Link, address }
import ./rules/sites { Dig, Site }
import ./saved

pub live request =
  links.read_address(router.query("expedition"), router.query("site"), router.query("bog"))

// Where the address has led. This isn't live, since an expedition's address leads on as soon as a
// bog is crossed, and the finale has to stay.
pub var landing = links.follow(@request, saved.book, saved.removed)

// Works out afresh where the address leads.
pub fn land() {
  @landing = links.follow(@request, saved.book, saved.removed)
  set_address(@landing.link)
}

pub fn forget_snag() { @landing.snag = none }

pub fn whole_address(link: Link) -> Text { "{window.location.href.cut('?').0}{address(link)}" }

pub fn go_to_new_bog(site: Site) {
  dig = holdings.untouched_bog(saved.book, site, Random.below(sites.last_number))
  router.push(address(:bog(dig)))
}

// Returns false if there's none that can begin.
pub fn go_to_new_expedition() -> Bool {
  numbers = holdings.untouched_expeditions(saved.book)
  if numbers.is_empty() { return false }
  router.push(address(:expedition(numbers[Random.below(numbers.size)])))
  true
}

// The finale that's left gets its own address, so that Back returns to it.
pub fn go_on(from: Dig, site: Site) {
  set_address(:bog(from))
  router.push(address(:bog(Dig { ..from, site })))
}

// The address is made to name what's showing, so that it can always be shared.
fn set_address(link: Link) {
  if @request != :link(link) { router.replace(address(link)) }
}
