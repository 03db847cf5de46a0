// What's shown when a dig or an expedition is over: its stars, and what came up with the timbers.
import fields
import icons { Icon }
import extra/data_table
import widgets/toasts
import ./navigation
import ./rules/expedition { Expedition, Leg }
import ./rules/links { Link }
import ./rules/score { Score, Star }
import ./rules/sites { Dig, Site }
import ./stars { Stars }
import ./words

// The sites are made up, but each find is like a real one.
table find(site: Site) -> (Str, Str) {
  :moor   => ("A jade axe head", "One like it lay beside the Sweet Track in Somerset, a plank walk built around 3807 BC.")
  :fen    => ("A solid oak wheel", "Wheels cut from a single plank have come out of the bogs of Drenthe, after more than 4,000 years.")
  :moss   => ("A keg of bog butter", "People sank butter in Irish and Scottish bogs for thousands of years, and turf cutters still find it.")
  :forest => ("A guardian of the road", "Two figures cut from oak planks stood beside an Iron Age road across the Wittemoor, in Lower Saxony.")
}

pub view Report(site: Site, result: Score) {
  <section>
    <h2>"{result.stars()} of {Star.all.size} stars"</h2>
    <ul class="stars">
      for star in Star.all {
        <li class.earned={result.earns(star)}>
          <Icon name={icons.star}/>
          {star.label}
          if not result.earns(star) { <span class="sr-only">" (missed)"</span> }
        </li>
      }
    </ul>
  </section>
  if result.earns(:crossed) {
    (name, story) = find(site)
    <section class="find">
      <h2>"Under the planks"</h2>
      <Artifact site={site}/>
      <p><b>{name}</b>{story}</p>
    </section>
  }
}

data LegRow { site: Site, probes: Int, par: Int, stars: Int, has_find: Bool }
LegRow is fields.Fields

fn leg_row(leg: Leg) -> LegRow {
  LegRow {
    site: leg.site,
    probes: leg.score.probes,
    par: leg.score.par,
    stars: leg.score.stars(),
    has_find: leg.score.earns(:crossed),
  }
}

pub view End(expedition: Expedition) {
  live columns = [
    data_table.column("site", "Bog", sortable: false),
    data_table.column("probes", "Probes", sortable: false, numeric: true),
    data_table.column("par", "Par", sortable: false, numeric: true),
    data_table.column("stars", "Stars", sortable: false),
  ]
  live legs = data_table.table(expedition.legs.map(leg_row), row => "{row.site.name}", @columns)

  <section class="legs">
    <h2>"The end of expedition {expedition.number}"</h2>
    <data_table.Table table={@legs} label="The expedition's bogs" cards={false}>
      view cell(row, field) {
        match field {
          "site" => {
            {row.site.title}
            if row.has_find { <small>{find(row.site).0}</small> }
          }
          "stars" => <Stars count={row.stars}/>
          else => "{@legs.cell_text(row, field)}"
        }
      }
    </data_table.Table>
    <p><b>{words.stars_of(expedition)}</b><span>{words.outcome(expedition)}</span></p>
  </section>
}

// After a crossing, the next site is offered first.
pub view Onward(
  dig: Dig,
  result: Score,
  is_leg: Bool,
  ended_expedition: Expedition?,
  is_too_soon_to_leave: Bool,
) {
  live next_site = if result.earns(:crossed) { Site.all.get(Int(dig.site) + 1) } else { none }

  <div class="tools">
    <button
      class="icon"
      aria-label="Copy a challenge"
      data-tip="Copy a challenge"
      on.click={
        if ended_expedition is some(expedition) {
          await share_expedition(expedition)
        } else {
          await share_dig(dig, result)
        }
      }
    >
      <Icon name={icons.share_2}/>
    </button>
    <button
      class.primary={@next_site is none}
      disabled={is_too_soon_to_leave}
      on.click={navigation.go_to_new_bog(dig.site)}
    >
      "Another bog"
    </button>
    if @next_site is some(site) {
      <button
        class="primary"
        disabled={is_too_soon_to_leave}
        on.click={if is_leg { navigation.go_on(dig, site) } else { navigation.go_to_new_bog(site) }}
      >
        "On to {site.title}"
      </button>
    }
  </div>
}

fn share_dig(dig: Dig, result: Score) {
  boast = if result.earns(:crossed) {
    "I crossed {dig.site.title} in {result.probes.with_noun("probe", "probes")} (par {result.par})."
  } else {
    "{dig.site.title} took both my boots."
  }

  await share(boast, "bog", :bog(dig))
}

fn share_expedition(expedition: Expedition) {
  boast = if expedition.to_spare() is some(spare) {
    "I completed expedition {expedition.number} with {spare.with_noun("probe", "probes")} to spare and {words.stars_of(expedition)}."
  } else {
    "I lost expedition {expedition.number} at {expedition.stands_at().site.title}, with {words.stars_of(expedition)}."
  }

  await share(boast, "expedition", :expedition(expedition.number))
}

fn share(boast: Str, noun: Str, link: Link) {
  if await Clipboard.write("{boast} Try the same {noun}: {navigation.whole_address(link)}") {
    toasts.show("Copied, with a link to this {noun}.", kind: :success)
  } else {
    toasts.show("That couldn't be copied. You can share this page's address instead.", kind: :error)
  }
}

view Artifact(site: Site) {
  <svg viewBox="0 0 80 80" aria-hidden="true" stroke="#2a1c0e" stroke-width="1.5" fill="#a9793f">
    match site {
      :moor => {
        <path d="M40 4Q46 6 58 62Q40 86 22 62Q34 6 40 4Z" fill="#6fae8d"/>
        <path d="M39 14Q33 36 29 59Q40 66 52 60" fill="none" stroke="#bfe5cd"/>
      }
      :fen => {
        <circle cx="40" cy="40" r="35"/>
        <path d="M18 14V66M29 8V72M51 8V72M62 14V66M40 6V74" stroke="#74502a"/>
        <circle cx="40" cy="40" r="12" fill="#c99a5b"/>
        <circle cx="40" cy="40" r="5" fill="#1c1712"/>
      }
      :moss => {
        <path d="M20 22Q24 4 40 7Q58 4 60 22Z" fill="#f3e2a4"/>
        <path d="M18 20Q40 27 62 20Q68 46 60 72Q40 78 20 72Q12 46 18 20Z"/>
        <path d="M16 33Q40 41 64 33M17 59Q40 67 63 59" fill="none" stroke-width="3"/>
      }
      :forest => {
        <path d="M36 20L26 26L35 34L25 42L35 48L28 56L37 60L40 78L43 60L52 56L45 48L55 42L45 34L54 26L44 20Z"/>
        <circle cx="40" cy="12" r="9"/>
      }
    }
  </svg>
}
