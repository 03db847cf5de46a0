// The dialog for choosing a site or an expedition, or going back to or removing an earlier one.
import fields
import icons { Icon }
import extra/data_table
import widgets/dialog
import widgets/toasts
import ./loading
import ./modal { Modal }
import ./navigation
import ./rules/expedition { Expedition }
import ./rules/links
import ./rules/listing { Row }
import ./rules/logbook { Entry }
import ./rules/sites { BogNumber, Dig, Site }
import ./saved
import ./session
import ./stars { Stars }
import ./words

table blurb(site: Site) -> Str {
  :moor   => "A short road with long straights, and few stumps."
  :fen    => "The bends come sooner, and old alders lie past them."
  :moss   => "A long crossing, where one bend may crowd the last."
  :forest => "A whole pinewood sank here. Trust nothing."
}

data DigRow { site: Site, bog: BogNumber, is_leg: Bool, probes: Int, par: Int?, stars: Int? }
DigRow is fields.Fields

fn dig_row(entry: Entry) -> DigRow {
  DigRow {
    site: entry.dig.site,
    bog: entry.dig.number,
    is_leg: entry.is_leg,
    probes: entry.moves.count(move => move is :probe(_, _)),
    par: entry.score?.par,
    stars: entry.score?.stars(),
  }
}

pub view Atlas(on.close) {
  <Modal title="Choose a bog" class="atlas" on.close={on.close()}>
    <div class="sites">
      for site in Site.all {
        <button
          class="plain"
          on.click={
            navigation.go_to_new_bog(site)
            on.close()
          }
        >
          <b>{site.title}</b>
          <Stars count={listing.most_stars(saved.book, saved.removed, site)}/>
          <small>{blurb(site)}</small>
        </button>
      }
    </div>
    <Expeditions on.open={on.close()}/>
    <PastDigs on.open={on.close()}/>
  </Modal>
}

view RemoveButton(row: Row, name: Str) {
  action ask() {
    skip if running

    // If another tab finishes the row while the question is open, it's asked again.
    loop {
      loss = listing.loss(row, saved.book)
      is_agreed = await dialog.confirm(
        "Remove {name}?",
        detail: words.warning(loss),
        accept: "Remove",
        decline: "Keep",
        is_destructive: true,
      )

      if not is_agreed or saved.remove(row, loss) { return }
    }
  }

  <button class="ghost icon remove" aria-label="Remove {name}" data-tip="Remove" on.click={ask()}>
    <Icon name={icons.trash_2}/>
  </button>
}

data ExpeditionRow { number: BogNumber, name: Text, state: Text, stars: Int, to_spare: Int? }
ExpeditionRow is fields.Fields

fn expedition_row(expedition: Expedition) -> ExpeditionRow {
  state = match expedition.progress() {
    :under_way(_) => "Under way"
    :lost(_) => "Lost"
    :completed => "Completed"
  }

  ExpeditionRow {
    number: expedition.number,
    name: "Expedition {expedition.number}",
    state,
    stars: expedition.stars(),
    to_spare: expedition.to_spare(),
  }
}

view Expeditions(on.open) {
  live all = listing.expeditions(saved.book, saved.removed)
  live columns = [
    data_table.column("name", "Expeditions"),
    data_table.column("state", "State"),
    data_table.column("stars", "Stars", numeric: true),
    data_table.column("to_spare", "Spare", numeric: true),
    data_table.actions_column("Actions"),
  ]
  live rows = data_table.table(@all.map(expedition_row), row => "{row.number}", @columns)

  fn set_out() {
    if navigation.go_to_new_expedition() { return on.open() }
    toasts.show("No expedition can begin, since each has a bog that's been dug.")
  }

  // At a finale the address may be this very link, which the browser then doesn't follow.
  fn resume(number: BogNumber) {
    if navigation.request == :link(:expedition(number)) { loading.open_address() }
    on.open()
  }

  // This takes the focus when the last row goes, and its table with it.
  <section class="expeditions" tabindex="-1">
    <button class="plain" aria-label="New expedition" on.click={set_out()}>
      <b>"New expedition"</b>
      <small>"All four sites in turn, on one stock of probes."</small>
    </button>
    if expedition.best(@all) is some(best) {
      <p class="best">
        "Your best is expedition {best.number}, with {best.left.with_noun("probe", "probes")} to spare and {words.stars_of(best)}."
      </p>
    }
    if not @all.is_empty() {
      <data_table.Table table={@rows} label="Your expeditions" cards={false}>
        view cell(row, field) {
          match field {
            "name" => <a
              href={links.address(:expedition(row.number))}
              on.click={resume(row.number)}
            >
              {row.name}
            </a>
            "stars" => "{row.stars} of {expedition.most_stars}"
            "actions" => if session.expedition?.number != row.number {
              <RemoveButton row={:expedition(row.number)} name={row.name}/>
            }
            else => "{@rows.cell_text(row, field)}"
          }
        }
      </data_table.Table>
      if @rows.page_count > 1 { <data_table.Footer table={@rows}/> }
    }
  </section>
}

view PastDigs(on.open) {
  live columns = [
    data_table.column("site", "Your digs"),
    data_table.column("probes", "Probes", numeric: true),
    data_table.column("par", "Par", numeric: true),
    data_table.column("stars", "Stars"),
    data_table.actions_column("Actions"),
  ]
  live listed = listing.digs(saved.book, saved.removed)
  live digs = data_table.table(@listed.map(dig_row), row => "{row.site.name} {row.bog}", @columns)

  <section class="digs">
    <data_table.Table table={@digs} label="Your digs" empty="No digs yet." cards={false}>
      view cell(row, field) {
        dig = Dig { site: row.site, number: row.bog }
        name = "{row.site.title} {row.bog}"
        match field {
          "site" => <a href={links.address(:bog(dig))} on.click={on.open()}>{name}</a>
          "stars" => if row.stars is some(count) { <Stars count={count}/> } else { "Under way" }
          "actions" => {
            is_showing =
              dig == session.dig or (row.is_leg and session.expedition?.number == row.bog)
            if not is_showing { <RemoveButton row={:bog(dig)} name={name}/> }
          }
          else => "{@digs.cell_text(row, field)}"
        }
      }
    </data_table.Table>
    if @digs.page_count > 1 { <data_table.Footer table={@digs}/> }
  </section>
}
