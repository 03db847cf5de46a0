// The dialog for choosing a site, or going back to an earlier dig.
import fields
import extra/data_table
import ./modal { Modal }
import ./rules/logbook { Entry }
import ./rules/sites { BogNumber, Dig, Site }
import ./saved
import ./stars { Stars }

table blurb(site: Site) -> Str {
  :moor   => "A short road with long straights, and few stumps."
  :fen    => "The bends come sooner, and old alders lie past them."
  :moss   => "A long crossing, where one bend may crowd the last."
  :forest => "A whole pinewood sank here. Trust nothing."
}

data Row { site: Site, bog: BogNumber, probes: Int, par: Int?, stars: Int? }
Row is fields.Fields

fn row_for(entry: Entry) -> Row {
  Row {
    site: entry.dig.site,
    bog: entry.dig.number,
    probes: entry.moves.count(move => move is :probe(_, _)),
    par: entry.score?.par,
    stars: entry.score?.stars(),
  }
}

pub view Atlas(on.close) {
  <Modal title="Choose a bog" class="atlas" on.close={on.close()}>
    <div class="sites">
      for site in Site.all {
        <button
          class="plain"
          on.click={
            saved.go_to_new_bog(site)
            on.close()
          }
        >
          <b>{site.title}</b>
          <Stars count={saved.book.most_stars(site)}/>
          <small>{blurb(site)}</small>
        </button>
      }
    </div>
    <PastDigs on.open={on.close()}/>
  </Modal>
}

view PastDigs(on.open) {
  live columns = [
    data_table.column("site", "Your digs"),
    data_table.column("probes", "Probes", numeric: true),
    data_table.column("par", "Par", numeric: true),
    data_table.column("stars", "Stars"),
  ]
  live digs =
    data_table.table(saved.book.entries.map(row_for), row => "{row.site.name} {row.bog}", @columns)

  <data_table.Table table={@digs} label="Your digs" empty="No digs yet." cards={false}>
    view cell(row, field) {
      match field {
        "site" => <a
          href={saved.address(:bog(Dig { site: row.site, number: row.bog }))}
          on.click={on.open()}
        >
          "{row.site.title} {row.bog}"
        </a>
        "stars" => if row.stars is some(count) { <Stars count={count}/> } else { "Under way" }
        else => "{@digs.cell_text(row, field)}"
      }
    }
  </data_table.Table>
  if @digs.page_count > 1 { <data_table.Footer table={@digs}/> }
}
