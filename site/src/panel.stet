// The figures and rules that are shown beside the bog.
import icons { Icon }
import ./preferences
import ./rules/expedition { Expedition }
import ./rules/game
import ./rules/road
import ./rules/sites { Site }
import ./rules/wood
import ./session

const few_probes = 3

pub view Tally() {
  <dl class="tally">
    if session.play.in_hand() is some(count) {
      <div class="in-hand">
        <dt>"In hand"</dt><dd class.over={count <= few_probes}>"{count}"</dd>
      </div>
    }
    <div>
      <dt>"Probes"</dt>
      <dd class.over={session.play.probes_used() > session.par}>"{session.play.probes_used()}"</dd>
    </div>
    <div><dt>"Par"</dt><dd>"{session.par}"</dd></div>
    <div>
      <dt>"Boots"</dt>
      <dd class.over={session.play.boots_left() < game.boots}>"{session.play.boots_left()}"</dd>
    </div>
  </dl>
}

pub view Strip(expedition: Expedition, showing: Site) {
  <div class="strip">
    <p>"Expedition {expedition.number}"</p>
    <ol>
      for site in Site.all {
        is_crossed = expedition.legs.get(Int(site))?.score.earns(:crossed)
        <li class.crossed={is_crossed == true} aria-current={if site == showing { "step" }}>
          if is_crossed is some(made_it) {
            <Icon name={if made_it { icons.check } else { icons.x }}/>
          }
          {site.name}
          if is_crossed is some(made_it) {
            <span class="sr-only">
              if made_it { " (crossed)" } else { " (lost)" }
            </span>
          }
        </li>
      }
    </ol>
  </div>
}

pub view Lore() {
  live terms = session.dig.site.terms

  <section class="lore">
    <h2>"What you know"</h2>
    <ul>
      <li>
        <b>"It bends gently. "</b>
        "The road heads north, north-west or north-east. It turns {wood.sharpest_turn}° at most, "
        "and then runs straight for at least {@terms.straights.with_noun("cell", "cells")}."
      </li>
      <li>
        <b>"It lies level. "</b>
        "Its depth changes by {road.most_drift} cm a cell at most."
      </li>
      <li>
        <b>"Stumps lead nowhere. "</b>
        "Probe at either end of the grain. If nothing there leads back, it's a stump."
      </li>
    </ul>
    <label>
      <input
        type="checkbox"
        role="switch"
        checked={preferences.shows_lines}
        on.change={preferences.show_lines(checked)}
      />
      "Sketch where it could run"
    </label>
  </section>
}
