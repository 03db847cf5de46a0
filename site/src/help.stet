import widgets/shortcuts
import ./keys
import ./modal { Modal }
import ./rules/expedition
import ./saved
import ./session
import ./staking
import ./tools

pub view Help(on.close) {
  <Modal title="How to play" class="help" on.close={on.close()}>
    <p>
      "A plank road runs under this bog from shore to shore. Nothing else will bear your weight."
    </p>
    <ol>
      <li>
        <b>"Probe. "</b>
        "Click a cell up to {session.dig.site.terms.reach} away. If the rod strikes wood, you learn its depth "
        "and its grain. Gold wood is surely the road, and pale wood may be a stump."
      </li>
      <li>
        <b>"Skip ahead. "</b>
        "The road can't wriggle, so a timber three cells on tells you about the cells between. "
        "Dotted lines show where it could run, and turn gold where it must."
      </li>
      <li>
        <b>"Mark and walk. "</b>
        "Drag from your feet to stake a route, or choose Mark and click. You may stake further than you can "
        "probe, but a false step costs a boot, and you have only two. "
        "You can't stake into a hole, probed peat or a known stump, or across the grain of known wood."
      </li>
    </ol>
    <p>
      "In a single dig, probes never run out. Par is one more than a good surveyor needed here, without ever risking a boot."
    </p>
    <p>
      <b>"An expedition "</b>
      "crosses four bogs on one stock of probes. You set out with {expedition.first_stock}, each bog adds its par, "
      "and what's left is carried on. A new probe takes one, and a repeat is free. With none in hand, you must guess. "
      "A lost boot is replaced at the next bog for {expedition.boot_price} probes, but losing both in one bog loses "
      "the expedition. Cross all four, and you score your probes to spare."
    </p>
    <details>
      <summary>"Keys"</summary>
      <shortcuts.Sheet commands={keys.commands}/>
    </details>
  </Modal>
}

// A newcomer is told what the game is for, and after a first probe, what comes next.
pub view Nudge() {
  live is_first_dig = saved.book.entries.map(entry => entry.dig) == [session.dig]
  live has_not_moved = session.play.notes.trail.size == 1 and staking.stakes.is_empty()

  if saved.book.entries.is_empty() {
    <p class="nudge">"A plank road lies under this bog. Find it, and cross."</p>
  } else if @is_first_dig and tools.can_act and @has_not_moved {
    <p class="nudge">"Sure of the way? Drag from your feet to mark a route."</p>
  }
}
