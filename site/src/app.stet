import icons { Icon }
import widgets/dialog
import widgets/toasts
import widgets/tooltips
import ./atlas { Atlas }
import ./board { Board }
import ./controls
import ./finale
import ./help { Help, Nudge }
import ./keys
import ./other_tabs  // Nothing calls it, but its task runs only if it's imported.
import ./panel
import ./preferences
import ./profile
import ./report
import ./rules/game { Game }
import ./rules/sites { Dig }
import ./rules/surveyor
import ./saved
import ./session
import ./sound { Speaker }
import ./status
import ./words

with Speaker = sound.WebAudio {}

// A Game hides its bog until the dig is over. These stop the rest of the page from getting round
// that, by making the bog again or by playing on a copy of the game.
claim never uses Dig.bog except [session.resumed, surveyor.par]
claim never uses Game.probe except [session.resumed, surveyor.par, session.probe]
claim never uses Game.step except [session.resumed, surveyor.par, session.take_step]

// A row goes only after a yes to a question that had its warning, and comes back only by a probe or
// a step.
claim before saved.remove(_, warned) { dialog.confirm(detail: words.warning(warned)) returned true }
claim never uses saved.list_again except [session.probe, session.take_step]

var shows_atlas = false
var shows_help = false

view Page() {
  <main
    class="dig dark"
    class.expedition={session.expedition is not none}
    on.keydown={keys.press(event, controls.cursor())}
  >
    <header>
      <h1>"The Road Under the Bog"</h1>
      <p class="place">"{session.dig.site.title}, bog {session.dig.number}"</p>
      <panel.Tally/>
      if session.expedition is some(expedition) {
        <panel.Strip expedition={expedition} showing={session.dig.site}/>
      }
    </header>
    <div class="field">
      <Board/>
      <Nudge/>
      <keys.Bearing/>
      <div class="corner">
        <button on.click={@shows_atlas = true}><Icon name={icons.map}/>"Bogs"</button>
        <button on.click={@shows_help = true}><Icon name={icons.book_open}/>"Help"</button>
        <button
          class="icon"
          aria-label={if preferences.has_sound { "Mute" } else { "Unmute" }}
          on.click={preferences.toggle_sound()}
        >
          <Icon name={if preferences.has_sound { icons.volume_2 } else { icons.volume_x }}/>
        </button>
      </div>
    </div>
    <div class="bar">
      <p role="status" class="message"><span>{status.message}</span></p>
      if session.result is some(result) {
        <report.Onward
          dig={session.dig}
          result={result}
          is_leg={session.expedition is not none}
          ended_expedition={session.ended_expedition}
          is_too_soon_to_leave={finale.is_too_soon_to_leave}
        />
      } else {
        <controls.Toolbar/>
      }
    </div>
    <aside>
      if session.result is some(result) {
        if session.ended_expedition is some(expedition) { <report.End expedition={expedition}/> }
        <report.Report site={session.dig.site} result={result}/>
      } else {
        <panel.Lore/>
      }
      <profile.Profile/>
    </aside>
    if @shows_atlas { <Atlas on.close={@shows_atlas = false}/> }
    if @shows_help { <Help on.close={@shows_help = false}/> }
    <dialog.ConfirmDialog/>
    <toasts.ToastList/>
    <tooltips.Tooltips/>
  </main>
}
