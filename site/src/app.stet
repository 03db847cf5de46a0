import ./board { Board }
import ./controls
import ./panel
import ./profile
import ./report
import ./session

view Page() {
  <main class="dig dark">
    <header>
      <h1>"The Road Under the Bog"</h1>
      <p class="place">"{session.dig.site.title}, bog {session.dig.number}"</p>
      <panel.Tally/>
    </header>
    <div class="field"><Board/></div>
    <div class="bar">
      <p role="status" class="message">{session.message}</p>
      if session.result is none { <controls.Toolbar/> }
    </div>
    <aside>
      if session.result is some(result) {
        <report.Report site={session.dig.site} result={result}/>
      } else {
        <panel.Lore/>
      }
      <profile.Profile/>
    </aside>
  </main>
}
