import ./board { Board }
import ./controls
import ./panel
import ./session

view Page() {
  <main class="dig dark">
    <header>
      <h1>"The Road Under the Bog"</h1>
      <p class="place">"{session.dig.site.title}, bog {session.dig.number}"</p>
      <panel.Tally/>
    </header>
    <div class="field"><Board/></div>
    <div class="bar">
      <p role="status" class="message">{session.message}</p>
      <controls.Toolbar/>
    </div>
    <aside><panel.Lore/></aside>
  </main>
}
