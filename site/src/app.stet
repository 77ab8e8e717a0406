import widgets/tabs
import ./board/board { Board }
import ./panels/choosers { Mornings, Wings }

view Page() {
  <div class="page dark">
    <header class="masthead">
      <hgroup>
        <h1>"The Minotaur’s Guest Book"</h1>
        <p>"She kept her left hand on the wall. Where were the walls?"</p>
      </hgroup>
      <Mornings/>
    </header>
    <main>
      <Wings/>
      <tabs.Panel id="wings" class="game">
        <div class="play-area">
          <Board/>
        </div>
      </tabs.Panel>
    </main>
  </div>
}
