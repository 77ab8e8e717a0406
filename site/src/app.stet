import ./board/board { Board }

view Page() {
  <div class="page dark">
    <header class="masthead">
      <hgroup>
        <h1>"The Minotaur’s Guest Book"</h1>
        <p>"She kept her left hand on the wall. Where were the walls?"</p>
      </hgroup>
    </header>
    <main>
      <div class="table">
        <div class="play-area">
          <Board/>
        </div>
      </div>
    </main>
  </div>
}
