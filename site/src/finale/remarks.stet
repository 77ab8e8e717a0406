// What she writes about each exhibit as the replay reaches it. The newest is at the top.
import ../state/playback
import ./figures { Figure }

pub view Remarks() {
  live seen = playback.displays.filter(it => it.step <= playback.step)

  <section class="parchment remarks" aria-label="Visitor’s remarks">
    <header>
      <h2>"Visitor’s remarks"</h2>
      <p>"{@seen.size} of {playback.displays.size.with_noun("exhibit", "exhibits")}"</p>
    </header>
    if @seen.is_empty() { <p>"She’s on her way to the first dead end."</p> }
    <ol>
      for display in @seen.reversed() {
        <li>
          <svg viewBox="-38 -38 76 76" aria-hidden="true">
            <circle r="38"/>
            <Figure exhibit={display.exhibit}/>
          </svg>
          <b>{display.exhibit.title}</b>
          <small>"Step {display.step}, {display.room.name()}"</small>
          <i>{display.remark}</i>
        </li>
      }
    </ol>
  </section>
}
