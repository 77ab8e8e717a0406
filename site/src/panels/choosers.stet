// The controls that choose a morning and a wing.
import icons { Icon }
import locale
import widgets/tabs
import ../logic/puzzle { Wing }
import ../state/calendar
import ../state/game

pub view Mornings() {
  live earlier = game.day.plus_days(-1)
  live later = if game.day < calendar.today { game.day.plus_days(1) } else { none }

  <nav class="mornings" aria-label="Mornings">
    <button
      class="small"
      disabled={game.day == calendar.today}
      on.click={game.open(calendar.today, game.wing)}
    >
      "Today"
    </button>
    <button
      class="ghost icon"
      aria-label="Previous morning"
      disabled={@earlier is none}
      on.click={if @earlier is some(day) { game.open(day, game.wing) }}
    >
      <Icon name={icons.chevron_left}/>
    </button>
    <time datetime="{game.day}">{locale.date(game.day, style: :long)}</time>
    <button
      class="ghost icon"
      aria-label="Next morning"
      disabled={@later is none}
      on.click={if @later is some(day) { game.open(day, game.wing) }}
    >
      <Icon name={icons.chevron_right}/>
    </button>
  </nav>
}

pub view Wings() {
  <tabs.Tabs
    id="wings"
    class="wings"
    aria-label="Wings"
    items={Wing.all}
    selected={game.wing}
    on.select={game.open(game.day, value)}
  >
    view label(wing) {
      <span class="wing-name">{wing.title}</span>
      if game.solved_wings.has(wing) {
        <small class="solved">"✓ solved"</small>
      } else {
        <small>"{wing.size}×{wing.size}"</small>
      }
    }
  </tabs.Tabs>
}
