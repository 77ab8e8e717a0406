// The minotaur. This chooses what he speaks of, and logic/wording.stet has his words.
import icons { Icon }
import ../logic/wording { Explanation }
import ../state/asking
import ../state/game

pub view Host() {
  live speech = most_pressing_news()

  <section class="host" aria-label="The minotaur">
    <img src="/minotaur.svg" alt="" width="88" height="88"/>
    <div class="speech" role="status">
      <h2>{@speech.title}</h2>
      <p>{@speech.text}</p>
    </div>
    <div class="row">
      if not game.is_solved {
        <button class="primary" disabled={game.draft.is_supposing} on.click={asking.use_hint()}>
          if asking.hint is some(advice) {
            {wording.call_to_action(advice)}
          } else {
            <Icon name={icons.lightbulb}/>
            "Ask for a hint"
          }
        </button>
      } else if game.next_wing is some(wing) {
        <button class="primary" on.click={game.open(game.day, wing)}>
          "On to the {wing.title}"
        </button>
      }
    </div>
  </section>
}

fn most_pressing_news() -> Explanation {
  if asking.explanation is some(hint) { return hint }
  if game.warnings.first() is some(warning) { return wording.explain_warning(warning, game.book) }
  if game.is_solved {
    return wording.congratulate(game.wing, asking.hints_used, is_last: game.next_wing is none)
  }

  if not game.thread.snags.is_empty() { return wording.explain_snag() }
  if game.draft.is_supposing {
    return wording.about_the_chalk(game.draft.premise(), game.plan)
  }

  wording.about_the_ink(game.plan, game.blank_plan)
}
