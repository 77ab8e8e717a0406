// The minotaur, who welcomes the player and gives the hints and the warnings.
import icons { Icon }
import ../logic/wording { Explanation }
import ../state/asking
import ../state/game

pub view Host() {
  live warning = game.warnings.first().map(it => wording.explain_warning(it, game.book))
  live speech = asking.explanation else @warning else small_talk()

  <section class="host" aria-label="The minotaur">
    <img src="/minotaur.svg" alt="" width="88" height="88"/>
    <div class="speech" role="status">
      <h2>{@speech.title}</h2>
      <p>{@speech.text}</p>
    </div>
    <div class="row">
      if not game.is_solved {
        <button class="primary" disabled={game.draft.is_supposing} on.click={asking.use_hint()}>
          if asking.hint is some(advice) {
            {wording.call_to_action(advice)}
          } else {
            <Icon name={icons.lightbulb}/>
            "Ask for a hint"
          }
        </button>
      } else if game.next_wing is some(wing) {
        <button class="primary" on.click={game.open(game.day, wing)}>
          "On to the {wing.title}"
        </button>
      }
    </div>
  </section>
}

fn small_talk() -> Explanation {
  if game.is_solved { return congratulations() }
  if not game.thread.snags.is_empty() {
    return Explanation {
      title: "The thread has snagged",
      text: "Your marks would send her past the red cross at a step when the book says otherwise. "
        + "One of them must be wrong.",
    }
  }

  if game.draft.is_supposing { return about_the_chalk() }
  if game.plan.is_full() {
    return Explanation {
      title: "A fine try, but not my maze",
      text: "That’s enough marks to finish, so at least one is wrong. Walk her tour again, or ask me.",
    }
  }

  if game.plan == game.blank_plan {
    return Explanation {
      title: "Welcome. I rebuilt at dawn.",
      text: "My guest walked every room, left hand on the wall. Each page lists the steps at which she "
        + "passed it. Click between two rooms for a wall, and again for an opening.",
    }
  }

  Explanation {
    title: "Take your time",
    text: "The red thread follows her hand as far as your marks allow. To mark faster, drag through "
      + "rooms to open a path, or from corner to corner to build a wall.",
  }
}

// He gives no verdict on chalk, so this says the same whether it's true or false.
fn about_the_chalk() -> Explanation {
  premise = game.draft.premise() else return Explanation {
    title: "Suppose away",
    text: "Your marks are chalk for now, and your ink is safe. The first is your premise. "
      + "Follow it, and see whether something breaks.",
  }

  if game.plan.is_full() {
    return Explanation {
      title: "Will you keep them?",
      text: "That’s enough marks to finish, but I don’t judge chalk. Keep them, and I’ll have a look.",
    }
  }

  beyond = game.plan.grid.room_beyond(premise.edge)
  Explanation {
    title: "Just supposing",
    text: "Your premise is {premise.mark.noun} between {premise.edge.room.name()} and {beyond.name()}. "
      + "If it leads to something that breaks, ink its opposite.",
  }
}

fn congratulations() -> Explanation {
  help = if asking.hints_used == 0 {
    "without a single hint"
  } else {
    "with {asking.hints_used.with_noun("hint", "hints")}"
  }

  farewell = if game.next_wing is none {
    " That’s every wing. I shall build more by morning."
  } else {
    ""
  }

  Explanation {
    title: "Just as I built it!",
    text: "You mapped the {game.wing.title} {help}. Theseus needed a princess.{farewell}",
  }
}
