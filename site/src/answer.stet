// The card that covers the keypad once someone has answered.
import icons { Icon }
import ./address
import ./game
import ./number
import ./score { Score }
import ./share
import ./stars { Stars }

// The card fades in after this long (answer.css).
const ring_time = 650ms

pub view Answer() {
  // The card takes no keys or clicks until the ring is over, in case Call was pressed twice.
  var has_rung = false

  task ring {
    await sleep(ring_time)
    @has_rung = true
  }

  <section class="answer sheet" aria-label="Connected" inert={not @has_rung}>
    <p class="eyebrow">{game.errand.name}</p>
    <blockquote>"“{game.errand.greeting}”"</blockquote>
    if game.final_score is some(earned) {
      <Stars count={earned.stars}/>
      <p>{verdict(earned.presses)}</p>
    } else {
      <p>"The operator took {game.par} presses."</p>
    }
    <div class="row">
      if game.next_listing is some(next) {
        <button class="primary" autofocus={@has_rung} on.click={game.open(next.errand())}>
          "Next call"<Icon name={icons.arrow_right}/>
        </button>
      } else {
        <p class="finished">"You’ve called everyone in the book!"</p>
      }
      if game.final_score is some(earned) { <ChallengeButton earned={earned}/> }
    </div>
    <div class="row">
      <button
        class="small"
        autofocus={@has_rung and game.next_listing is none}
        on.click={game.start_over()}
      >
        "Dial again"
      </button>
      <button class="small" on.click={game.demonstrate()}>"Watch it in par"</button>
    </div>
  </section>
}

view ChallengeButton(earned: Score) {
  <button
    class="icon"
    aria-label="Copy a challenge for a friend"
    data-tip="Challenge a friend"
    on.click={copy_challenge(earned)}
  >
    <Icon name={icons.share_2}/>
  </button>
}

fn verdict(presses: Int) -> Text {
  if game.dialer == :player_with_help { return "{presses} presses, with the operator’s help." }
  if presses > game.par { return "{presses} presses, {presses - game.par} over par." }
  "{presses} presses. It can’t be done in fewer."
}

fn copy_challenge(earned: Score) {
  digits = number.written(game.real_phone.number)
  rating = "★".repeat(earned.stars) + "☆".repeat(3 - earned.stars)
  link = address.of_call(game.real_phone.number)
  text = "I dialed {digits} on the Restless Telephone in {earned.presses} presses {rating} {link}"
  share.put_on_clipboard(text, link)
}
