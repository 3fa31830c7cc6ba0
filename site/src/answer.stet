// The card that covers the keypad once someone has answered.
import icons { Icon }
import ./game
import ./score { Score }
import ./stars { Stars }

pub view Answer(earned: Score) {
  <section class="answer sheet" aria-label="Connected">
    <p class="eyebrow">{game.errand.name}</p>
    <blockquote>"“{game.errand.greeting}”"</blockquote>
    <Stars count={earned.stars}/>
    <p class="verdict">{verdict(earned.presses, game.par)}</p>
    if game.next_errand is some(next) {
      <button class="primary" autofocus on.click={game.open(next)}>
        "Next call"<Icon name={icons.arrow_right}/>
      </button>
    } else {
      <p class="finished">"You’ve called everyone in the book!"</p>
    }
    <div class="row">
      <button class="small" on.click={game.start_over()}>"Dial again"</button>
    </div>
  </section>
}

fn verdict(presses: Int, par: Int) -> Text {
  if presses <= par {
    "{presses} presses. It can’t be done in fewer."
  } else {
    "{presses} presses, {presses - par} over par."
  }
}
