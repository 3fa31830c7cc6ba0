// The card that covers the keypad once someone has answered.
import icons { Icon }
import ./game
import ./stars { Stars }

pub view Answer() {
  <section class="answer sheet" aria-label="Connected">
    <p class="eyebrow">{game.errand.name}</p>
    <blockquote>"“{game.errand.greeting}”"</blockquote>
    if game.final_score is some(earned) {
      <Stars count={earned.stars}/>
      <p>{verdict(earned.presses)}</p>
    } else {
      <p>"The operator took {game.par} presses."</p>
    }
    if game.next_errand is some(next) {
      <button class="primary" autofocus on.click={game.open(next)}>
        "Next call"<Icon name={icons.arrow_right}/>
      </button>
    } else {
      <p class="finished">"You’ve called everyone in the book!"</p>
    }
    <div class="row">
      <button class="small" autofocus={game.next_errand is none} on.click={game.start_over()}>
        "Dial again"
      </button>
      <button class="small" on.click={game.demonstrate()}>"Watch it in par"</button>
    </div>
  </section>
}

fn verdict(presses: Int) -> Text {
  if game.dialer == :player_with_help { return "{presses} presses, with the operator’s help." }
  if presses > game.par { return "{presses} presses, {presses - game.par} over par." }
  "{presses} presses. It can’t be done in fewer."
}
