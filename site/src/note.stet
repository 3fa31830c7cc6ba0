// The note beside the telephone: who to call, and how the call is going.
import icons { Icon }
import ./book
import ./game
import ./key_art { KeyIcon, tint_of }
import ./number
import ./peek
import ./stars { Stars }

pub view Note() {
  <section class="note sheet" aria-label="Your call">
    <p class="eyebrow">
      if book.position_of(game.phone.number) is some(position) {
        "Call {position + 1} of {book.size}"
      } else {
        "Not in the book"
      }
    </p>
    <h2>{game.errand.name}</h2>
    <p class="target">{number.written(game.phone.number)}</p>
    <p class="reason">{game.errand.reason}</p>
  </section>
}

pub view Progress() {
  <section class="progress sheet" aria-label="Your progress">
    <dl>
      <div><dt>"Presses"</dt><dd>{game.phone.presses.size}</dd></div>
      <div><dt>"Par"</dt><dd>{game.par}</dd></div>
      <div>
        <dt>"Your best"</dt>
        <dd>
          if game.best is some(best) { "{best.presses} " <Stars count={best.stars}/> } else { "–" }
        </dd>
      </div>
    </dl>
    <Trail/>
    <div class="actions">
      <button
        disabled={game.phone.presses.is_empty() and game.dialer == :player}
        on.click={game.start_over()}
      >
        <Icon name={icons.rotate_ccw}/>"Start over"
      </button>
      <button
        disabled={not game.is_players_turn}
        on.click={
          peek.look_away()
          game.ask_operator()
        }
      >
        <Icon name={icons.headset}/>"Ask the operator"
      </button>
    </div>
    <small class="muted">"With the operator’s help, a try earns one star."</small>
  </section>
}

// The keys pressed so far, and an empty place for each press that's left within par.
view Trail() {
  <ol class="trail" aria-label="Your presses">
    for i, key in game.phone.presses key i {
      <li class={tint_of(key)} class.over={i >= game.par} aria-label={key.label()}>
        if key is :digit(digit) { {digit} } else { <KeyIcon of={key}/> }
      </li>
    }
    for i in game.phone.presses.size..game.par { <li class="unused" aria-hidden="true"></li> }
  </ol>
}
