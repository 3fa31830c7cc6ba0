// The note beside the telephone: who to call, and how the call is going.
import icons { Icon }
import ./book
import ./game
import ./key_art { KeyIcon, tint_of }
import ./number
import ./peek
import ./stars { Stars }

pub view Note() {
  <section class="note sheet" aria-label="Your call">
    <p class="eyebrow">
      if book.position_of(game.phone.number) is some(position) {
        "Call {position + 1} of {book.size}"
      } else {
        "Not in the book"
      }
    </p>
    <h2>{game.errand.name}</h2>
    <p class="target">{number.written(game.phone.number)}</p>
    <p class="reason">{game.errand.reason}</p>
  </section>
}

pub view Progress() {
  live is_fresh = game.phone.presses.is_empty()
    and game.dialer == :player
    and game.plan.is_empty()
    and not game.is_pencil_up

  <section class="progress sheet" aria-label="Your progress">
    <dl>
      <div><dt>"Presses"</dt><dd>{game.phone.presses.size}</dd></div>
      <div><dt>"Par"</dt><dd>{game.par}</dd></div>
      <div>
        <dt>"Your best"</dt>
        <dd>
          if game.best is some(best) { "{best.presses} " <Stars count={best.stars}/> } else { "–" }
        </dd>
      </div>
    </dl>
    <Trail/>
    <div class="actions">
      <button disabled={@is_fresh} on.click={game.start_over()}>
        <Icon name={icons.rotate_ccw}/>"Start over"
      </button>
      <button
        disabled={not game.is_players_turn}
        on.click={
          peek.look_away()
          game.ask_operator()
        }
      >
        <Icon name={icons.headset}/>"Ask the operator"
      </button>
    </div>
    <small class="muted">"With the operator’s help, a try earns one star."</small>
  </section>
}

// The keys pressed so far, then the plan, and an empty place for each press that's left within par.
view Trail() {
  keys = game.phone.presses + game.plan

  <ol class="trail" aria-label="Your presses">
    for i, key in keys key i {
      is_pencilled = i >= game.phone.presses.size
      <li
        class={tint_of(key)}
        class.over={i >= game.par}
        class.pencilled={is_pencilled}
        aria-label={if is_pencilled { "{key.label()}, in pencil" } else { key.label() }}
      >
        if key is :digit(digit) { {digit} } else { <KeyIcon of={key}/> }
      </li>
    }
    for i in keys.size..game.par { <li class="unused" aria-hidden="true"></li> }
  </ol>
}
