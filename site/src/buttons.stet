// The two rows of buttons: the pencil's, and those for the real try.
import icons { Icon }
import ./game
import ./peek

// This is longer than the gap in a double tap.
const double_tap_time = 700ms

// `children` goes between the rows. A phone has room for just one row, where Rub out and Dial it
// take turns with Start over and Ask the operator (buttons.css).
pub view Buttons(children: view()) {
  var has_just_dialed = false
  live is_pencils_turn = game.is_pencil_up or @has_just_dialed

  // Dialing puts the pencil down, but the button keeps its place for a moment. The second tap of a
  // double tap would otherwise ask the operator.
  action dial_it() {
    restart if running

    game.dial_plan()
    @has_just_dialed = true
    await sleep(double_tap_time)
    @has_just_dialed = false
  }

  // A look ahead ends by itself only when the telephone that's shown changes, and these buttons may
  // leave that as it was. The look would then hide their caption, or let one tap press for real.
  <div class="actions pencil" on.click={peek.look_away()}>
    <button
      aria-pressed={game.is_pencil_up}
      disabled={not game.is_players_turn}
      on.click={game.toggle_pencil()}
    >
      <Icon name={icons.pencil}/>"Pencil"
    </button>
    <button
      class.out-of-turn={not @is_pencils_turn}
      disabled={not game.has_plan_in_hand}
      on.click={game.rub_out()}
    >
      <Icon name={icons.eraser}/>"Rub out"
    </button>
    <button
      class.out-of-turn={not @is_pencils_turn}
      disabled={not game.has_plan_in_hand}
      on.click={dial_it()}
    >
      <Icon name={icons.phone_outgoing}/>"Dial it"
    </button>
  </div>
  children()
  <div class="actions real" class.out-of-turn={@is_pencils_turn}>
    <button disabled={@is_fresh} on.click={game.start_over()}>
      <Icon name={icons.rotate_ccw}/>"Start over"
    </button>
    <button disabled={not game.is_players_turn} on.click={ask_operator()}>
      <Icon name={icons.headset}/>"Ask the operator"
    </button>
  </div>
}

live is_fresh = game.real_phone.presses.is_empty()
  and game.dialer == :player
  and game.plan.is_empty()
  and not game.is_pencil_up

fn ask_operator() {
  // The caption would go on about the key that's being looked at, and not give the advice.
  peek.look_away()
  game.ask_operator()
}
