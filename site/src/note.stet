// The note beside the telephone: who to call, and how the call is going.
import browser
import icons { Icon }
import ./address
import ./book
import ./game
import ./key_art { KeyIcon, tint_of }
import ./number
import ./peek
import ./share
import ./stars { Stars }

// This is longer than the gap in a double tap.
const linger_time = 700ms

pub view Note() {
  <section class="note sheet" aria-label="Your call">
    <p class="eyebrow">
      if book.position_of(game.real_phone.number) is some(position) {
        "Call {position + 1} of {book.size}"
      } else {
        "Not in the book"
      }
    </p>
    <h2>{game.errand.name}</h2>
    <p class="target">{number.written(game.real_phone.number)}</p>
    <p class="reason">{game.errand.reason}</p>
  </section>
}

pub view Progress() {
  live is_fresh = game.real_phone.presses.is_empty()
    and game.dialer == :player
    and game.plan.is_empty()
    and not game.is_pencil_up

  // On a phone, Dial it stands where Ask the operator does. It stays there for a moment after it's
  // been tapped, to take a second tap.
  action linger() {
    restart if running

    await sleep(linger_time)
  }

  <section
    class="progress sheet"
    class.pencilling={game.is_pencil_up or linger.running}
    aria-label="Your progress"
  >
    <dl>
      <div><dt>"Presses"</dt><dd>{game.real_phone.presses.size}</dd></div>
      <div><dt>"Par"</dt><dd>{game.par}</dd></div>
      <div>
        <dt>"Your best"</dt>
        <dd>
          if game.best is some(best) { "{best.presses} " <Stars count={best.stars}/> } else { "–" }
        </dd>
      </div>
    </dl>
    <PencilButtons on.dial={linger()}/>
    <div class="presses"><Trail/><CopyButton/></div>
    <div class="actions real">
      <button disabled={@is_fresh} on.click={game.start_over()}>
        <Icon name={icons.rotate_ccw}/>"Start over"
      </button>
      <button
        disabled={not game.is_players_turn}
        on.click={
          peek.look_away()
          game.ask_operator()
        }
      >
        <Icon name={icons.headset}/>"Ask the operator"
      </button>
    </div>
    <small class="muted">"With the operator’s help, a try earns one star."</small>
  </section>
}

view PencilButtons(on.dial) {
  <div class="actions pencil" on.click={peek.look_away()}>
    <button
      aria-pressed={game.is_pencil_up}
      disabled={not game.is_players_turn}
      on.click={game.toggle_pencil()}
    >
      <Icon name={icons.pencil}/>"Pencil"
    </button>
    <button class="for-plan" disabled={not game.has_plan_in_hand} on.click={game.rub_out()}>
      <Icon name={icons.eraser}/>"Rub out"
    </button>
    <button
      class="for-plan"
      disabled={not game.has_plan_in_hand}
      on.click={
        game.dial_plan()
        on.dial()
      }
    >
      <Icon name={icons.phone_outgoing}/>"Dial it"
    </button>
  </div>
}

view CopyButton() {
  fn copy_presses() {
    sent = game.link_to_send else return
    link = address.of_presses(sent)
    share.put_on_clipboard(link, link)
  }

  <button class="copy" disabled={game.link_to_send is none} on.click={copy_presses()}>
    "Copy my presses"
  </button>
}

// The keys pressed so far, then the plan, and an empty place for each press that's left within par.
view Trail() {
  // `scroll_into_view` would move the page too, and `follow` would go on to the empty places.
  task show_last_press {
    restart on game.real_phone.presses.size, game.plan.size

    await next_draw()
    list = document.element("ol#trail")
    last = list.children.get(game.real_phone.presses.size + game.plan.size - 1) else return
    overhang = last.get_bounding_client_rect().bottom - list.get_bounding_client_rect().bottom
    list.scroll_top += overhang.ceil()
  }

  keys = game.real_phone.presses + game.plan

  <ol id="trail" class="trail" aria-label="Your presses">
    for i, key in keys key i {
      is_pencilled = i >= game.real_phone.presses.size
      <li
        class={tint_of(key)}
        class.over={i >= game.par}
        class.pencilled={is_pencilled}
        aria-label={if is_pencilled { "{key.label()}, in pencil" } else { key.label() }}
      >
        if key is :digit(digit) { {digit} } else { <KeyIcon of={key}/> }
      </li>
    }
    for i in keys.size..game.par { <li class="unused" aria-hidden="true"></li> }
  </ol>
}
