// The list of presses, and the button that copies them for a friend.
import browser
import ./address
import ./game
import ./key_art { KeyIcon, tint_of }
import ./share

pub view Presses() {
  <div class="presses"><Trail/><CopyButton/></div>
}

// The keys pressed so far, then the plan, and an empty place for each press that's left within par.
view Trail() {
  // `scroll_into_view` would move the page too, and `follow` would go on to the empty places.
  task show_last_press {
    restart on game.real_phone.presses.size, game.plan.size

    await next_draw()
    list = document.element("ol#trail")
    last = list.children.get(game.real_phone.presses.size + game.plan.size - 1) else return
    overhang = last.get_bounding_client_rect().bottom - list.get_bounding_client_rect().bottom
    list.scroll_top += overhang.ceil()
  }

  keys = game.real_phone.presses + game.plan

  <ol id="trail" class="trail" aria-label="Your presses">
    for i, key in keys key i {
      is_pencilled = i >= game.real_phone.presses.size
      <li
        class={tint_of(key)}
        class.over={i >= game.par}
        class.pencilled={is_pencilled}
        aria-label={if is_pencilled { "{key.label()}, in pencil" } else { key.label() }}
      >
        if key is :digit(digit) { {digit} } else { <KeyIcon of={key}/> }
      </li>
    }
    for i in keys.size..game.par { <li class="unused" aria-hidden="true"></li> }
  </ol>
}

view CopyButton() {
  fn copy_presses() {
    sent = game.link_to_send else return
    link = address.of_presses(sent)
    share.put_on_clipboard(link, link)
  }

  <button class="copy" disabled={game.link_to_send is none} on.click={copy_presses()}>
    "Copy my presses"
  </button>
}
