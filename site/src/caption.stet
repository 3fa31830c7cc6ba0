// The two lines under the telephone, and the pencil's count.
import ./game
import ./peek
import ./remarks

pub view Caption() {
  <div class="caption" role="status">
    if game.forecast is some(:connects(promised)) {
      <p class="need">{remarks.about_connecting(promised)}</p>
    } else if game.found_page_full {
      <p>"The page is full."</p>
      <p class="need">"Rub out a press to make room."</p>
    } else if peek.key is some(key) and peek.outlook is some(next) {
      <p>{remarks.about_key(key)}</p>
      <p class="need">
        {remarks.about_outlook(next)}
        if peek.tapped_key == some(key) { " Tap again to press." }
      </p>
    } else if game.shown_advice is some(advice) {
      <p>"The operator says:"</p>
      <p class="need">{remarks.about_advice(advice)}</p>
    } else if game.dialer == :operator {
      <p>
        if game.shown_press is none { "Watch closely." } else { {@latest_news} }
      </p>
      <p class="need">
        if not game.real_phone.is_connected { "The operator is dialing." }
      </p>
    } else {
      <p>{@latest_news}</p>
      <p class="need">{remarks.about_need(game.shown_phone)}</p>
    }
    if game.forecast is some(:at_least(total)) {
      <p class="count">"At least {total} presses this way."</p>
    }
  </div>
}

live latest_news = match game.shown_press {
  some(press) => remarks.about_press(press.key, press.outcome, game.shown_phone)
  none if game.is_pencil_up => "In pencil, a press can be rubbed out."
  none => "Your finger can press any key that’s lit."
}
