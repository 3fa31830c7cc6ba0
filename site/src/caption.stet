// The two lines under the telephone.
import ./game
import ./peek
import ./remarks

pub view Caption() {
  <div class="caption" role="status">
    if peek.key is some(key) and peek.outlook is some(next) {
      <p>{remarks.about_key(key)}</p>
      <p class="need">
        {remarks.about_outlook(next)}
        if peek.is_by_touch { " Tap again to press." }
      </p>
    } else if game.advice is some(advice) {
      <p>"The operator says:"</p>
      <p class="need">{remarks.about_advice(advice)}</p>
    } else if game.dialer == :operator {
      <p>
        if game.last_press is none { "Watch closely." } else { {@latest_news} }
      </p>
      <p class="need">
        if not game.phone.is_connected { "The operator is dialing." }
      </p>
    } else {
      <p>{@latest_news}</p>
      <p class="need">{remarks.about_need(game.shown_phone)}</p>
    }
  </div>
}

live latest_news = match game.last_press {
  some(press) => remarks.about_press(press.key, press.outcome, game.shown_phone)
  none => "Your finger can press any key that’s lit."
}
