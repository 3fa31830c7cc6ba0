// The two lines under the telephone.
import ./game
import ./remarks

pub view Caption() {
  <div class="caption" role="status">
    <p>
      if game.last_press is some(press) {
        {remarks.about_press(press.key, press.outcome, game.phone)}
      } else {
        "Your finger can press any key that’s lit."
      }
    </p>
    <p class="need">{remarks.about_need(game.phone)}</p>
  </div>
}
