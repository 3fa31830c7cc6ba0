// A small picture of the keypad, as it would be after the press that's being looked at.
import ./game
import ./key_art { KeyIcon, tint_of }
import ./peek
import ./phone { Phone }
import ./remarks

pub view Outlook() {
  <section class="outlook sheet" aria-label="Look ahead">
    if peek.key is some(key) and peek.outlook is some(next) {
      <Miniature phone={next}/>
      <div>
        <h2 class="eyebrow">"After {key.label()}"</h2>
        <p>{remarks.about_outlook(next)}</p>
      </div>
    } else {
      <div class="miniature" aria-hidden="true">
        for i in 0..12 { <span class="blank"></span> }
      </div>
      <div>
        <h2 class="eyebrow">"Look ahead"</h2>
        <p class="muted">
          if game.is_pencil_up {
            "Point at a lit key to see what it would do."
          } else {
            "Point at a lit key, or tap it once, to see what it would do."
          }
        </p>
      </div>
    }
  </section>
}

view Miniature(phone: Phone) {
  <div class="miniature" aria-hidden="true">
    for spot, key in phone.keypad.keys key spot {
      <span
        class={tint_of(key)}
        class.far={not phone.can_press(key)}
        class.finger={spot == phone.finger}
        class.wanted={key == phone.wanted_key()}
        data-key={key.label()}
      >
        if key is :digit(digit) { {digit} } else { <KeyIcon of={key}/> }
      </span>
    }
  </div>
}
