// Every digit's habit, with a diagram of what it would do from where it is now.
import ./game
import ./grid { center_of }
import ./habit { habit_of }
import ./key_art { KeyIcon, tint_of }
import ./keypad { Digit, Key, Keypad, spot_count }
import ./peek

const digits: List<Digit> = [1, 2, 3, 4, 5, 6, 7, 8, 9, 0]

pub view HabitList() {
  <section class="habits sheet" aria-label="Habits">
    <h2 class="eyebrow">"Every digit has a habit"</h2>
    <ul>
      for digit in digits { <Row digit={digit}/> }
    </ul>
  </section>
}

view Row(digit: Digit) {
  own_key = Key.digit(digit)

  <li class={tint_of(own_key)} class.current={peek.key == some(own_key)}>
    <span class="chip">{digit}<KeyIcon of={own_key}/></span>
    <p><b>{habit_of(digit).nickname}</b>" "<span>{habit_of(digit).description}</span></p>
    <Diagram digit={digit} pad={game.shown_phone.keypad}/>
  </li>
}

// The keys that would move are shaded, and the digit itself has a dot.
view Diagram(digit: Digit, pad: Keypad) {
  moved = moved_spots(digit, pad)

  <svg viewBox="0 0 300 344" aria-hidden="true">
    for spot in 0..spot_count {
      center = center_of(spot)
      <rect
        class.moved={moved.has(spot)}
        data-spot={spot}
        x={center.x - 43.0}
        y={center.y - 36.0}
        width="86"
        height="72"
        rx="18"
      />
      if pad.keys[spot] == :digit(digit) { <circle cx={center.x} cy={center.y} r="19"/> }
    }
  </svg>
}

fn moved_spots(digit: Digit, pad: Keypad) -> List<Int> {
  var after = copy pad
  habit_of(digit).perform(edit after, pad.spot_of(:digit(digit)))
  keypad.moves(pad, after).map(step => step.from)
}
