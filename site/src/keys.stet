// The keypad. Its caps slide about, under a grid of clear buttons that stay still, so that a click
// or the focus never has to chase a key.
import icons { Icon }
import ./arrows { Arrows }
import ./attempt { Press }
import ./game
import ./grid { center_of }
import ./key_art { KeyIcon, tint_of }
import ./keypad { Key, Keypad, Spot }
import ./peek

// The caps are always drawn in this order, since moving an element would cut its transition short.
const all_keys = Keypad().keys

pub view Keys() {
  <div class="keys" class.sketch={game.is_pencil_up}>
    <svg viewBox="0 0 300 344" aria-hidden="true">
      for i, key in all_keys key i { <Cap of={key}/> }
      if not game.real_phone.is_connected { <Finger spot={game.shown_phone.finger}/> }
      if game.shown_advice is some(:press(key, _)) { <Badge on_key={key}/> }
      if peek.outlook is some(next) {
        <Arrows key={next.finger} before={game.shown_phone.keypad} after={next.keypad}/>
      }
    </svg>
    <div
      key={game.try_id}
      class="spots"
      role="group"
      aria-label="Keypad"
      inert={game.real_phone.is_connected}
    >
      for spot, key in game.shown_phone.keypad.keys key spot {
        <SpotButton spot={spot} holds={key}/>
      }
    </div>
  </div>
}

// A mouse or the focus looks ahead by resting on a key. A touch can't rest, so its first tap looks,
// except in pencil, where a press can be rubbed out.
view SpotButton(spot: Spot, holds: Key) {
  var is_touched = false

  fn click() {
    is_first_tap = @is_touched
      and not game.is_pencil_up
      and game.shown_phone.can_press(holds)
      and peek.tapped_key != some(holds)

    if is_first_tap {
      peek.look_at(spot, by_touch: true)
    } else {
      peek.look_away()
      game.press(holds)
    }

    @is_touched = false
  }

  <button
    class="plain"
    aria-label={holds.label()}
    aria-current={if spot == game.shown_phone.finger { "location" }}
    aria-disabled={not game.shown_phone.can_press(holds)}
    on.pointermove={if not event.touch { peek.look_at(spot) }}
    on.pointerleave={if not event.touch { peek.look_away() }}
    on.focus={peek.look_at(spot)}
    on.blur={peek.look_away()}
    on.pointerdown={@is_touched = event.touch}
    on.pointercancel={@is_touched = false}
    on.click={click()}
  ></button>
}

view Cap(of: Key) {
  center = center_of(game.shown_phone.keypad.spot_of(of))

  <g
    class="cap {tint_of(of)}"
    class.far={not game.shown_phone.can_press(of)}
    class.wanted={of == game.shown_phone.wanted_key()}
    class.refused={game.shown_press == some(Press { key: of, outcome: :refused })}
    data-key={of.label()}
    style.translate="{center.x}px {center.y}px"
  >
    <rect class="side" x="-43" y="-32" width="86" height="70" rx="17"/>
    <rect class="top" x="-43" y="-38" width="86" height="69" rx="17"/>
    <rect class="halo" x="-43" y="-38" width="86" height="76" rx="17"/>
    if of is :digit(digit) {
      <text class="digit" x="-14" y="11">{digit}</text>
      <KeyIcon of={of} x="7" y="-15" width="24" height="24"/>
    } else {
      <KeyIcon of={of} x="-15" y="-28" width="30" height="30"/>
      <text class="word" y="20">{of.label()}</text>
    }
  </g>
}

// The operator's mark, on the key that they advise.
view Badge(on_key: Key) {
  center = center_of(game.shown_phone.keypad.spot_of(on_key))

  <g
    class="advised"
    data-key={on_key.label()}
    transform="translate({center.x + 35.0} {center.y - 32.0})"
  >
    <circle r="16"/>
    <Icon name={icons.headset} x="-10" y="-10" width="20" height="20"/>
  </g>
}

view Finger(spot: Spot) {
  center = center_of(spot)

  <g class="finger" style.translate="{center.x}px {center.y}px">
    <rect class="ring" x="-47" y="-42" width="94" height="84" rx="21"/>
    <g class="hand" key={game.shown_phone.presses.size}>
      <g transform="translate(30 17) rotate(-28)">
        <path
          class="glove"
          d={
            "M-5 4a5 5 0 0 1 10 0v12c3-3 8-2 8 2c3-2 7-1 7 3c4-1 6 1 6 4v8c0 5-3 7-4 11h-23"
              + "c-3-5-8-9-12-16c-2-5 4-8 8-1z"
          }
        />
        <rect class="cuff" x="-4" y="43" width="29" height="8" rx="3"/>
      </g>
    </g>
  </g>
}
