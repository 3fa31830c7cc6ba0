// The telephone, with its handset, its face and its display.
import math { tau }
import ./answer { Answer }
import ./game
import ./grid { center_of }
import ./keys { Keys }
import ./number

// The display has room for this many digits, and shows the last of a longer run.
const display_width = 10

const cord_points = List.filled_by(401, step => cord_point(F64(step) / 400.0)).join(" ")

// A point on the coiled cord, from 0 at the handset to 1 at the base.
fn cord_point(along: F64) -> Text {
  bulge = 1.0 - (2.0 * along - 1.0).abs().pow(4.0)
  angle = along * 26.0 * tau
  x = 48.0 - 33.0 * bulge + 9.0 * angle.cos()
  y = 82.0 + 430.0 * along + 7.0 * angle.sin()
  "{x.to_fixed(1)},{y.to_fixed(1)}"
}

live is_gloating = game.shown_phone.wrong_count() > 0

pub view Telephone() {
  <div
    class="telephone"
    class.connected={game.real_phone.is_connected}
    class.gloating={@is_gloating}
    class.sketch={game.is_pencil_up}
  >
    <svg viewBox="0 0 420 620" aria-hidden="true">
      <Hatching/>
      <Body/>
      <Face/>
      <Handset/>
      if game.is_pencil_up { <LooseLines/> }
    </svg>
    <Display/>
    <Keys/>
    if game.real_phone.is_connected { <Answer/> }
  </div>
}

// The sketch's shading, here and on the keys.
view Hatching() {
  <pattern
    id="hatching"
    width="7"
    height="7"
    patternUnits="userSpaceOnUse"
    patternTransform="rotate(40)"
  >
    <rect width="7" height="7"/>
    <path d="M3.5 0v7"/>
  </pattern>
}

// The strokes that overshoot in a quick drawing.
view LooseLines() {
  <path
    class="loose"
    d={
      "M33 150l1 452M43 176l-9 380M387 146l-2 446M378 190l9 350M52 612l326-2M90 603l240 11"
        + "M30 84c-2-50 60-76 190-77M180 16c140-8 212 14 208 74M44 232l332 1M46 141l326 2"
    }
  />
}

view Body() {
  <ellipse class="shadow" cx="210" cy="608" rx="190" ry="10"/>
  <polyline class="cord" points={cord_points}/>
  <path class="cradle" d="M140 38h18v34h-18zM262 38h18v34h-18z"/>
  <path
    class="shell"
    d={
      "M142 62h136c22 0 28 14 34 34c8 26 72 14 72 70v404a38 38 0 0 1-38 38h-272a38 38 0 0 1-38-38"
        + "v-404c0-56 64-44 72-70c6-20 12-34 34-34z"
    }
  />
  <path class="shine" d="M45 160c3-12 12-20 29-25"/>
  <rect class="well" x="52" y="236" width="316" height="360" rx="27"/>
}

view Handset() {
  <g class="handset">
    <path
      class="shell"
      d={
        "M38 76c0-44 50-64 172-64s172 20 172 64c0 10-6 14-14 14h-44c-10 0-14-6-15-14c-2-22-20-28-99-28"
          + "s-97 6-99 28c-1 8-5 14-15 14h-44c-8 0-14-4-14-14z"
      }
    />
    <path class="shine" d="M58 56c12-20 48-28 100-31"/>
    <path class="cradle" d="M42 88h64v4a7 7 0 0 1-7 7h-50a7 7 0 0 1-7-7z"/>
    <path class="cradle" d="M314 88h64v4a7 7 0 0 1-7 7h-50a7 7 0 0 1-7-7z"/>
  </g>
}

// The eyes follow the finger.
view Face() {
  finger = center_of(game.shown_phone.finger)

  for x in [176, 244] {
    <g transform="translate({x} 102)">
      <g class="eye">
        <ellipse rx="19" ry="20"/>
        <circle r="8" style.translate="{finger.x / 14.0 - 10.7}px {finger.y / 34.0}px"/>
        <path class="lid" d="M-21-22h42v20h-42z"/>
      </g>
    </g>
  }

  <path
    class="mouth"
    d={
      if game.real_phone.is_connected {
        "M194 124q16 22 32 0z"
      } else if @is_gloating {
        "M198 131q16 6 27-6"
      } else {
        "M199 131q11-4 22 0"
      }
    }
  />
}

view Display() {
  phone = game.shown_phone
  hidden_count = max(phone.display.size - display_width, 0)
  pencilled = if game.is_pencil_up { " + {game.plan.size}" } else { "" }

  <div class="display">
    <p class="goal">
      <span>"Dial " <b>{number.written(phone.number)}</b></span>
      <span>"{game.real_phone.presses.size}{pencilled} / par {game.par}"</span>
    </p>
    <p class="digits" role="group" aria-label="Display">
      if hidden_count > 0 { <small>"+{hidden_count}"</small> }
      for i, digit in phone.display if i >= hidden_count key i {
        if i < phone.right_count() { <span>{digit}</span> } else { <del>{digit}</del> }
      }
    </p>
  </div>
}
