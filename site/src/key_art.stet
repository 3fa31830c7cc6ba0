// The icon and the color by which each key is known, wherever it's drawn.
import icons { Icon }
import ./habit { habit_of }
import ./keypad { Key }

// Digits whose habits are alike share a color.
pub fn tint_of(key: Key) -> Literal {
  match key {
    :erase => "tint-erase"
    :call => "tint-call"
    :digit(digit) => match habit_of(digit) {
      :row_left | :row_right => "tint-row"
      :column_up | :column_down | :flip_column => "tint-column"
      :swap_corners | :spin_rim | :mirror => "tint-pad"
      :leap | :fetch_erase => "tint-trade"
    }
  }
}

pub view KeyIcon(of: Key, ...svg) {
  name = match of {
    :erase => icons.delete
    :call => icons.phone
    :digit(digit) => match habit_of(digit) {
      :fetch_erase => icons.delete
      :row_right => icons.arrow_right
      :flip_column => icons.arrow_up_down
      :swap_corners => icons.expand
      :column_down => icons.arrow_down
      :spin_rim => icons.rotate_cw
      :row_left => icons.arrow_left
      :leap => icons.rabbit
      :column_up => icons.arrow_up
      :mirror => icons.arrow_left_right
    }
  }

  <Icon name={name} .../>
}
