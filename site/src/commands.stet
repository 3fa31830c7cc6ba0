// What the computer's keyboard can do.
import widgets/shortcuts { Command }
import ./keypad { Key }

pub type Request =
  | press(Key)
  | toggle_pencil
  | rub_out
  | dial_plan
  | ask_operator
  | start_over
  | open_book
  | open_help

pub const named: List<Command<Request>> = [
  Command { id: :press(:erase), label: "Press Erase", keys: "backspace" },
  Command { id: :press(:call), label: "Press Call", keys: "c" },
  Command { id: :toggle_pencil, label: "Pick up or put down the pencil", keys: "p" },
  Command { id: :rub_out, label: "Rub out", keys: "u" },
  Command { id: :dial_plan, label: "Dial it", keys: "d" },
  Command { id: :ask_operator, label: "Ask the operator", keys: "o" },
  Command { id: :start_over, label: "Start over", keys: "r" },
  Command { id: :open_book, label: "Open the phone book", keys: "b" },
  Command { id: :open_help, label: "Show this help", keys: "?" },
]

pub const all: List<Command<Request>> = named + List.filled_by(10, digit => Command {
  id: Request.press(:digit(digit)),
  label: "Press {digit}",
  keys: "{digit}",
})
