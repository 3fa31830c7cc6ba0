// The sentences that tell the player what just happened, and what's needed now.
import ./habit { habit_of }
import ./keypad { Key }
import ./number
import ./operator { Advice }
import ./phone { Outcome, Phone }
import ./score { Score }

// `phone` is as the press left it.
pub fn about_press(key: Key, outcome: Outcome, phone: Phone) -> Text {
  match outcome {
    :dialed => about_key(key)
    :erased => "Erased. The keys stay where they are."
    :nothing_to_erase => "Nothing to erase, but it’s somewhere to put a finger."
    :wrong_number if phone.display.is_empty() => "Just a dial tone."
    :wrong_number if phone.wrong_count() == 0 => "That’s only part of the number."
    :wrong_number => "Wrong number. Nobody answers."
    :connected => "Connected to {number.written(phone.number)}!"
    :refused => "Your finger can’t reach {key.label()} from there."
  }
}

pub fn about_key(key: Key) -> Text {
  match key {
    :digit(digit) => "{digit} {habit_of(digit).description}."
    :erase => "Erase takes off a digit, and moves no keys."
    :call => "Call tries the number, and moves no keys."
  }
}

pub fn about_need(phone: Phone) -> Text {
  if phone.is_connected { return "" }
  wanted = phone.wanted_key()
  need = match wanted {
    :digit(digit) => "You need the {digit}"
    :erase => "You need Erase for {phone.wrong_count().with_noun("digit", "digits")}"
    :call => "You need Call"
  }

  if phone.can_press(wanted) { "{need}, and it’s in reach." } else { "{need}, but it’s too far." }
}

// `next` is the telephone after a press that hasn't been made yet.
pub fn about_outlook(next: Phone) -> Text {
  if next.is_connected { return "That would connect the call." }
  wanted = next.wanted_key()
  "Then {wanted.label()} would be {if next.can_press(wanted) { "in reach" } else { "too far" }}."
}

pub fn about_connecting(promised: Score) -> Text {
  stars = ["one star", "two stars", "three stars"][promised.stars - 1]
  "That would connect in {promised.presses} presses, for {stars}."
}

pub fn about_advice(advice: Advice) -> Text {
  match advice {
    :press(key, remaining) =>
      "Press {key.label()}. You’re {remaining.with_noun("press", "presses")} from an answer."
    :start_over => "What a tangle! You’d do best to start over."
  }
}
