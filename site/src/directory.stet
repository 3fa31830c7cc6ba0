// The numbers that aren't in the book: the day's own, and any that the player thinks of.
import locale
import random
import time
import ./book { Errand }
import ./keypad { Digit }
import ./number { Number }
import ./puzzle { Puzzle }

const daily_digits = 5

// A number of five digits with this par needs a few mistakes. Many do, so the search is short.
const least_daily_par = 11

const greetings: List<Text> = [
  "Yes, speaking. Why are you out of breath?",
  "You’ve reached the zoo. The penguins are in a meeting.",
  "This is the lighthouse. Make it quick, I’m on the stairs.",
  "Telephone repairs. Restless, is it? Oh, they all do that.",
  "Hello? I was just trying to call you, but I couldn’t reach the 7.",
  "The library. Please dial more quietly.",
  "Your call is important to us. We saw how hard you worked for it.",
]

pub fn today() -> time.Date { locale.local_date(Clock.now()) else time.date(Clock.now()) }

// Everyone gets the same number on the same date.
pub fn daily_errand(date: time.Date) -> Errand {
  var rng = random.new(date.year * 10_000 + date.month * 100 + date.day)
  loop {
    digits: Number = List.filled_by(daily_digits, _ => rng.below(10))
    found = Puzzle.of(digits) else continue
    if found.par() < least_daily_par or book.position_of(digits) is not none { continue }
    return Errand {
      name: "The number of the day",
      reason: "Everyone has this one to dial today, and there will be another tomorrow.",
      greeting: greeting_for(digits),
      puzzle: found,
    }
  }
}

// Returns none if no way to dial the number was found.
pub fn look_up(wanted: Number, date: time.Date) -> Errand? {
  claim if result is some(errand) { errand.puzzle.number == wanted }
  claim if result is none { Puzzle.of(wanted) is none }

  if book.position_of(wanted) is some(position) { return book.listings[position].errand() }
  daily = daily_errand(date)
  if daily.puzzle.number == wanted { return daily }
  Errand {
    name: "A stranger",
    reason: "There’s only one way to find out whose number this is.",
    greeting: greeting_for(wanted),
    puzzle: try Puzzle.of(wanted),
  }
}

fn greeting_for(digits: [Digit]) -> Text {
  greetings[digits.sum(digit => Int(digit)) % greetings.size]
}
