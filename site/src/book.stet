// The phone book: the calls that teach the game, roughly from the easiest to the hardest.
import ./number { Number }
import ./puzzle { Puzzle }
import ./score { Records }

pub data Errand { name: Text, reason: Text, greeting: Text, puzzle: Puzzle }

// The pars are found as the page is built, so a number that has no route would stop the build. A
// listing is solved again when it's called, since a constant can't carry a Puzzle's proof.
pub data Listing { name: Text, reason: Text, greeting: Text, number: Number, par: Int }
pub data Chapter { title: Text, listings: List<Listing> }

pub const chapters: List<Chapter> = [
  Chapter { title: "Around the corner", listings: around_the_corner() },
  Chapter { title: "Across town", listings: across_town() },
  Chapter { title: "Long distance", listings: long_distance() },
]

pub const listings: List<Listing> = chapters.flat_map(chapter => chapter.listings)
pub const size = listings.size

pub fn Listing.errand(self) -> Errand {
  claim result.puzzle.number == @number

  Errand {
    name: @name,
    reason: @reason,
    greeting: @greeting,
    puzzle: Puzzle.of(@number) else panic("{@name}'s number has no route"),
  }
}

pub fn position_of(wanted: Number) -> Int? {
  listings.find_where(listing => listing.number == wanted)
}

// The first call that hasn't been made yet, looking on from this position and then from the start.
pub fn next_listing(records: Records, after: Int? = none) -> Listing? {
  start = after.map(position => position + 1) else 0
  for step in 0..size {
    listing = listings[(start + step) % size]
    if records.get(listing.number) is none { return listing }
  }

  none
}

pub fn stars_earned(records: Records) -> Int {
  listings.sum(listing => records.star_count(listing.number))
}

fn entry(digits: Str, name: Str, reason: Str, greeting: Str) -> Listing {
  wanted = number.read(digits) else panic("{digits} isn't a number")
  found = Puzzle.of(wanted) else panic("{digits} has no route")
  Listing { name, reason, greeting, number: wanted, par: found.par() }
}

fn around_the_corner() -> List<Listing> {
  [
    entry(
      "589",
      "Grandma",
      "She wants to know if the new telephone works. Press the three digits, and then Call.",
      "There you are, dear. It doesn’t sound restless to me.",
    ),
    entry(
      "86",
      "The diner",
      "Book a table. Call will be out of reach after the 6, so a wrong digit has to help you there.",
      "A table for one? Fine, but we’re out of the soup.",
    ),
    entry(
      "24",
      "The all-night pharmacy",
      "Your finger aches already. Sometimes the best time for a mistake is before you begin.",
      "Twice a day, and stay away from telephones.",
    ),
    entry(
      "360",
      "The carousel",
      "You left your hat on one of the horses.",
      "We’ve seen it. There it goes. And there it goes again.",
    ),
    entry(
      "180",
      "The skate park",
      "Your nephew is late for dinner.",
      "He says he’s turning around right now.",
    ),
    entry(
      "747",
      "The airport",
      "Ask after your suitcase. You may need two wrong digits in a row, so try it in pencil first.",
      "Good news! Your suitcase is having a lovely time in Lisbon.",
    ),
  ]
}

fn across_town() -> List<Listing> {
  [
    entry(
      "1876",
      "Mr. Bell",
      "You’d like a word with the inventor.",
      "Watson, come here. It’s another complaint.",
    ),
    entry(
      "1066",
      "The history museum",
      "Ask when it opens. Calling too soon moves your finger, and leaves the keys alone.",
      "We’re closed for an invasion. Do try again next century.",
    ),
    entry(
      "007",
      "A friend who travels",
      "He said never to use this number. Erase makes a good stepping stone, too.",
      "How did you get past that keypad? We could use someone like you.",
    ),
    entry("404", "Lost property", "The hat has come off the carousel.", "Sorry. Not found."),
    entry(
      "221",
      "The detective",
      "It’s time that a professional looked for the hat.",
      "You’ve been making mistakes on purpose, I perceive.",
    ),
    entry(
      "4321",
      "Launch control",
      "The detective has traced the hat to the nose of a rocket.",
      "Hold the launch? Oh. You should have called four seconds ago.",
    ),
  ]
}

fn long_distance() -> List<Listing> {
  [
    entry(
      "24601",
      "The inspector",
      "Report a missing hat. He never gives up on a case.",
      "I shall pursue it for seventeen years.",
    ),
    entry(
      "20000",
      "The submarine",
      "Perhaps the hat came down at sea.",
      "No hat. We do have a squid, if that’s any use.",
    ),
    entry(
      "271828",
      "The bank",
      "Ask for a loan, to pay for all of these calls.",
      "Naturally. We follow your affairs with continuous interest.",
    ),
    entry(
      "384400",
      "The Moon",
      "There’s only one place left to look.",
      "Gray felt, with a feather? Yes. We’re keeping it.",
    ),
    entry(
      "31415",
      "The pie shop",
      "Nothing else will console you.",
      "One pie. How many places would you like it to?",
    ),
    entry(
      "8675309",
      "Jenny",
      "You’ve had her number all along. Now you have the nerve.",
      "You dialed all that, for me? Come over. I have a spare hat.",
    ),
  ]
}
