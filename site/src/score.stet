// How a finished call is rated, and the best that the player has done for each number.
import json { Json }
import ./number { Number }

// A call can go this far over par and still earn two stars. That's two more mistakes, erased.
pub const spare_presses = 4

pub type Stars = Int where 1 <= it <= 3

pub data Score { stars: Stars, presses: Size }
Score is Json

pub fn rate(presses: Size, par: Size, had_help: Bool) -> Score {
  claim result.presses == presses
  claim (result.stars == 3) == (presses <= par and not had_help)
  claim (result.stars == 1) == (presses > par + 4 or had_help)

  stars = if had_help or presses > par + spare_presses { 1 } else if presses > par { 2 } else { 3 }
  Score { stars, presses }
}

pub type Records { best: Map<Text, Score> = Map() }
pub Records is Json

pub fn Records.new() -> Records { Records {} }

pub fn Records.get(self, dialed: Number) -> Score? { @best.get(number.written(dialed)) }

pub fn Records.star_count(self, dialed: Number) -> Int {
  best = @get(dialed) else return 0
  best.stars
}

// Keeps whichever score has more stars, or else fewer presses.
pub fn Records.add(edit self, dialed: Number, score: Score) {
  claim @get(dialed) is some(kept) and is_as_good(kept, score)
  claim @get(dialed) == some(score) or @get(dialed) == old @get(dialed)

  // No other number gains a record, or has its own changed.
  claim every other: Number { other == dialed or @get(other) == (old self).get(other) }

  // Playing again never costs the player a record, for this number or any other.
  claim every name, before in old @best { @best.get(name) is some(now) and is_as_good(now, before) }

  @keep_better(number.written(dialed), score)
}

fn Records.keep_better(edit self, name: Str, score: Score) {
  if @best.get(name) is some(best) and (best.stars, score.presses) >= (score.stars, best.presses) {
    return
  }

  @best[name] = score
}

// Reads saved records, and leaves out any that are damaged. Returns none if the text isn't JSON, or
// has no records in it to tell apart.
pub fn salvage(text: Str) -> Records? {
  if json.try_decode<Records>(text) is some(whole) { return whole }
  lenient = json.Options { allow_duplicates: true, keep_deeper_raw: true }
  doc = json.parse_with(text, lenient) catch _ { return none }
  members = try doc.at("best").as_object()
  gather(members.map(it => Entry { name: it.name, score: json.try_decode<Score>(it.value.json()) }))
}

// A saved record. Its score is none if that can't be read.
data Entry { name: Text, score: Score? }

fn gather(entries: [Entry]) -> Records {
  // A record that can be read is never lost because another can't, and none is made up.
  claim every entry in entries {
    if entry.score is some(score) {
      result.best.get(entry.name) is some(kept) and is_as_good(kept, score)
    }
  }

  claim every name, kept in result.best {
    any entry in entries { entry.name == name and entry.score == some(kept) }
  }

  var records = Records()
  for entry in entries {
    if entry.score is some(score) { records.keep_better(entry.name, score) }
  }

  records
}

pub spec fn is_as_good(score: Score, other: Score) -> Bool {
  score.stars > other.stars or (score.stars == other.stars and score.presses <= other.presses)
}

expect [9, 10, 13, 14].map(presses => rate(presses, 9, false).stars) == [3, 2, 2, 1]
expect rate(9, 9, true).stars == 1

test "a quick call with help doesn't replace a slower one that earned more stars" {
  var records = Records()
  records.add([4, 2], rate(20, 7, false))
  records.add([4, 2], rate(9, 7, false))
  records.add([4, 2], rate(7, 7, true))
  records.add([4, 2], rate(11, 7, false))
  expect records.get([4, 2]) == some(Score { stars: 2, presses: 9 })
  expect records.get([0, 4, 2]) is none
}

test "a record is its own number's alone, even beside one with the same value" {
  var records = Records()
  records.add([0, 7], rate(9, 7, false))
  records.add([0, 0, 7], rate(8, 8, false))
  expect records.get([0, 7]) == some(Score { stars: 2, presses: 9 })
  expect records.get([0, 0, 7]) == some(Score { stars: 3, presses: 8 })
  expect records.get([7, 0]) is none
}
