// The unfinished try that a tab keeps across a reload, and its plan.
import json
import ./attempt { Kept }
import ./worksheet { KeptPlan, Worksheet }

const try_key = "restless-telephone.try"
const plan_key = "restless-telephone.plan"

// This is true of one that can't be read, too.
pub fn exists() -> Bool { Storage.get(:session, try_key) is not none }

pub fn read() -> Kept? { json.try_decode<Kept>(try Storage.get(:session, try_key)) }

pub fn read_plan() -> KeptPlan? {
  json.try_decode<KeptPlan>(try Storage.get(:session, plan_key))
}

pub fn write(sheet: Worksheet) {
  store(try_key, sheet.attempt.kept().map(kept => json.encode(kept)))
  store(plan_key, sheet.kept_plan().map(kept => json.encode(kept)))
}

// If a text can't be saved, the older one has to go, or a reload would take back presses or a hint,
// or bring back what's been dropped. One that's there already is left alone, so that pencilling
// can't cost a player the real try when storage is full.
fn store(key: Str, text: Text?) {
  if Storage.get(:session, key) == text or Storage.set(:session, key, text) { return }
  _ = Storage.set(:session, key, none)
}
