// The player's best try at each number, which the browser keeps for all of its tabs.
import json
import storage
import ./attempt { Attempt }
import ./score { Records }

const storage_key = "restless-telephone.records"

// This slot reads and saves the records, and leaves out any that are damaged.
live slot = storage.slot(storage_key, Records(), from_text: score.salvage, shows_notice: false)
pub live all = @slot.value
pub live has_save_failed = @slot.has_failed

// That one can't tell whether it left any out. So this one, which never saves, reads the same text
// all or nothing.
live strict_slot = storage.slot(storage_key, Records())
pub live are_damaged = @strict_slot.is_unreadable

pub fn save_score_of(finished: Attempt) {
  mend()
  @slot.change(it => finished.add_score_to(edit it))
}

// Sets damaged text aside, and saves what can be read of it. The slot sets aside only text that it
// can't read at all, and writes nothing for a try that beats no record.
fn mend() {
  text = Storage.get(:local, storage_key) else return
  if json.try_decode<Records>(text) is not none { return }
  _ = Storage.set(:local, "{storage_key}.unread", text)
  _ = Storage.set(:local, storage_key, json.encode(score.salvage(text) else Records()))
}
