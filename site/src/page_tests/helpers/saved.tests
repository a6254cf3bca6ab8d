// What the browser has saved. The text is spelled out here, and not made from the page's own types,
// so that it stays what an earlier version wrote.
import json { Json }
import test_tabs { BrowserTab }
import ../../rules/mirror { Setting }

pub fn saved_text(tab: BrowserTab) -> Text? { tab.stored(:local, "sunlight") }

// A page that's open hears this as another tab's work.
pub fn store_text(tab: BrowserTab, text: Str?) { tab.store(:local, "sunlight", text) }

// One puzzle's part of the text. A field that isn't given is left out.
pub fn record_text(key: Str, settings: [Setting], time: Int? = none, is_won: Bool? = none) -> Text {
  var fields = "\"settings\":{json.encode<List<Setting>>(settings)}"
  if time is some(hour) { fields.add(",\"time\":{hour}") }
  if is_won is some(answer) { fields.add(",\"is_won\":{answer}") }
  "\"{key}\":\{{fields}}"
}

pub fn progress_text(records: [Text], last_played: Str? = none) -> Text {
  last = last_played.map(key => "\"last_played\":\"{key}\",") else ""
  "\{{last}\"records\":\{{records.join(",")}}}"
}

data Record { settings: List<Setting> }
Record is Json
data Progress { records: Map<Text, Record> }
Progress is Json

pub fn saved_settings(tab: BrowserTab, key: Str) -> List<Setting> {
  progress = json.decode<Progress>(saved_text(tab) else "")
  progress.records.get(key)?.settings else panic("it isn't saved")
}
