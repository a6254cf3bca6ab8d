// What the browser remembers between visits.
import json { Json }
import storage
import ./rules/mirror { Setting }
import ./rules/sun { Time }

// Once a level has been won it stays won, whatever is done to its mirrors afterward.
data Record { settings: List<Setting> = [], time: Time? = none, is_won: Bool = false }
Record is Json

data Progress { last_played: Text = "", records: Map<Text, Record> = Map(), is_muted: Bool = false }
Progress is Json

live progress = storage.slot("sunlight", Progress {})

pub live last_played = @progress.value.last_played
pub live is_muted = @progress.value.is_muted

pub fn toggle_sound() { @progress.change(it => it.is_muted = not it.is_muted) }

pub fn settings_of(key: Str) -> List<Setting> { @progress.value.records.get(key)?.settings else [] }

// What the clock said when the mirrors were last saved.
pub fn time_of(key: Str) -> Time? { @progress.value.records.get(key)?.time }

pub fn is_won(key: Str) -> Bool { @progress.value.records.get(key)?.is_won else false }

pub fn note_visit(key: Str) { @progress.change(it => it.last_played = key) }

pub fn keep(key: Str, settings: [Setting], time: Time, is_won: Bool) {
  @progress.change(it => {
    edit record = it.records.get_or_insert(key, Record {})
    record.settings = settings
    record.time = time
    if is_won { record.is_won = true }
  })
}
