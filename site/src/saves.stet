// What the browser remembers between visits.
import json { Json }
import storage
import ./rules/mirror { Setting }

// Once a level has been won it stays won, whatever is done to its mirrors afterward.
data Record { settings: List<Setting> = [], is_won: Bool = false }
Record is Json

data Progress { last_played: Text = "", records: Map<Text, Record> = Map(), is_muted: Bool = false }
Progress is Json

live progress = storage.slot("sunlight", Progress {})

pub live last_played = @progress.value.last_played
pub live is_muted = @progress.value.is_muted

pub fn toggle_sound() { @progress.change(it => it.is_muted = not it.is_muted) }

pub fn settings_of(title: Str) -> List<Setting> {
  @progress.value.records.get(title)?.settings else []
}

pub fn is_won(title: Str) -> Bool { @progress.value.records.get(title)?.is_won else false }

pub fn note_visit(title: Str) { @progress.change(it => it.last_played = title) }

pub fn keep(title: Str, settings: [Setting], is_won: Bool) {
  @progress.change(it => {
    edit record = it.records.get_or_insert(title, Record {})
    record.settings = settings
    if is_won { record.is_won = true }
  })
}
