// Which endless puzzle is meant.

pub const last_number = 999

pub type Number = Int where 1 <= it <= last_number

pub table Grade | title: Str | shard_count: Int {
  easy          | "Easy"     | 4
  medium        | "Medium"   | 7
}

pub data Id { grade: Grade, number: Number }
