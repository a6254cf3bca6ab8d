// Which endless puzzle is meant.

pub const last_number = 999

pub type Number = Int where 1 <= it <= last_number

pub table Grade | title: Str {
  easy          | "Easy"
  medium        | "Medium"
  hard          | "Hard"
}

pub data Id { grade: Grade, number: Number }
