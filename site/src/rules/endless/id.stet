// Which endless puzzle is meant.
import unicode

pub const last_number = 999

pub type Number = Int where 1 <= it <= last_number

pub table Grade | title: Str | summary: Str {
  easy          | "Easy"     | "Four shards, one emblem"
  medium        | "Medium"   | "Seven shards that overlap"
  hard          | "Hard"     | "Six shards, two pictures"
}

pub data Id { grade: Grade, number: Number }

pub fn Id.title(self) -> Text { "{@grade.title} {@number}" }

// This is in the puzzle's address, and its mirrors are saved under it.
pub fn Id.code(self) -> Text { "{@grade.name}-{@number}" }

// A puzzle has just one code, so "hard-012" isn't read.
pub fn Id.read(code: Str) -> Id? {
  claim if result is some(id) { id.code() == code }

  (name, digits) = code.cut('-')
  id = Id { grade: try Grade.from_name(name), number: try Number.of(try (try digits).to_int()) }
  if id.code() == code { id } else { none }
}

// So a link always opens the puzzle that it was copied from, and no two puzzles share their saves.
pub proof fn every_code_is_read_back(id: Id) { claim Id.read(id.code()) == some(id) }

pub fn Id.next(self) -> Id {
  claim result.grade == @grade
  claim result.number == if @number == 999 { 1 } else { @number + 1 }

  Id { grade: @grade, number: @number % last_number + 1 }
}

// A number as someone types it.
pub fn read_number(typed: Str) -> Number? { Number.of(try unicode.trim(typed).parse_digits(10)) }

// The lowest number that hasn't been won, or 1 if all have.
pub fn first_unwon(won: [Int]) -> Number {
  claim if won.has(result) {
    result == 1 and every number in 1..=999 { won.has(number) }
  }

  claim every number in 1..result { won.has(number) }

  for number in 1..=last_number {
    if not won.has(number) { return number }
  }

  1
}
