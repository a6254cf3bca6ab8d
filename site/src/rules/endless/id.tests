test "every puzzle's code is read back" {
  for grade in Grade.all {
    for number in 1..=999 {
      expect Id.read(Id { grade, number }.code()) == Id { grade, number }
    }
  }

  expect Id { grade: :hard, number: 12 }.code() == "hard-12"
}

test "no other spelling is a code" {
  for code in [
    "", "hard", "hard-", "-12", "hard-0", "hard-1000", "hard-012", "Hard-12", "tricky-3",
    "hard-+12", "hard--12", "hard-12 ", "hard-12-3", "hard-1.0", "hard-99999999999999999999",
  ] {
    expect Id.read(code) is none
  }
}

test read_number {
  "1"                    => 1
  "999"                  => 999
  " 012 "                => 12
  "0"                    => none
  "1000"                 => none
  "2.5"                  => none
  "-3"                   => none
  "1e2"                  => none
  "1 2"                  => none
  ""                     => none
  "99999999999999999999" => none
}

test "a grade opens at its lowest unwon number, or at 1 once all are won" {
  all = List.filled_by(999, i => i + 1)
  expect first_unwon([]) == 1 and first_unwon([3, 1]) == 2 and first_unwon([2]) == 1
  expect first_unwon(all[..998]) == 999 and first_unwon(all) == 1
}
