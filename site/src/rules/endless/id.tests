test "every puzzle's code is read back" {
  for grade in Grade.all {
    for number in 1..=999 {
      expect Id.read(Id { grade, number }.code()) == Id { grade, number }
    }
  }

  expect Id { grade: :hard, number: 12 }.code() == "hard-12"
}

test "no other spelling is a code" {
  for code in [
    "", "hard", "hard-", "-12", "hard-0", "hard-1000", "hard-012", "Hard-12", "tricky-3",
    "hard-+12", "hard--12", "hard-12 ", "hard-12-3", "hard-1.0", "hard-99999999999999999999",
  ] {
    expect Id.read(code) is none
  }
}
