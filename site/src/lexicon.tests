test "B and G are the letters that complete RAIN, LOW and RAVE" {
  shared = Letter.all.filter(letter => ["RAIN", "LOW", "RAVE"].all(it => is_word(letter, it)))
  expect shared == [:b, :g]
}

test "a rare word is accepted, but isn't an everyday one" {
  family = families.first_where(it => it.ending == "ROTH") else panic("ROTH is missing")
  expect family.letters == [:b, :f, :t, :w]
  expect family.everyday == [:b, :f]
}

test "some endings take one letter, and an unknown one takes none" {
  expect takes_one_letter("UILL") and is_word(:q, "UILL")
  expect not takes_one_letter("RAIN")
  expect letters_for("ZZZ").is_empty() and letters_for("").is_empty()
}

test "no ending is listed twice" { expect letters_by_ending.size == families.size }

// This fails if a word is put on the wrong line, or misspelled in its ending.
test "the words that are accepted are exactly those in the file" {
  listed = word_lines().flat_map(line => line.words().list()).filter(word => word != "|")
  accepted = families.flat_map(family => {
    letters = Letter.all.filter(letter => is_word(letter, family.ending))
    letters.map(letter => "{letter.name}{family.ending.lower_ascii()}")
  })

  expect accepted.sorted() == listed.map(word => "{word}").sorted()
}
