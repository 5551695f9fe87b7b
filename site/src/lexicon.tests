test "B and G are the letters that complete RAIN, LOW and RAVE" {
  shared = Letter.all.filter(letter => ["RAIN", "LOW", "RAVE"].all(it => is_word(letter, it)))
  expect shared == [:b, :g]
}

test "a rare word is accepted, but isn't an everyday one" {
  family = families.first_where(it => it.ending == "ROTH") else panic("ROTH is missing")
  expect family.letters == [:b, :f, :t, :w]
  expect family.everyday == [:b, :f]
}

test "some endings take one letter, and an unknown one takes none" {
  expect takes_one_letter("UILL") and is_word(:q, "UILL")
  expect not takes_one_letter("RAIN")
  expect letters_for("ZZZ").is_empty() and letters_for("").is_empty()
}

test "no ending is listed twice" { expect lookup.letters_by_ending.size == families.size }

// This fails if a word is put on the wrong line, or misspelled in its ending.
test "the words that are accepted are exactly those in the file" {
  listed = word_lines().flat_map(line => line.words().list()).filter(word => word != "|")
  accepted = families.flat_map(family => {
    letters = Letter.all.filter(letter => is_word(letter, family.ending))
    letters.map(letter => "{letter.name}{family.ending.lower_ascii()}")
  })

  expect accepted.sorted() == listed.map(word => "{word}").sorted()
}

test "a table that lacks a word, or has one too many, doesn't agree with the words" {
  words = ["brain", "grain"].map(word => split_word(word))
  letters: List<Letter> = each([:b, :g], [:b], [:b, :g, :t], [])
  expect agree(Map.of(["RAIN"], ending => ("{ending}", letters)), words) == (letters == [:b, :g])
}

// The composer draws an everyday letter from any family.
test "each family has an everyday word, and gets a flower only if it has no other word" {
  for family in families {
    expect not family.everyday.is_empty()
    expect takes_one_letter(family.ending)
      == (listed_words.count(word => word.1 == family.ending) == 1)
  }
}
