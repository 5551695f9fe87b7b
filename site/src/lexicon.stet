// The built-in words, which are read from words.txt when the page is built.
import ./letters { Letter }

// The words that share an ending. `letters` has all their first letters in the alphabet's order,
// and `everyday` leaves out those that only make a rare word.
pub data Family { ending: Text, letters: List<Letter>, everyday: List<Letter> }

const source: Str = embed "words.txt"

pub const families: List<Family> = word_lines().map(read_family)

const letters_by_ending = Map.of(families, family => (family.ending, family.letters))

fn word_lines() -> List<Str> {
  source.lines().filter(line => not line.is_blank() and not line.starts_with("#"))
}

fn read_family(line: Str) -> Family {
  (everyday, _) = line.cut('|')
  (first_word, _) = line.cut(' ')
  Family {
    ending: first_word[1..].upper_ascii(),
    letters: first_letters(line),
    everyday: first_letters(everyday),
  }
}

fn first_letters(words: Str) -> List<Letter> {
  Letter.all.filter(letter => words.words().list().any(word => word.starts_with(letter.name)))
}

// The letters that make a built-in word of an ending, which is written in capitals.
pub fn letters_for(ending: Str) -> List<Letter> { letters_by_ending.get(ending) else [] }

pub fn is_word(letter: Letter, ending: Str) -> Bool { letters_for(ending).has(letter) }

pub fn takes_one_letter(ending: Str) -> Bool { letters_for(ending).size == 1 }
