// The built-in words, which are read from words.txt when the page is built.
import ./letters { Letter }

// The words that share an ending. `letters` has all their first letters in the alphabet's order,
// and `everyday` leaves out those that only make a rare word.
pub data Family { ending: Text, letters: List<Letter>, everyday: List<Letter> }

const source: Str = embed "words.txt"

pub const families: List<Family> = word_lines().map(read_family)

const lookup = Lookup(Map.of(families, family => (family.ending, family.letters)))

fn word_lines() -> List<Str> {
  source.lines().filter(line => not line.is_blank() and not line.starts_with("#"))
}

fn read_family(line: Str) -> Family {
  (everyday, _) = line.cut('|')
  (first_word, _) = line.cut(' ')
  Family {
    ending: first_word[1..].upper_ascii(),
    letters: first_letters(line),
    everyday: first_letters(everyday),
  }
}

fn first_letters(words: Str) -> List<Letter> {
  Letter.all.filter(letter => words.words().list().any(word => word.starts_with(letter.name)))
}

// The letters that make a built-in word of an ending, which is written in capitals.
pub fn letters_for(ending: Str) -> List<Letter> {
  claim every letter in Letter.all { result.has(letter) == is_listed(letter, ending) }

  lookup.letters_by_ending.get(ending) else []
}

pub fn is_word(letter: Letter, ending: Str) -> Bool {
  claim result == is_listed(letter, ending)

  letters_for(ending).has(letter)
}

pub fn takes_one_letter(ending: Str) -> Bool { letters_for(ending).size == 1 }

// The claims read the file in their own way, a word at a time, and know nothing of families.
const listed_words: List<(Letter?, Text)> = source.lines()
  .filter(line => not line.starts_with("#"))
  .flat_map(line => line.replace("|", " ").words().list().map(split_word))

fn split_word(word: Str) -> (Letter?, Text) { (Letter.read(word[..1]), word[1..].upper_ascii()) }

spec fn is_listed(letter: Letter, ending: Str) -> Bool {
  any word in listed_words { word.0 == letter and word.1 == ending }
}

type Lookup { letters_by_ending: Map<Text, List<Letter>> }
  claim every ending: Text {
    every letter in Letter.all {
      is_listed(letter, ending)
        == (@letters_by_ending.get(ending) is some(letters) and letters.has(letter))
    }
  }

// This runs when the page is built, so a word on the wrong line of the file stops the build.
fn Lookup.new(take letters_by_ending: Map<Text, List<Letter>>) -> Lookup {
  if not agree(letters_by_ending, listed_words) {
    panic("words.txt has a word in the wrong family")
  }

  Lookup { letters_by_ending }
}

fn agree(by_ending: Map<Text, List<Letter>>, words: [(Letter?, Text)]) -> Bool {
  claim if result {
    every ending: Text {
      every letter in Letter.all {
        (by_ending.get(ending) is some(letters) and letters.has(letter))
          == any word in words { word.0 == letter and word.1 == ending }
      }
    }
  }

  words.all(
    word => word.0 is some(letter)
      and by_ending.get(word.1) is some(letters)
      and letters.has(letter)
  )
    and by_ending.all((ending, letters) => {
      letters.all(letter => words.any(word => word.0 == letter and word.1 == ending))
    })
}
