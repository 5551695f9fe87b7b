// The word that's shown beside each ending is whole, however long the two are.
import test_tabs { BrowserTab, css }
import ./helpers { open_page, paint, win_by_hints }

with test_tabs

// Each word is uncut, is inside its own row, and is clear of the endings and the icons.
fn shows_whole_words(tab: BrowserTab) -> Bool {
  rows = tab.bounding_boxes(css(".line"))
  neighbors = tab.bounding_boxes(css(".ending, .flower, .grip"))
  for row, word in tab.bounding_boxes(css(".aside")) {
    if word.y < rows[row].y or word.y + word.height > rows[row].y + rows[row].height {
      return false
    }

    if neighbors.any(it => it.overlaps(word)) { return false }
  }

  not tab.overflows_horizontally(css(".slip, .ending, .aside"))
}

test "the word beside PARROW reads sparrow in full" {
  set_time_limit(120s)
  tab = open_page("2027-02-25")
  win_by_hints(tab)
  for width in [1280, 390] {
    tab.resize(width, 800)
    word = tab.bounding_box(css(".aside", text: "sparrow"))
    ending = tab.bounding_box(css(".ending", text: "PARROW"))
    expect shows_whole_words(tab) and word.x > ending.x + ending.width
  }
}

// An ending is widest when it's inked, and a word when it's a wrong one that begins with M or W.
test "the widest words are whole beside the widest endings" {
  set_time_limit(120s)
  (id, ending) = each(
    ("long-33", "PARROW"),
    ("long-230", "ANQUET"),
    ("long-246", "EADOW"),
    ("long-42", "INDOW"),
    ("long-18", "RUMBLE"),
  )
  tab = open_page(id)
  expect tab.texts(css(".inked .ending")).has(ending)
  paint(tab, "M", 1, 13)
  for letter in ["M", "W"] {
    tab.click(letter)
    for width in [1280, 390, 320] {
      tab.resize(width, 800)
      expect shows_whole_words(tab)
    }
  }
}
