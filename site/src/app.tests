import test_tabs { BrowserTab, css, open_tab }
import ./art/layout { Layout, letter_frame }
import ./art/pen
import ./art/versals
import ./helpers {
  endings, initials, is_gilded, open_page, paint, read_hint, status, swap, tap_line,
}
import ./span { Span }

with test_tabs

test "the first page is won by one letter, after a wrong one" {
  tab = open_tab("/")
  expect endings(tab) == "RAIN LOW RAVE"
  expect status(tab) == "Choose a letter for lines 1 to 3."
  tab.click("T")
  expect tab.texts(css(".aside")) == ["train", "tlow?", "trave"]
  expect status(tab) == "TLOW isn't in the word list. Swap that line, or change its initial."
  expect tab.count(css(".sketch[data-letter=T]")) == 1 and not is_gilded(tab, "T")
  tab.click("G")
  expect tab.texts(css(".aside")) == ["grain", "glow", "grave"]
  expect status(tab) == "Every line makes a word. The page is finished!"
  expect is_gilded(tab, "G") and tab.count(css(".sketch")) == 0
}

test "the example in README.md works as it's shown" {
  tab = open_tab("/")
  for button in ["B", "Turn the page"] { tab.click(button) }
  expect tab.is_visible("2 leaves of gold left")
  swap(tab, "ROOM", "IELD")
  paint(tab, "W", 1, 2)
  paint(tab, "B", 3, 6)
  expect tab.texts(css(".aside")) == ["wield", "weather", "bridge", "broom", "blade", "blame"]
  expect status(tab) == "Every line makes a word. The page is finished!"
}

test "lines are swapped into groups, and each initial takes one leaf" {
  tab = open_page("3")
  expect tab.texts(css(".slip:has(.flower) .ending")) == ["UILL", "RAGON"]
  expect tab.is_visible("2 leaves of gold left")
  paint(tab, "Q", 1, 3)
  expect tab.is_visible("1 leaf of gold left") and tab.count(css(".leaf.spent")) == 1
  expect not is_gilded(tab, "Q")
  swap(tab, "REAM", "UILT")
  expect endings(tab) == "UILL UILT UEST RAGON REAM AWN"
  expect is_gilded(tab, "Q") and status(tab) == "3 lines still need an initial."
  paint(tab, "D", 4, 5)
  expect status(tab) == "1 line still needs an initial, and the gold is all used."
  paint(tab, "D", 6, 6)
  expect status(tab) == "Every line makes a word. The page is finished!"
}

test "each broken rule is explained, and changes nothing" {
  tab = open_page("4")
  expect tab.texts(css(".inked .ending")) == ["IME", "ALLOW"]
  tab.click("T")
  expect status(tab) == "First mark the margin, beside the lines that the letter is for."
  swap(tab, "OTION", "IME")
  expect status(tab) == "IME is already inked, so it can't move."
  expect endings(tab) == "OTION IME ALLOW ERVE OOSE OAST URSE"

  paint(tab, "T", 2, 3)
  paint(tab, "T", 6, 6)
  expect status(tab) == "T is already on the page, and no initial can be used twice."
  tab.click("C")
  paint(tab, "N", 4, 5)
  expect status(tab) == "There's no gold left. Make an initial taller, or scrape one away."
  expect tab.texts(css(".aside")) == ["", "time", "tallow", "", "", "coast", ""]
}

test "a letter for just the middle line of an initial is refused" {
  tab = open_page("3")
  paint(tab, "Q", 1, 3)
  tab.press("escape")
  tap_line(tab, "REAM")
  tab.click("D")
  expect status(tab) == "That would cut the Q in two."
  expect initials(tab) == "QQQ..." and tab.is_visible("1 leaf of gold left")
}

test "the page doesn't suggest swapping an inked line" {
  tab = open_page("4")
  paint(tab, "D", 2, 3)
  expect status(tab) == "DALLOW isn't in the word list. That line is inked, so change its initial."
}

test "scraping gives the gold back, and Undo and Start over do what they say" {
  tab = open_page("3")
  expect tab.is_disabled("Undo") and tab.is_disabled("Start over")
  expect tab.is_disabled("Scrape away the initial")
  paint(tab, "Q", 1, 1)
  tab.click("Scrape away the initial")
  expect tab.is_visible("2 leaves of gold left") and not is_gilded(tab, "Q")
  tab.click("Undo")
  expect is_gilded(tab, "Q")
  swap(tab, "REAM", "AWN")
  tab.click("Start over")
  expect endings(tab) == "UILL REAM UEST RAGON UILT AWN" and not is_gilded(tab, "Q")
}

test "vines grow round a finished group and go when it's spoiled, and a won page gets a border" {
  tab = open_page("3")
  expect tab.count(css("svg > .vine")) == 0
  paint(tab, "Q", 1, 1)
  expect tab.count(css("svg > .vine")) == 1 and tab.count(css("svg > .vine .petals")) == 2
  expect tab.count(css(".gilded .flake")) > 0
  swap(tab, "UILL", "AWN")
  expect tab.count(css("svg > .vine")) == 0 and tab.count(css(".flake")) == 0

  first = open_page("1")
  first.click("B")
  expect first.count(css("svg > .vine")) == 2
}

test "each hint selects what it's about, so that one more tap follows it" {
  tab = open_page("4")
  paint(tab, "M", 1, 1)
  tab.click("Hint")
  expect status(tab) == "The page can't be finished with M. Scrape it away."
  tab.click("Scrape away the initial")
  paint(tab, "T", 2, 3)
  tab.click("Hint")
  expect status(tab) == "The T should stand beside just lines 1 to 3."
  tab.click("T")
  tab.click("Hint")
  expect status(tab) == "Try N beside lines 4 to 7."
  tab.click("N")
  tab.click("Hint")
  expect status(tab) == "Try swapping OTION with OAST."
  tap_line(tab, "OAST")
  expect is_gilded(tab, "T") and is_gilded(tab, "N")
}

test "a hint names just one of two initials that clash, and scraping it leaves the other" {
  tab = open_page("2")
  paint(tab, "G", 1, 1)
  paint(tab, "W", 4, 4)
  tab.click("Hint")
  expect status(tab) == "These initials can't all stay. Try scraping away the G."
  expect read_hint(tab) == :scrape
  tab.click("Scrape away the initial")
  expect initials(tab) == "...W.."
}

test "a hinted letter moves to the marked rows, and one Undo takes it back" {
  tab = open_page("4")
  paint(tab, "T", 6, 6)
  tab.click("Hint")
  expect status(tab) == "The T should stand beside just lines 1 to 3."
  expect initials(tab) == ".....T."
  tab.click("T")
  expect initials(tab) == "TTT...." and tab.is_visible("1 leaf of gold left")
  expect endings(tab) == "OTION IME ALLOW ERVE OOSE OAST URSE"
  tab.click("Undo")
  expect initials(tab) == ".....T."
}

test "a hinted letter that covers another initial frees its gold" {
  tab = open_page("4")
  paint(tab, "N", 1, 2)
  paint(tab, "T", 5, 7)
  expect tab.is_visible("No gold left")
  tab.click("Hint")
  tab.click("T")
  expect initials(tab) == "TTT...." and tab.is_visible("1 leaf of gold left")
  tab.click("Hint")
  expect status(tab) == "Try N beside lines 4 to 7."
  tab.click("N")
  tab.click("Hint")
  expect status(tab) == "Try swapping OTION with OAST."
  tap_line(tab, "OAST")
  expect status(tab) == "Every line makes a word. The page is finished!"
}

test "with no hint, a letter doesn't move to rows that the player marks" {
  tab = open_page("4")
  paint(tab, "T", 6, 6)
  paint(tab, "T", 1, 3)
  expect status(tab) == "T is already on the page, and no initial can be used twice."
  expect initials(tab) == ".....T."
}

test "once a hint is cleared, its letter joins an initial as usual" {
  tab = open_page("4")
  paint(tab, "T", 6, 6)
  tab.click("Hint")
  tab.press("escape")
  paint(tab, "T", 7, 7)
  expect initials(tab) == ".....TT"
}

test "the gloss lists the letters that each unfinished line takes" {
  tab = open_page("1")
  expect tab.count(css(".gloss")) == 0
  tab.click("Gloss")
  expect tab.texts(css(".gloss")) == ["B D G T", "A B F G P S", "B C D G T"]
  tab.click("D")
  expect tab.texts(css(".gloss")) == ["A B F G P S"]
}

test "the longest page fits the width of a small phone, with the alphabet in reach" {
  tab = open_page("15")
  tab.resize(340, 640)
  tab.click("Gloss")
  expect not tab.overflows_horizontally(css("html"))
    and not tab.overflows_horizontally(css(".slip"))
  last_letter = tab.bounding_box("Z")
  expect last_letter.y + last_letter.height < 640.0
}

test "clicking at random never breaks the page" {
  set_time_limit(120s)
  open_page(each("1", "4")).run_random_steps(60)
}

test "the desk shows the gold and the letters that are used, and an initial has its own shape" {
  tab = open_page("11")
  paint(tab, "S", 11, 12)
  expect tab.is_visible("3 leaves of gold left")
  expect tab.count(css(".leaf")) == 4 and tab.count(css(".leaf.spent")) == 1
  expect tab.attribute(css(".alphabet .used"), "aria-label") == "S"

  frame = letter_frame(Layout { rows: 12 }.panel(Span.between(10, 11)))
  expect tab.attribute(css(".gilded .letter"), "d") == pen.path(versals.strokes(:s), frame)
}

test "the last page is won by an answer that was worked out by hand" {
  tab = open_page("15")
  for (one, other) in [("IELD", "ANDLE"), ("LOG", "UNCH"), ("RIPE", "IELD"), ("RIPE", "LOG")] {
    swap(tab, one, other)
  }

  for (letter, first, last) in [
    ("H", 1, 3), ("W", 4, 6), ("G", 7, 9), ("A", 10, 11), ("S", 12, 14),
  ] {
    paint(tab, letter, first, last)
  }

  expect tab.texts(css(".aside")).join(" ")
    == "handle herald hunch wield winch whistle glaze gripe gasket alone alive slog slate simple"
  expect tab.count(css(".gilded")) == 5 and tab.is_visible("No gold left")
  expect status(tab) == "Every line makes a word. The page is finished!"
}

test "a hinted letter still moves to its rows after a wrong letter and a tap on ink" {
  tab = open_page("4")
  paint(tab, "N", 4, 4)
  paint(tab, "T", 6, 6)
  tab.click("Hint")
  tab.click("R")
  expect status(tab) == "There's no gold left. Make an initial taller, or scrape one away."
  tap_line(tab, "IME")
  expect status(tab) == "IME is already inked, so it can't move."
  tab.click("T")
  expect initials(tab) == "TTTN..."
}

test "after a hinted letter, a line beside it or above it is only to be swapped" {
  tab = open_page("4")
  tab.click("Hint")
  expect status(tab) == "Try T beside lines 1 to 3."
  tab.click("T")
  expect status(tab) == "TOTION isn't in the word list. Swap that line."
  tab.click("Hint")
  tab.click("N")
  expect status(tab) == "TOTION isn't in the word list. Swap that line."
  tab.click("Hint")
  tap_line(tab, "OAST")
  expect status(tab) == "Every line makes a word. The page is finished!"
}

test "with no hint, the advice doesn't give away that an initial is right" {
  tab = open_page("4")
  paint(tab, "T", 1, 3)
  expect status(tab) == "TOTION isn't in the word list. Swap that line, or change its initial."
}

test "a hint's advice outlasts a mark and a refusal, but not a move, Undo or a reload" {
  tab = open_page("4")
  for key in ["?", "t", "?", "n", "escape", "x", "escape"] { tab.press(key) }
  expect status(tab) == "TOTION isn't in the word list. Swap that line."
  match each(0..3) {
    0 => swap(tab, "ERVE", "OOSE")
    1 => tab.click("Undo")
    else => tab.reload()
  }

  expect status(tab) == "TOTION isn't in the word list. Swap that line, or change its initial."
}
