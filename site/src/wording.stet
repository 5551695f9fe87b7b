// What the page says to the player.
import ./game { Game, Notice }
import ./hints { Hint }
import ./record { Record }
import ./sheet { Sheet }
import ./span { Span }
import ./streak { Streak }

pub fn status(game: Game) -> Text {
  if game.notice is some(notice) { return explain(notice) }
  if game.hinted is some(hint) { return advise(hint, game.sheet) }

  match game.selection {
    :line(row) => "Choose the line that {game.sheet.lines[row].ending} should change places with."
    :margin(span) if game.selected_initials().is_empty() => invite(span)
    else => progress(game.sheet, game.vouched_rows)
  }
}

fn invite(span: Span) -> Text {
  if span.height() == 1 {
    "Choose a letter for {span.in_words()}, or mark another row to make it taller."
  } else {
    "Choose a letter for {span.in_words()}."
  }
}

fn explain(notice: Notice) -> Text {
  match notice {
    :sorted => "Sorted from A to Z."
    :nowhere_to_paint => "First mark the margin, beside the lines that the letter is for."
    :refused(:inked(ending)) => "{ending} is already inked, so it can't move."
    :refused(:used_twice(letter)) =>
      "{letter.capital()} is already on the page, and no initial can be used twice."
    :refused(:cut_in_two(letter)) => "That would cut the {letter.capital()} in two."
    :refused(:out_of_gold) => "There's no gold left. Make an initial taller, or scrape one away."
    :refused(:already_in_order) => "The lines are already in order."
  }
}

fn advise(hint: Hint, sheet: Sheet) -> Text {
  match hint {
    :dead_end(it) => "The page can't be finished with {it.letter.capital()}. Scrape it away."
    :clash(it) => "These initials can't all stay. Try scraping away the {it.letter.capital()}."
    :place(it) if sheet.margin.letters.has(it.letter) =>
      "The {it.letter.capital()} should stand beside just {it.span.in_words()}."
    :place(it) => "Try {it.letter.capital()} beside {it.span.in_words()}."
    :swap(one, other) => "Try swapping {sheet.lines[one].ending} with {sheet.lines[other].ending}."
  }
}

fn progress(sheet: Sheet, vouched_rows: Size) -> Text {
  if sheet.is_won() { return "Every line makes a word. The page is finished!" }

  for row in 0..sheet.lines.size {
    if word_at(sheet, row) is some(word) and not sheet.reads(row) {
      remedy = if sheet.lines[row].is_inked {
        "That line is inked, so change its initial."
      } else if row < vouched_rows {
        "Swap that line."
      } else {
        "Swap that line, or change its initial."
      }

      return "{word} isn't in the word list. {remedy}"
    }
  }

  bare = sheet.margin.letters.count(letter => letter is none)
  if bare == sheet.lines.size {
    return "Mark the margin beside some lines, then choose a letter."
  }

  needing = bare.with_noun("line still needs", "lines still need")
  if sheet.gold_left() == 0 {
    "{needing} an initial, and the gold is all used."
  } else {
    "{needing} an initial."
  }
}

// What a row spells with its initial, whether or not that's a word.
pub fn word_at(sheet: Sheet, row: Size) -> Text? {
  letter = try sheet.margin.letters[row]
  letter.capital() + sheet.lines[row].ending
}

pub fn gold(sheet: Sheet) -> Text {
  if sheet.gold_left() == 0 { return "No gold left" }
  "{sheet.gold_left().with_noun("leaf", "leaves")} of gold left"
}

pub fn verdict(won: Record?) -> Text {
  record = won else return "Finished"
  hints = record.hints.with_noun("hint", "hints")
  match (record.hints, record.had_gloss) {
    (0, false) => "Unaided"
    (0, true) => "With the gloss"
    (_, false) => "With {hints}"
    (_, true) => "With {hints} and the gloss"
  }
}

pub fn streak(run: Streak) -> Text { "Streak: {in_days(run.days)}." }

pub fn streak_and_best(run: Streak) -> Text { "{streak(run)} Best: {in_days(run.best)}." }

fn in_days(count: Int) -> Text { count.with_noun("day", "days") }
