// Saved text for the tests to start from. Its format is written out by hand, so that a change to
// the game's own can't go unnoticed.
import ./folio { Folio }
import ./solver

// A page's work, as its lines with their initials in small letters, and whether that wins it.
pub data Kept { id: Text, words: Text, winners: List<Text> = [] }

pub const kept_pages: List<Kept> = [
  Kept { id: "1", words: "bRAIN bLOW bRAVE", winners: ["b"] },
  Kept { id: "3", words: "qUILL qUILT .UEST .RAGON .REAM .AWN" },
  Kept {
    id: "2027-01-08",
    words: ".ENSE xNIGHT xNACK .UNCH .ILLOW .IMBER .LIGHT .LANT .HALE .ICKET .NOB",
  },
  Kept {
    id: "short-5",
    words: "pLUMP pENCE pOUNCE dOOM dRAB wRIT wASTE wISDOM",
    winners: ["p", "d", "w"],
  },
  Kept { id: "4", words: "tOAST tIME tALLOW nERVE nOOSE nOTION nURSE", winners: ["t", "n"] },
]

pub fn Kept.work_entry(self) -> Text {
  rows = @words.words().list().map(word => {
    letter = if word.starts_with(".") { "" } else { `,"letter":"` + word[..1] + `"` }
    `{"ending":"` + word[1..] + `"` + letter + "}"
  })

  "\"{@id}\":[{rows.join(",")}]"
}

pub fn Kept.win_entry(self) -> Text { "\"{@id}\":[\"{@winners.join(`","`)}\"]" }

pub fn intact_text() -> Text {
  work = kept_pages.map(page => page.work_entry())
  wins = kept_pages.filter(page => not page.winners.is_empty()).map(page => page.win_entry())
  `{"work":{` + work.join(",") + `},"winning_initials":{` + wins.join(",") + "}}"
}

pub const record_entries: List<Text> = [
  `"1":{"page":"1","hints":0,"had_gloss":false,"won_on":"2027-02-27"}`,
  `"3":{"page":"3","hints":2,"had_gloss":false}`,
  `"2027-01-08":{"page":"2027-01-08","hints":0,"had_gloss":true}`,
  `"4":{"page":"4","hints":1,"had_gloss":true,"won_on":"2027-02-28"}`,
]

// The same, with help and results. The loose leaf was won before they were kept.
pub fn text_with_records() -> Text {
  records = `"records":{` + record_entries.join(",") + "},"
  intact_text().replace(`"winning_initials"`, records + `"winning_initials"`)
}

// What the game saved before there were results, if these pages were won and then started over.
pub fn old_wins(ids: [Text]) -> Text {
  entries = ids.map(id => {
    puzzle = Folio.read(id)?.entry().puzzle else panic("that's a page")
    winners = solver.answers(puzzle)[0].groups.map(group => Text(group.letter.name))
    Kept { id, words: "", winners }.win_entry()
  })

  `{"work":{},"winning_initials":{` + entries.join(",") + "}}"
}
