// What Copy result copies.
import time
import ./folio { Folio }
import ./progress { Progress }
import ./streak { Streak }
import ./wording

// `site` is the page's whole address, without its query.
pub fn message(progress: Progress, page: Folio, today: time.Date, site: Str) -> Text {
  verdict = wording.verdict(progress.result_of(page))
  boast = if page == :daily(today) {
    "{verdict}. {wording.streak(Streak.of(progress, today))}"
  } else {
    verdict
  }

  "One Golden Initial, {page.caption()}\n{boast}\n{site}?page={page.id()}"
}

// Two players with the same result and streak copy the same text, whatever their initials and
// words.
pub proof fn gives_no_work_away(
  one: Progress,
  other: Progress,
  page: Folio,
  today: time.Date,
  site: Str,
) {
  claim if one.result_of(page) == other.result_of(page)
      and Streak.of(one, today) == Streak.of(other, today) {
    message(one, page, today, site) == message(other, page, today, site)
  }
}
