// What Copy result copies.
import time
import ./folio { Folio }
import ./progress { Progress }
import ./streak { Streak }
import ./wording

// `site` is the page's whole address, without its query.
pub fn message(progress: Progress, page: Folio, today: time.Date, site: Str) -> Text {
  verdict = wording.verdict(progress.result_of(page))
  boast = if page == :daily(today) {
    "{verdict}. {wording.streak(Streak.of(progress, today))}"
  } else {
    verdict
  }

  "One Golden Initial, {page.caption()}\n{boast}\n{site}?page={page.id()}"
}
