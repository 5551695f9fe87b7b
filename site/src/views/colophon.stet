import browser
import icons { Icon }
import ../copier { Copier }
import ../folio { Folio, Length }
import ../navigation
import ../sharing
import ../sheet { Sheet }
import ../shelf
import ../streak { Streak }
import ../today
import ../wording
import ./initials { Tile }
import ./seal { Seal }

// This takes the alphabet's place when the page is won. It gives the result, and offers the next
// thing to play.
pub view Colophon(open: Folio, sheet: Sheet, on.calendar, on.copy: Bool) {
  live unfinished = shelf.so_far.unfinished_pages().filter(page => page != open)
  live next: Folio? = if open is :bound(_) and not @unfinished.is_empty() {
    open.next() else @unfinished[0]
  } else {
    none
  }

  live length: Length = if open is :loose(same, _) { same } else { :middling }
  var uncopied: Text? = none  // What the browser wouldn't copy.

  action copy_result() {
    skip if running

    site = window.location.href.cut('#').0.cut('?').0
    message = sharing.message(shelf.so_far, open, today.read(), site)
    was_copied = (await Copier.write(message)) is :copied
    @uncopied = if was_copied { none } else { message }
    await on.copy(was_copied)
  }

  <div class="colophon">
    <div class="honors">
      <div class="won" aria-hidden="true">
        for initial in sheet.margin.initials() { <Tile letter={initial.letter}/> }
      </div>
      <div class="verdict">
        if shelf.so_far.has_seal(open) { <Seal/> }
        <p class="result">{wording.verdict(shelf.so_far.result_of(open))}</p>
      </div>
    </div>
    if open is :daily(_) { <StreakLine/> }
    if open is :bound(_) and @unfinished.is_empty() {
      <p>"Here ends the book. You have illuminated every page."</p>
    }
    if @uncopied is some(message) {
      <label class="by-hand">
        "This browser wouldn't copy it, so here it is to copy by hand."
        <textarea readonly autofocus rows="3" value={message} on.focus={select_all()}></textarea>
      </label>
    }
    <div class="offers">
      if @next is some(page) {
        <button class="onward" autofocus on.click={navigation.turn_to(page)}>
          "Turn the page"<Icon name={icons.arrow_right}/>
        </button>
      } else {
        <button class="onward" autofocus on.click={navigation.draw_loose_leaf(@length)}>
          "Take a loose leaf"<Icon name={icons.arrow_right}/>
        </button>
      }
      <button on.click={copy_result()}><Icon name={icons.clipboard_copy}/>"Copy result"</button>
      if open is :daily(_) {
        <button on.click={on.calendar()}>
          <Icon name={icons.calendar_days}/>"See the calendar"
        </button>
      }
    </div>
  </div>
}

fn select_all() {
  if document.query_selector("textarea") is some(field) { field.select() }
}

pub view StreakLine() {
  live now = today.watch()

  <p class="streak">{wording.streak_and_best(Streak.of(shelf.so_far, @now.date))}</p>
}
