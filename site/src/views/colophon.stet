import icons { Icon }
import ../folio { Folio, Length }
import ../sheet { Sheet }
import ../shelf
import ../streak { Streak }
import ../today
import ../wording
import ./initials { Tile }
import ./seal { Seal }

// This takes the alphabet's place when the page is won. It gives the result, and offers the next thing to play.
pub view Colophon(open: Folio, sheet: Sheet, on.calendar) {
  live unfinished = shelf.so_far.unfinished_pages().filter(page => page != open)
  live next: Folio? = if open is :bound(_) and not @unfinished.is_empty() {
    open.next() else @unfinished[0]
  } else {
    none
  }

  live length: Length = if open is :loose(same, _) { same } else { :middling }

  <div class="colophon">
    <div class="honors">
      <div class="won" aria-hidden="true">
        for initial in sheet.margin.initials() { <Tile letter={initial.letter}/> }
      </div>
      <div class="verdict">
        if shelf.so_far.has_seal(open) { <Seal/> }
        <p class="result">{wording.verdict(shelf.so_far.result_of(open))}</p>
      </div>
    </div>
    if open is :daily(_) { <StreakLine/> }
    if open is :bound(_) and @unfinished.is_empty() {
      <p>"Here ends the book. You have illuminated every page."</p>
    }
    <div class="offers">
      if @next is some(page) {
        <button class="onward" autofocus on.click={shelf.turn_to(page)}>
          "Turn the page"<Icon name={icons.arrow_right}/>
        </button>
      } else {
        <button class="onward" autofocus on.click={shelf.draw_loose_leaf(@length)}>
          "Take a loose leaf"<Icon name={icons.arrow_right}/>
        </button>
      }
      if open is :daily(_) {
        <button on.click={on.calendar()}><Icon name={icons.calendar_days}/>"See the calendar"</button>
      }
    </div>
  </div>
}

pub view StreakLine() {
  live now = today.watch()

  <p class="streak">{wording.streak_and_best(Streak.of(shelf.so_far, @now.date))}</p>
}
