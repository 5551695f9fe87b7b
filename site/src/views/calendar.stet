import icons { Icon }
import time
import widgets/dialog
import ../month { Standing }
import ../shelf
import ../today
import ./colophon { StreakLine }
import ./contents { Heading }
import ./seal { Seal }

const weekdays: List<Text> = [
  "Monday", "Tuesday", "Wednesday", "Thursday", "Friday", "Saturday", "Sunday",
]

pub view Calendar(on.close) {
  live now = today.watch()
  var shown = today.read().year_month()
  live is_latest = @shown >= @now.date.year_month()

  fn turn(months: Int) {
    @shown = @shown.plus_months(months) else return

    // A button that's disabled can't keep the focus.
    if @is_latest { Window.focus("previous-month") }
  }

  <dialog.Dialog class="scroll calendar light" aria-label="Calendar" on.close={on.close()}>
    <Heading title="Calendar" on.close={on.close()}/>
    <StreakLine/>
    <div class="months">
      <button
        id="previous-month"
        class="ghost icon"
        aria-label="Previous month"
        on.click={turn(-1)}
      >
        <Icon name={icons.chevron_left}/>
      </button>
      <h3 id="month" aria-live="polite">"{month.name(@shown.month)} {@shown.year}"</h3>
      <button class="ghost icon" aria-label="Next month" disabled={@is_latest} on.click={turn(1)}>
        <Icon name={icons.chevron_right}/>
      </button>
    </div>
    <table aria-labelledby="month">
      <thead>
        <tr>
          for weekday in weekdays { <th scope="col" abbr={weekday}>{weekday[..3]}</th> }
        </tr>
      </thead>
      <tbody>
        for row, week in month.weeks(@shown) key row {
          <tr>
            for column, cell in week key column {
              <td>
                if cell is some(date) {
                  <Day date={date} now={@now.date} on.follow={on.close()}/>
                }
              </td>
            }
          </tr>
        }
      </tbody>
    </table>
    <ul class="legend" aria-hidden="true">
      for standing in Standing.all[1..] { <li><Badge standing={standing}/>{standing.label}</li> }
      <li><Seal/>"unaided"</li>
    </ul>
  </dialog.Dialog>
}

view Day(date: time.Date, now: time.Date, on.follow) {
  live standing = Standing.of(shelf.so_far, date)
  live has_seal = shelf.so_far.has_seal(:daily(date))
  live seal_note = if @has_seal { ", with a wax seal" } else { "" }

  if date <= now {
    <a
      class="day {@standing.name}"
      href="?page={date}"
      aria-label="{month.name(date.month)} {date.day}, {@standing.label}{@seal_note}"
      aria-current={if date == now { "date" }}
      on.click={on.follow()}
    >
      "{date.day}"
      <span class="marks">
        <Badge standing={@standing}/>if @has_seal { <Seal/> }
      </span>
    </a>
  } else {
    <span class="day later">
      "{date.day}"
      <span class="marks">
        if @has_seal { <Seal/> }
      </span>
    </span>
  }
}

// Each has a shape of its own, so that none depends on color.
view Badge(standing: Standing) {
  match standing {
    :untouched => {}
    :begun => <Icon name={icons.feather}/>
    :finished => <Icon name={icons.check}/>
    :on_time => <span class="star"><Icon name={icons.star}/></span>
  }
}
