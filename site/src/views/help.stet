import widgets/dialog
import widgets/shortcuts
import ../keys
import ./contents { Heading }
import ./initials { Tile }

pub view Help(on.close) {
  <dialog.Dialog class="scroll help light" aria-label="How to play" on.close={on.close()}>
    <Heading title="How to play" on.close={on.close()}/>
    <div class="example">
      <Tile letter={:g}/>
      <p class="words">"RAIN"<br/>"LOW"<br/>"RAVE"</p>
      <p>
        "Each line is a word without its first letter. One tall initial can begin several lines at "
        "once, and takes just one leaf of gold. Give every line its letter with the gold that you have."
      </p>
    </div>
    <div class="columns">
      <section>
        <h3>"Moves"</h3>
        <ul>
          <li>"To swap two lines, drag one onto the other, or tap both."</li>
          <li>
            "To add an initial, drag along the margin, or tap its first and last rows. Then choose a letter."
          </li>
          <li>"To resize an initial, drag its top or bottom row."</li>
          <li>
            "If you're stuck, Gloss lists the letters that each ending takes, but costs the seal."
          </li>
        </ul>
      </section>
      <section>
        <h3>"Rules"</h3>
        <ul>
          <li>
            "Each line has to make a built-in word with its initial. Any such words will win."
          </li>
          <li>"No letter can be an initial twice."</li>
          <li>"Inked lines, which are black, never move."</li>
          <li>
            "Sort puts the lines in order from A to Z, going round inked lines and gilded groups. It "
            "never costs the seal."
          </li>
          <li>"An ending with a red flower takes only one letter."</li>
        </ul>
      </section>
    </div>
    <div class="columns">
      <section>
        <h3>"Seals"</h3>
        <ul>
          <li>"Win a page with no Hint and no Gloss to earn a wax seal."</li>
          <li>
            "One hint, or one look at the gloss, gives up that page's seal for good. Undo, Start over "
            "and reloading don't take it back."
          </li>
          <li>"A page's first win fixes its result. Playing again never changes it."</li>
        </ul>
      </section>
      <section>
        <h3>"Streaks"</h3>
        <ul>
          <li>
            "Win each day's page by midnight on its date, by your own clock, to keep up a streak. "
            "Help makes no difference."
          </li>
          <li>
            "A missed day ends the streak. You can still play it from the calendar, but that won't "
            "mend it."
          </li>
        </ul>
      </section>
    </div>
    <section class="wide-only">
      <h3>"Keys"</h3>
      <p>
        "Tab goes to the rows, the arrows move about them, Enter taps, and typing a letter chooses it."
      </p>
      <shortcuts.Sheet commands={keys.commands}/>
    </section>
  </dialog.Dialog>
}
