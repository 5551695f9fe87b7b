import widgets/dialog
import widgets/shortcuts
import ../keys
import ./contents { Heading }
import ./initials { Tile }

pub view Help(on.close) {
  <dialog.Dialog class="scroll help light" aria-label="How to play" on.close={on.close()}>
    <Heading title="How to play" on.close={on.close()}/>
    <div class="example">
      <Tile letter={:g}/>
      <p class="words">"RAIN"<br/>"LOW"<br/>"RAVE"</p>
      <p>
        "Each line is a word without its first letter. One tall initial can begin several lines at "
        "once, and takes just one leaf of gold. Give every line its letter with the gold that you have."
      </p>
    </div>
    <div class="columns">
      <section>
        <h3>"Moves"</h3>
        <ul>
          <li>"To swap two lines, drag one onto the other, or tap both."</li>
          <li>
            "To add an initial, drag along the margin, or tap its first and last rows. Then choose a letter."
          </li>
          <li>"To resize an initial, drag its top or bottom row."</li>
          <li>"If you're stuck, Gloss lists the letters that each ending takes."</li>
        </ul>
      </section>
      <section>
        <h3>"Rules"</h3>
        <ul>
          <li>
            "Each line has to make a built-in word with its initial. Any such words will win."
          </li>
          <li>"No letter can be an initial twice."</li>
          <li>"Inked lines, which are black, never move."</li>
          <li>"An ending with a red flower takes only one letter."</li>
        </ul>
      </section>
    </div>
    <section class="wide-only">
      <h3>"Keys"</h3>
      <p>
        "Tab goes to the rows, the arrows move about them, Enter taps, and typing a letter chooses it."
      </p>
      <shortcuts.Sheet commands={keys.commands}/>
    </section>
  </dialog.Dialog>
}
