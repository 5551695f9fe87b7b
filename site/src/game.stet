// What each of the player's gestures means. The sheet has the last word on whether it's allowed.
// `make_move` decides what a move leaves behind, and `settle` when a hint ends. Both are at the
// end.
import extra/undo
import ./hints { Hint }
import ./letters { Letter }
import ./margin { Initial, with_letter, without_letter }
import ./sheet { Refusal, Sheet, is_in_order, is_legal, is_true_of, keeps_its_row }
import ./span { Span }

pub type Selection = nothing | line(Size) | margin(Span)

// Something to tell the player about their last gesture. It takes the place of any hint's words.
pub type Notice = refused(Refusal) | nowhere_to_paint | sorted

pub type Game {
  pub readonly sheet: Sheet,
  pub readonly selection: Selection = :nothing,
  pub readonly notice: Notice? = none,
  // The hint that made the selection. Like the selection, it outlasts a refusal's notice.
  pub readonly hinted: Hint? = none,
  // If the latest move followed a hint, how many rows from the top that hint has the initials of.
  pub readonly vouched_rows: Size = 0,
  history: undo.History<Sheet> = undo.History<Sheet>.new(),
}
  claim if @selection is :line(row) { row < @sheet.lines.size }
  // The rows that a hint names for a letter are the ones that are marked for it.
  claim if @hinted is some(:place(initial)) { @selection == :margin(initial.span) }
  // A refusal changes only the notice, so a hint lasts through any number of them.
  claim every pub method {
    if @notice is some(:refused(_)) { identical(self, Game { ..old self, notice: @notice }) }
  }
  // Only Hint starts a hint, and none outlasts a move.
  claim every pub method except [ask_for_hint] {
    @hinted is none or (@hinted == old @hinted and @sheet == old @sheet)
  }
  // It outlasts every press that leaves the lines, the initials and the mark as they were.
  claim every pub method except [ask_for_hint] {
    if @sheet == old @sheet and @selection == old @selection { @hinted == old @hinted }
  }
  // What a hint vouches for lasts just until the next move, and no move without a hint starts it.
  claim every pub method except [undo] {
    if @sheet == old @sheet {
      @vouched_rows == old @vouched_rows
    } else {
      @vouched_rows == 0 or old @hinted is some(:place(_) | :swap(_, _))
    }
  }
  // No gesture, Undo or Start over changes which page this is, or how much gold it has.
  claim every pub method { @sheet.puzzle == old @sheet.puzzle }
  // Whatever changes the sheet is one move, which one Undo takes back.
  claim every pub method except [undo] {
    if @sheet == old @sheet {
      identical(@history, old @history)
    } else {
      @previous_sheet() == old @sheet
    }
  }
  claim @history.max_steps > 0
  // A won page is locked until Undo or Start over, and nothing on it is marked or complained of.
  claim every pub method except [undo, start_over] {
    if (old @sheet).is_won() { identical(@sheet, old @sheet) }
  }
  claim if @sheet.is_won() {
    @selection == :nothing and @notice is none and @hinted is none
  }

// What asking for these initials has to lead to. The player gets them if they're legal, and is told
// why not if they aren't.
spec fn is_outcome(before: Sheet, letter: Letter, wanted: [Letter?], after: Game) -> Bool {
  if is_legal(wanted, before.puzzle.allowance) {
    after.sheet.margin.letters == wanted and after.notice is none
  } else {
    after.notice is some(:refused(why)) and is_true_of(why, letter, wanted, before.puzzle.allowance)
  }
}

// What asking for a swap has to lead to. The lines change places unless one is inked, and then the
// player is told which.
spec fn is_swap_outcome(before: Sheet, one: Size, other: Size, after: Game) -> Bool {
  (first, second) = (before.lines[one], before.lines[other])
  if first.is_inked or second.is_inked {
    after.notice is some(:refused(:inked(ending)))
      and ((first.is_inked and ending == first.ending)
        or (second.is_inked and ending == second.ending))
  } else {
    after.sheet.lines[one] == second and after.sheet.lines[other] == first and after.notice is none
  }
}

pub fn Game.new(sheet: Sheet) -> Game {
  claim result.sheet == sheet and result.vouched_rows == 0

  var game = Game { sheet }
  game.select(:nothing)
  game
}

pub fn Game.select(edit self, selection: Selection) {
  require if selection is :line(row) { row < @sheet.lines.size }
  claim if selection != :nothing and not @sheet.is_won() { @selection == selection }
  claim identical(self, Game {
    ..old self,
    selection: @selection,
    notice: @notice,
    hinted: @hinted,
  })

  claim @notice is none and (@hinted is none or @selection == old @selection)

  @settle(@sheet, selection)
}

// The first tap picks a line up, and the second says where it goes.
pub fn Game.tap_line(edit self, row: Size) {
  spec before = old @sheet
  claim if not before.is_won() {
    if old @selection is :line(held) {
      is_swap_outcome(before, held, row, self)
    } else if before.lines[row].is_inked {
      @notice == :refused(:inked(before.lines[row].ending))
    } else {
      @selection == :line(row) and @sheet == before
    }
  }

  claim every at, line in before.lines {
    at == row or old @selection == :line(at) or @sheet.lines[at] == line
  }

  claim @sheet.margin == before.margin
  claim if @sheet != before and old @selection is :line(held) and old @hinted == :swap(held, row) {
    @vouched_rows == @sheet.lines.size
  }

  if @sheet.is_won() { return }

  line = @sheet.lines[row]
  if line.is_inked {
    @notice = :refused(:inked(line.ending))
  } else if @selection is :line(other) {
    @swap(other, row)
  } else {
    @select(:line(row))
  }
}

pub fn Game.swap(edit self, one: Size, other: Size) {
  require one < @sheet.lines.size and other < @sheet.lines.size
  spec before = old @sheet
  claim if not before.is_won() { is_swap_outcome(before, one, other, self) }
  claim every row, line in before.lines { row == one or row == other or @sheet.lines[row] == line }
  claim @sheet.margin == before.margin
  claim if @sheet != before
      and (old @hinted == :swap(one, other) or old @hinted == :swap(other, one)) {
    @vouched_rows == @sheet.lines.size
  }

  @make_move(:swap(one, other))
}

pub fn Game.sort(edit self) {
  spec before = old @sheet
  claim if not before.is_won() {
    if is_in_order(before.lines, before) {
      @notice == :refused(:already_in_order)
    } else {
      is_in_order(@sheet.lines, before) and (@sheet.is_won() or @notice == :sorted)
    }
  }

  claim every row, line in before.lines {
    if keeps_its_row(before, row) { @sheet.lines[row] == line }
  }

  claim every letter in Letter.all {
    if before.is_finished(letter) { @sheet.is_finished(letter) }
  }

  claim @sheet.margin == before.margin

  // Only a page with one leaf has a mark afterward, as it does after any move.
  claim if @sheet != before {
    @hinted is none
      and @vouched_rows == 0
      and (@selection == :nothing or before.puzzle.allowance == 1)
  }

  @make_move(:sort)
}

// A tap selects an initial or marks a bare row, and a second tap marks the bare rows in between.
pub fn Game.tap_margin(edit self, row: Size) {
  claim identical(@sheet, old @sheet)

  var span = @span_at(row)
  if @selection is :margin(marked) {
    if marked.has(row) { return @select(:nothing) }

    joined = Span { top: min(marked.top, row), bottom: max(marked.bottom, row) }
    if @initials_in(joined).is_empty() { span = joined }
  }

  @select(:margin(span))
}

// The rows that a drag along the margin takes in. One that starts on an initial, or on rows that
// are already marked, pulls an end of that, unless it just goes over a bare mark from end to end.
pub fn Game.swept(self, from: Size, to: Size) -> Span {
  require from < @sheet.lines.size
  claim never panics

  // It takes in the row where it ends, and none but those that it crossed or had hold of.
  claim result.top <= to <= result.bottom
  claim every row in result.top..=result.bottom {
    min(from, to) <= row <= max(from, to) or is_held_with(self, from, row)
  }

  // From one end of some bare rows to the other, it takes in them all, unless it had hold of a mark
  // on any others.
  spec crossed = Span.between(from, to)
  claim if (every row, it in @sheet.margin.letters { it is none or not crossed.has(row) })
      and (@selection is not :margin(marked) or not marked.has(from) or marked == crossed) {
    result == crossed
  }

  span = @span_at(from)
  if span == Span.between(from, to) and @initials_in(span).is_empty() {
    span
  } else if to < span.top or (from == span.top and to <= span.bottom) {
    Span { top: to, bottom: span.bottom }
  } else if to > span.bottom or from == span.bottom {
    Span { top: span.top, bottom: to }
  } else {
    span
  }
}

// Whether two rows are in one initial or, if the first is bare, in one mark.
spec fn is_held_with(game: Game, from: Size, row: Int) -> Bool {
  if game.sheet.margin.letters[from] is some(letter) {
    game.sheet.margin.letters.get(row) == some(some(letter))
  } else {
    game.selection is :margin(marked) and marked.has(from) and marked.has(row)
  }
}

fn Game.span_at(self, row: Size) -> Span {
  if @sheet.margin.initial_at(row) is some(initial) { return initial.span }
  if @selection is :margin(marked) and marked.has(row) { marked } else { Span.at(row) }
}

pub fn Game.sweep(edit self, from: Size, to: Size) {
  require from < @sheet.lines.size
  spec before = old @sheet
  claim if before.margin.letters[from] is some(pulled) and not before.is_won() {
    wanted =
      with_letter(without_letter(before.margin.letters, pulled), pulled, (old self).swept(from, to))
    is_outcome(before, pulled, wanted, self)
  } else {
    @sheet == before and (before.is_won() or @selection == :margin((old self).swept(from, to)))
  }

  claim @sheet.lines == before.lines

  span = @swept(from, to)
  letter = @sheet.margin.letters[from] else return @select(:margin(span))
  @make_move(:resize(letter, span))
}

pub fn Game.choose(edit self, letter: Letter) {
  // A hinted letter ends up just where the hint said, and its own old rows are never in the way.
  claim if old @hinted is some(:place(hinted)) and hinted.letter == letter {
    @sheet.margin.span_of(letter) == hinted.span
      or @notice is some(:refused(:cut_in_two(_) | :out_of_gold))
  }

  // The hint then vouches for its rows and those above, and for none below.
  claim if old @hinted is some(:place(hinted))
      and hinted.letter == letter
      and @sheet != old @sheet {
    @vouched_rows == hinted.span.bottom + 1
  }

  claim if old @selection is :margin(marked) {
    letters = old @sheet.margin.letters
    was_hinted = old @hinted is some(:place(hinted)) and hinted.letter == letter
    kept = if was_hinted { without_letter(letters, letter) } else { letters }
    is_outcome(old @sheet, letter, with_letter(kept, letter, marked), self)
  }

  claim if old @selection is :line(row) {
    wanted = with_letter(old @sheet.margin.letters, letter, Span { top: row, bottom: row })
    is_outcome(old @sheet, letter, wanted, self)
  }

  claim if old @selection == :nothing and not (old @sheet).is_won() {
    identical(self, Game { ..old self, notice: :nowhere_to_paint })
  }

  claim @sheet.lines == old @sheet.lines

  if @sheet.is_won() { return }

  span = match @selection {
    :margin(marked) => marked
    :line(row) => Span.at(row)
    :nothing => {
      @notice = :nowhere_to_paint
      return
    }
  }

  is_hinted = @hinted is some(:place(initial)) and initial.letter == letter
  @make_move(if is_hinted { :resize(letter, span) } else { :paint(letter, span) })
}

pub fn Game.selected_initials(self) -> List<Initial> {
  if @selection is :margin(span) { @initials_in(span) } else { [] }
}

fn Game.initials_in(self, span: Span) -> List<Initial> {
  claim every letter in Letter.all {
    (any initial in result { initial.letter == letter })
      == any row, it in @sheet.margin.letters { span.has(row) and it == letter }
  }

  initials = @sheet.margin.initials()

  // Where two spans overlap, the lower of their tops is in both.
  prove every it in initials {
    row = max(it.span.top, span.top)
    if row <= it.span.bottom { @sheet.margin.letters[row] == it.letter }
  }

  initials.filter(it => it.span.top <= span.bottom and span.top <= it.span.bottom)
}

// Whether any of this letter's rows are marked.
spec fn is_marked(game: Game, letter: Letter?) -> Bool {
  game.selection is :margin(span)
    and any row, it in game.sheet.margin.letters { span.has(row) and it == letter }
}

pub fn Game.scrape(edit self) {
  spec letters = old @sheet.margin.letters
  claim every row, it in letters {
    @sheet.margin.letters[row] == if is_marked(old self, it) { none } else { it }
  }

  claim @sheet.lines == old @sheet.lines

  initials = @selected_initials()
  prove every it in letters {
    if it is some(letter) {
      is_marked(self, it) == any initial in initials { initial.letter == letter }
    }
  }

  if not initials.is_empty() { @make_move(:scrape(initials)) }
}

// Whether asking for a hint now would give a new one, and not repeat one that still lasts.
pub fn Game.is_hint_new(self) -> Bool { @hinted is none and not @sheet.is_won() }

// A hint selects what it's about, and leaves the move to the player.
pub fn Game.ask_for_hint(edit self) {
  claim identical(@sheet, old @sheet)
  claim @sheet.is_won() or (@hinted is not none and @notice is none)
  claim not @is_hint_new()

  if @sheet.is_won() { return }

  hint = hints.next_hint(@sheet) else panic("a page that can be won has a hint until it is")
  marked: Selection = match hint {
    :dead_end(initial) | :clash(initial) | :place(initial) => :margin(initial.span)
    :swap(row, _) => :line(row)
  }

  @select(marked)
  @hinted = hint
}

pub fn Game.start_over(edit self) {
  claim @sheet.lines == @sheet.puzzle.lines
  claim every letter in @sheet.margin.letters { letter is none }

  @make_move(:start_over)
}

pub fn Game.is_untouched(self) -> Bool { @sheet == Sheet(@sheet.puzzle) }

// The sheet that Undo would bring back.
fn Game.previous_sheet(self) -> Sheet {
  var history = copy @history, sheet = copy @sheet
  history.undo(edit sheet)
  sheet
}

pub fn Game.can_undo(self) -> Bool {
  claim if @previous_sheet() != @sheet { result }

  @history.can_undo()
}

pub fn Game.undo(edit self) {
  claim @sheet == (old self).previous_sheet()
  claim if @sheet == old @sheet { identical(self, old self) } else { @vouched_rows == 0 }

  if not @can_undo() { return }

  var sheet = copy @sheet
  @history.undo(edit sheet)

  // A history keeps its steps private, so no claim can say that they're all moves on this page.
  if sheet.puzzle != @sheet.puzzle { panic("Undo brought back another page") }
  if sheet == @sheet { panic("Undo took back no move") }

  @vouched_rows = 0
  @settle(sheet, :nothing)
}

// What a gesture can ask of the sheet.
type Move =
  | swap(Size, Size)
  | sort
  | paint(Letter, Span)
  | resize(Letter, Span)
  | scrape(List<Initial>)
  | start_over

fn Move.play(self, edit sheet: Sheet) {
  match self {
    :swap(one, other) => sheet.swap(one, other)
    :sort => sheet.sort()
    :paint(letter, span) => sheet.paint(letter, span)
    :resize(letter, span) => sheet.resize(letter, span)
    :scrape(initials) => scrape_all(edit sheet, initials)
    :start_over => sheet = Sheet(sheet.puzzle)
  }
}

fn scrape_all(edit sheet: Sheet, initials: [Initial]) {
  spec letters = sheet.margin.letters
  for done, initial in initials {
    invariant every row, it in letters {
      is_gone = it is some(letter) and any gone in initials[..done] { gone.letter == letter }
      sheet.margin.letters[row] == if is_gone { none } else { it }
    }

    sheet.scrape(initial.letter)
  }
}

// Makes a move, and decides all that it leaves behind.
fn Game.make_move(edit self, move: Move) {
  if @sheet.is_won() and move is not :start_over { return }

  // A move that's refused keeps the selection, so that the player can try something else there.
  var sheet = @sheet
  move.play(edit sheet) catch refusal {
    @notice = :refused(refusal)
    return
  }

  selection: Selection = match move {
    // Choosing the letter that's already there leaves a hint its mark.
    :paint(_, _) if sheet == @sheet and @hinted is not none => @selection

    // The letter may have joined an initial that was already there.
    :paint(letter, _) | :resize(letter, _) =>
      :margin(sheet.margin.span_of(letter) else panic("the letter was just put there"))
    else => :nothing
  }

  if sheet != @sheet {
    // A sort that happens to make a hinted swap hasn't followed the hint.
    @vouched_rows = if move is :sort { 0 } else { @hinted?.rows_vouched_for(@sheet, sheet) else 0 }
    @history.record(@sheet)
  }

  @settle(sheet, selection, notice: if move is :sort { :sorted } else { none })
}

// Nothing else changes the sheet or the selection, or ends a hint.
fn Game.settle(edit self, take sheet: Sheet, selection: Selection, notice: Notice? = none) {
  proved require if selection is :line(row) { row < sheet.lines.size }

  is_won = sheet.is_won()
  marked: Selection = match selection {
    _ if is_won => :nothing

    // If there's only one leaf, its initial has to stand beside every line, so they're all marked
    // whenever nothing else is.
    :nothing if sheet.puzzle.allowance == 1 => :margin(Span.between(0, sheet.lines.size - 1))
    else => selection
  }

  if sheet != @sheet or marked != @selection { @hinted = none }
  @sheet = sheet
  @selection = marked
  @notice = if is_won { none } else { notice }
}
