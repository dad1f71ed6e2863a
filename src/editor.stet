// A passage with a cursor in it, and what the player can do there.
import ./counting { Span }
import ./hints
import ./judging { Side, Verdict }
import ./numbers { Number }
import ./paragraph { Change, Paragraph }
import ./passage { Passage }
import ./respelling
import ./tidying

// The selection lies between `anchor` and `cursor`, which are positions in paragraph `side`.
pub type Editor {
  pub readonly passage: Passage,
  pub readonly side: Side = 0,
  pub readonly cursor: Size = 0,
  // The passage as it would be with the hint that's on offer.
  pub readonly hint: Passage? = none,
  anchor: Size = 0,
  past: List<Frozen<Version>> = [],
  undone: List<Frozen<Version>> = [],
  // Whether the last change was part of a word, which the next letter joins in one undo step.
  is_typing: Bool = false,
  // The verdicts before the last change, to show what it did to the counts.
  earlier_verdicts: List<Verdict> = [],
}
  // A hint is on offer only for the text as it is now.
  claim if @hint is some(offered) { hints.is_hint_for(offered, @passage) }

  // There's never one for a passage that has an unchecked count.
  claim @hint is none or @passage.unchecked.size == 0

  // No command changes what's locked, apart from those whose job that is.
  claim every pub method except [toggle_lock, undo, redo, start_over] {
    @passage.has_locks_of(old @passage)
  }

  // Even those leave the level's locks on. A restart has a claim of its own.
  claim every pub method except [start_over] {
    if (old self).is_one_level() {
      @is_one_level() and @passage.has_level_locks_of((old @passage).paragraphs)
    }
  }

// All the versions that undo and redo can bring back have the level's locks as they are now.
pub spec fn Editor.is_one_level(self) -> Bool {
  (every version in @past { @passage.has_level_locks_of(version.paragraphs) })
    and every version in @undone { @passage.has_level_locks_of(version.paragraphs) }
}

data Version { paragraphs: [Paragraph; 2], side: Side, cursor: Size }

pub table Refusal   | message: Str {
  locked            | "That would change locked text, which is underlined."
  nothing_to_lock   | "There's no word of your own here to lock or unlock."
  no_claim          | "Put the cursor on a claim first. Tab goes to the next one."
  already_true      | "That claim is true already."
  out_of_range      | "The numbers go no further that way."
  cannot_respell    | "That number can't go there without changing locked text, or how the claim reads."
  nothing_to_undo   | "There's nothing to undo."
  nothing_to_redo   | "There's nothing to redo."
  nothing_to_settle | "There's no false claim to settle."
  unchecked_count   | "The search can't run while a count is not checked. Reword or remove it."
  nothing_nearby    | "No nearby numbers fit. Other wording, or fewer locks, may do it."
  gave_up           | "The search reached its limit and stopped. There may still be an answer."
}

pub type Motion = left | right | word_left | word_right | start | end

pub fn Editor.new(take start: Passage) -> Editor {
  claim result.is_one_level()

  cursor = first_free_position(start)
  Editor { passage: start, cursor, anchor: cursor }
}

pub fn Editor.current(self) -> read Paragraph { @passage.paragraphs[@side] }

pub fn Editor.selection(self) -> Span { span_between(@anchor, @cursor) }

// Returns the position, among the verdicts, of the claim that the cursor is in or touching.
pub fn Editor.claim_at_cursor(self) -> Size? {
  @passage.verdicts.find_where(verdict => {
    verdict.side == @side and verdict.said.number.start <= @cursor <= verdict.said.noun.end
  })
}

// The same, among the unchecked counts.
pub fn Editor.unchecked_at_cursor(self) -> Size? {
  @passage.unchecked.find_where(count => {
    count.side == @side and count.span.start <= @cursor <= count.span.end
  })
}

// Selects the number of the next claim or the previous one, going round at the ends.
pub fn Editor.select_number(edit self, is_forward: Bool) {
  verdicts = @passage.verdicts
  if verdicts.is_empty() { return }
  passed = verdicts.count(verdict => (verdict.side, verdict.said.number.start) < (@side, @cursor))
  wanted = if is_forward { passed } else { (@claim_at_cursor() else passed) - 1 }
  @select_number_of(wanted.floor_mod(verdicts.size))
}

fn Editor.select_number_of(edit self, at: Size) {
  target = @passage.verdicts[at]
  @move_to(target.side, target.said.number.start)
  @move_to(target.side, target.said.number.end, is_selecting: true)
}

pub fn Editor.move_to(edit self, side: Side, position: Size, is_selecting: Bool = false) {
  require position <= @passage.paragraphs[side].glyphs.size

  if not is_selecting or side != @side { @anchor = position }
  (@side, @cursor, @is_typing) = (side, position, false)
}

pub fn Editor.move(edit self, motion: Motion, is_selecting: Bool = false) {
  selected = @selection()
  position = match motion {
    :left if not is_selecting and not selected.is_empty() => selected.start
    :right if not is_selecting and not selected.is_empty() => selected.end
    else => @destination(motion)
  }

  @move_to(@side, position, is_selecting)
}

// Types or pastes over the selection. Next to a locked word, it adds a space to keep the two apart.
pub fn Editor.insert(edit self, text: Str) {
  typed = paragraph.visible(text)
  if typed.is_empty() { return }
  span = @selection()
  for (before, after) in [("", ""), (" ", ""), ("", " "), (" ", " ")] {
    padded = before.char_list() + copy typed + after.char_list()
    if @current().changed([Change { span, text: padded }]) is some(changed) {
      is_letter = typed.size == 1 and typed[0] != ' '
      @rewrite(
        changed,
        span.start + padded.size - after.size,
        joins_last_step: is_letter and @is_typing,
      )
      @is_typing = is_letter
      return
    }
  }

  fail Refusal.locked
}

// Deletes the selection, or else as far as the motion would go.
pub fn Editor.delete(edit self, motion: Motion) {
  span = if @anchor != @cursor { @selection() } else { span_between(@cursor, @destination(motion)) }
  if span.is_empty() { return }
  @rewrite(@current().changed([Change { span, text: [] }]) else fail Refusal.locked, span.start)
}

// Spells out what the text counts now in the claim at the cursor, which may well change that count.
pub fn Editor.correct(edit self) {
  at = @claim_at_cursor() else fail Refusal.no_claim
  if @passage.verdicts[at].is_true() { fail Refusal.already_true }
  @renumber(at, @passage.verdicts[at].actual)
}

// Adds `step` to the number of the claim at the cursor.
pub fn Editor.nudge(edit self, step: Int) {
  at = @claim_at_cursor() else fail Refusal.no_claim
  @renumber(at, @passage.verdicts[at].said.stated + step)
}

fn Editor.renumber(edit self, at: Size, value: Int) {
  if @current().has_lock(@passage.verdicts[at].said.number) { fail Refusal.locked }
  var values = @passage.verdicts.map(verdict => verdict.said.stated)
  values[at] = Number.of(value) else fail Refusal.out_of_range
  @commit(respelling.renumbered(@passage, values) else fail Refusal.cannot_respell)
  @select_number_of(at)
}

// Takes the stray spaces out of both paragraphs in one undo step, and returns how many there were.
pub fn Editor.tidy(edit self) -> Int {
  // Nothing but spaces goes, and no two words are joined.
  claim every side: Side {
    tidying.outline(@passage.paragraphs[side].glyphs)
      == tidying.outline((old @passage).paragraphs[side].glyphs)
  }

  claim result == (old self).size() - @size()
  claim if result == 0 { identical(self, Editor { ..old self, anchor: old @cursor }) }
  claim if result != 0 { @past == old @past + [(old self).version()] }

  tidied = [tidying.of(@passage.paragraphs[0]), tidying.of(@passage.paragraphs[1])]
  removed = tidied[0].removed_count() + tidied[1].removed_count()
  if removed > 0 {
    @commit(Passage([tidied[0].paragraph, tidied[1].paragraph]))
    @move_to(@side, tidied[@side].place_of(@cursor))
  }

  @anchor = @cursor
  removed
}

spec fn Editor.size(self) -> Int {
  @passage.paragraphs[0].glyphs.size + @passage.paragraphs[1].glyphs.size
}

// Locks or unlocks the selection, or else the word at the cursor.
pub fn Editor.toggle_lock(edit self) {
  claim @passage.texts() == (old @passage).texts()
  claim @passage.has_level_locks_of((old @passage).paragraphs)

  span = if @anchor != @cursor {
    @selection()
  } else {
    counting.words(@current().chars()).first_where(word => word.start <= @cursor <= word.end)
      else fail Refusal.nothing_to_lock
  }

  @rewrite(@current().with_lock_toggled(span) else fail Refusal.nothing_to_lock, @cursor)
}

// Looks for a hint, and offers it without changing the passage.
pub fn Editor.find_hint(edit self, max_steps: Int = hints.usual_steps) {
  claim @passage == old @passage

  if not @passage.unchecked.is_empty() { fail Refusal.unchecked_count }
  if @passage.verdicts.all(verdict => verdict.is_true()) { fail Refusal.nothing_to_settle }
  match hints.search(@passage, max_steps) {
    :found(settled) => @hint = settled
    :nothing_nearby => fail Refusal.nothing_nearby
    :gave_up => fail Refusal.gave_up
  }
}

pub fn Editor.take_hint(edit self) {
  claim @passage == ((old @hint) else old @passage)

  settled = @hint.take() else return
  @commit(settled)
  @move_to(@side, @current().glyphs.size)
}

pub fn Editor.leave_hint(edit self) { @hint = none }

// Returns what the screen shows, which is the hint while there's one on offer.
pub fn Editor.shown(self) -> read Passage {
  if @hint is some(settled) { settled } else { @passage }
}

// Returns the position, among the verdicts, of the first claim in this paragraph that the hint
// would change.
pub fn Editor.first_hinted(self, side: Side) -> Size? {
  settled = try @hint
  for at, verdict in settled.verdicts {
    if verdict.side == side and verdict.said.stated != @passage.verdicts[at].said.stated {
      return at
    }
  }

  none
}

// Replaces the whole passage, in a step that can be undone.
pub fn Editor.start_over(edit self, take start: Passage) {
  claim if (old self).is_one_level() and start.has_level_locks_of((old @passage).paragraphs) {
    @is_one_level()
  }

  claim @passage == start

  @commit(start)
  @earlier_verdicts.clear()
  @move_to(0, first_free_position(@passage))
}

pub fn Editor.undo(edit self) {
  claim if (old @past).last() is some(last) { succeeds and @version() == last }

  version = @past.pop() else fail Refusal.nothing_to_undo
  @undone.push(@version())
  @restore(version)
}

pub fn Editor.redo(edit self) {
  version = @undone.pop() else fail Refusal.nothing_to_redo
  @past.push(@version())
  @restore(version)
}

// Returns how far the last change moved this claim's count, or 0 if it added or removed a claim.
pub fn Editor.drift(self, at: Size) -> Int {
  if @earlier_verdicts.size != @passage.verdicts.size { return 0 }
  (was, now) = (@earlier_verdicts[at], @passage.verdicts[at])
  if was.said.measure == now.said.measure { now.actual - was.actual } else { 0 }
}

fn Editor.rewrite(edit self, take changed: Paragraph, cursor: Size, joins_last_step: Bool = false) {
  claim @passage.paragraphs[old @side] == old changed
  claim @passage.paragraphs[1 - old @side] == (old @passage).paragraphs[1 - old @side]
  claim if (old self).is_one_level() and @passage.has_level_locks_of((old @passage).paragraphs) {
    @is_one_level()
  }

  next = @passage.with_paragraph(@side, changed)
  if joins_last_step { @show(next) } else { @commit(next) }
  @move_to(@side, cursor)
}

// Starts a new undo step. The caller has to move the cursor afterward.
fn Editor.commit(edit self, take next: Passage) {
  @past.push(@version())
  @undone.clear()
  @show(next)
}

fn Editor.show(edit self, take next: Passage) {
  @hint = none
  @earlier_verdicts = replace(edit @passage, next).verdicts
}

fn Editor.version(self) -> Frozen<Version> {
  Frozen.of(Version { paragraphs: @passage.paragraphs, side: @side, cursor: @cursor })
}

fn Editor.restore(edit self, version: Frozen<Version>) {
  @show(Passage(version.paragraphs))
  @move_to(version.side, version.cursor)
}

// A letter and the accents after it are passed in one step.
fn Editor.destination(self, motion: Motion) -> Size {
  text = @current().chars()
  match motion {
    :left => text[..@cursor].find_last_where(char => not counting.is_mark(char)) else 0
    :right => {
      var position = min(@cursor + 1, text.size)
      while position < text.size and counting.is_mark(text[position]) { position += 1 }
      position
    }
    :word_left => counting.words(text).last_where(word => word.start < @cursor)?.start else 0
    :word_right => counting.words(text).first_where(word => word.end > @cursor)?.end else text.size
    :start => 0
    :end => text.size
  }
}

fn first_free_position(start: Passage) -> Size {
  start.paragraphs[0].glyphs.find_where(glyph => glyph.char != ' ' and not glyph.is_locked()) else 0
}

fn span_between(one: Size, other: Size) -> Span {
  Span { start: min(one, other), end: max(one, other) }
}
