// A passage with a cursor in it, and what the player can do there.
import ./counting { Span }
import ./judging { Side }
import ./paragraph { Change, Paragraph }
import ./passage { Passage }

// The selection lies between `anchor` and `cursor`, which are positions in paragraph `side`.
pub type Editor {
  pub readonly passage: Passage,
  pub readonly side: Side = 0,
  pub readonly cursor: Size = 0,
  anchor: Size = 0,
}

pub type Motion = left | right | word_left | word_right | start | end

pub fn Editor.new(take start: Passage) -> Editor { Editor { passage: start } }

pub fn Editor.current(self) -> read Paragraph { @passage.paragraphs[@side] }

pub fn Editor.selection(self) -> Span { span_between(@anchor, @cursor) }

// Returns the position, among the verdicts, of the claim that the cursor is in or touching.
pub fn Editor.claim_at_cursor(self) -> Size? {
  @passage.verdicts.find_where(verdict => {
    verdict.side == @side and verdict.said.number.start <= @cursor <= verdict.said.noun.end
  })
}

// Selects the number of the next claim or the previous one, going round at the ends.
pub fn Editor.select_number(edit self, is_forward: Bool) {
  verdicts = @passage.verdicts
  if verdicts.is_empty() { return }
  passed = verdicts.count(verdict => (verdict.side, verdict.said.number.start) < (@side, @cursor))
  wanted = if is_forward { passed } else { (@claim_at_cursor() else passed) - 1 }
  target = verdicts[wanted.floor_mod(verdicts.size)]
  (@side, @anchor, @cursor) = (target.side, target.said.number.start, target.said.number.end)
}

pub fn Editor.move_to(edit self, side: Side, position: Size, is_selecting: Bool = false) {
  require position <= @passage.paragraphs[side].glyphs.size

  if not is_selecting or side != @side { @anchor = position }
  (@side, @cursor) = (side, position)
}

pub fn Editor.move(edit self, motion: Motion, is_selecting: Bool = false) {
  selected = @selection()
  position = match motion {
    :left if not is_selecting and not selected.is_empty() => selected.start
    :right if not is_selecting and not selected.is_empty() => selected.end
    else => @destination(motion)
  }

  @move_to(@side, position, is_selecting)
}

// Types or pastes over the selection.
pub fn Editor.insert(edit self, text: Str) {
  typed = paragraph.visible(text)
  if not typed.is_empty() { @rewrite(Change { span: @selection(), text: typed }) }
}

// Deletes the selection, or else as far as the motion would go.
pub fn Editor.delete(edit self, motion: Motion) {
  span = if @anchor != @cursor { @selection() } else { span_between(@cursor, @destination(motion)) }
  if not span.is_empty() { @rewrite(Change { span, text: [] }) }
}

fn Editor.rewrite(edit self, change: Change) {
  @passage = @passage.with_paragraph(@side, @current().changed(change))
  @move_to(@side, change.span.start + change.text.size)
}

// A letter and the accents after it are passed in one step.
fn Editor.destination(self, motion: Motion) -> Size {
  text = @current().chars()
  match motion {
    :left => text[..@cursor].find_last_where(char => not counting.is_mark(char)) else 0
    :right => {
      var position = min(@cursor + 1, text.size)
      while position < text.size and counting.is_mark(text[position]) { position += 1 }
      position
    }
    :word_left => counting.words(text).last_where(word => word.start < @cursor)?.start else 0
    :word_right => counting.words(text).first_where(word => word.end > @cursor)?.end else text.size
    :start => 0
    :end => text.size
  }
}

fn span_between(one: Size, other: Size) -> Span {
  Span { start: min(one, other), end: max(one, other) }
}
