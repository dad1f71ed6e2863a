// What each key does while a passage is being edited.
import extra/tui { Event }
import ./app { App }
import ./layout { Layout }

// Returns false for an event that means nothing here. `columns` is the width of a row of text.
pub fn handle(edit state: App, event: Event, columns: Int) -> Bool {
  if event is not :key(..) | :paste(_) { return false }
  state.notice.clear()
  if state.editor().hint is not none {
    if event is :key(:enter, _) { state.editor().take_hint() } else { state.editor().leave_hint() }

    // Any other key goes on to do its usual job.
    if event is :key(:enter | :escape, _) { return true }
  }

  act(edit state, event, columns) catch refusal {
    state.notice = refusal.message
    true
  }
}

fn act(edit state: App, event: Event, columns: Int) -> Bool {
  match event {
    :paste(text) => state.editor().insert(text)
    :key(:char(char), :plain) => state.editor().insert("{char}")
    :key(:backspace, :plain) | :key(:char('h'), :ctrl) => state.editor().delete(:left)
    :key(:backspace, _) | :key(:char('w'), :ctrl) => state.editor().delete(:word_left)
    :key(:delete, _) => state.editor().delete(:right)
    :key(:left, mods) => state.editor()
      .move(if mods.has_ctrl or mods.has_alt { :word_left } else { :left }, mods.has_shift)
    :key(:right, mods) => state.editor()
      .move(if mods.has_ctrl or mods.has_alt { :word_right } else { :right }, mods.has_shift)
    :key(:home, mods) => state.editor().move(:start, mods.has_shift)
    :key(:end, mods) => state.editor().move(:end, mods.has_shift)
    :key(:up, mods) => move_by_row(edit state, -1, columns, mods.has_shift)
    :key(:down, mods) => move_by_row(edit state, 1, columns, mods.has_shift)
    :key(:tab, mods) => state.editor().select_number(is_forward: not mods.has_shift)
    :key(:char('k'), :ctrl) => state.editor().toggle_lock()
    :key(:char('t'), :ctrl) => state.tidy()
    :key(:enter, _) => state.editor().correct()
    :key(:page_up, _) => state.editor().nudge(1)
    :key(:page_down, _) => state.editor().nudge(-1)
    :key(:char('f'), :ctrl) => state.find_hint()
    :key(:char('z'), :ctrl) => state.editor().undo()
    :key(:char('y'), :ctrl) => state.editor().redo()
    :key(:char('r'), :ctrl) => state.restart()
    :key(:char('n'), :ctrl) => state.turn_level(1)
    :key(:char('p'), :ctrl) => state.turn_level(-1)
    :key(:escape, _) => state.overlay = :menu(Int(state.level))
    :key(:function(1), _) | :key(:char('g'), :ctrl) => state.overlay = :help
    else => return false
  }

  true
}

// Past a paragraph's first or last row, this goes on into the other paragraph.
fn move_by_row(edit state: App, step: Int, columns: Int, is_selecting: Bool) {
  side = state.editor().side
  here = Layout(state.editor().current().chars(), columns)
  (column, row) = here.place_of(state.editor().cursor)
  if 0 <= row + step < here.rows.size {
    state.editor().move_to(side, here.position_at(column, row + step), is_selecting)
  } else if 0 <= side + step < state.paragraph_count() and not is_selecting {
    there = Layout(state.editor().passage.paragraphs[side + step].chars(), columns)
    state.editor().move_to(
      side + step,
      there.position_at(column, if step > 0 { 0 } else { there.rows.size - 1 }),
    )
  } else {
    state.editor().move(if step > 0 { :end } else { :start }, is_selecting)
  }
}
