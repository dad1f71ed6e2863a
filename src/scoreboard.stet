// Draws the list of claims and unchecked counts, and the tally of a paragraph's words and letters.
import unicode
import extra/term_ui as ui
import extra/tui { Frame, Run, Style }
import ./counting { Measure, count }
import ./judging { Side, Unchecked, Verdict }
import ./passage { Passage }
import ./prose

// Room that's kept for a remark, so that the columns stay still as remarks come and go.
const remark_width = 4

// A longer quotation would push what's said about it off the screen.
const quote_width = 56
const specimen_width = 32

pub fn side_name(side: Side) -> Str {
  if side == 0 { "A" } else { "B" }
}

// Says what a claim was taken to mean, as in "vowels in B".
pub fn claim_name(verdict: Verdict, has_neighbor: Bool) -> Text {
  what = measure_name(verdict.said.measure)
  match verdict.said.subject {
    :sentence(..) => "{what} in sentence"
    :paragraph => if has_neighbor { "{what} in {side_name(verdict.side)}" } else { what }
    :neighbor => "{what} in {if has_neighbor { side_name(1 - verdict.side) } else { "neighbor" }}"
  }
}

fn measure_name(measure: Measure) -> Text {
  match measure {
    :words => "words"
    :letters => "letters"
    :vowels => "vowels"
    :consonants => "consonants"
    :letter(letter) => "{letter}'s"
    :longest_word => "longest word"
    :shortest_word => "shortest word"
    :punctuation(kind) => "{kind.noun}s"
    :spaces => "spaces"
    :characters => "characters"
    :sentences => "sentences"
    :occurrences(word) => "\"{unicode.truncate(word, specimen_width)}\""
  }
}

pub fn quote(shown: Passage, unchecked: Unchecked) -> Text {
  glyphs = shown.paragraphs[unchecked.side].glyphs[unchecked.span.start..unchecked.span.end]
  "\"{unicode.truncate_start(Text.from_chars(glyphs.map(glyph => glyph.char)), quote_width)}\""
}

// Lists the claims in columns, each with its remark, and then the unchecked counts. If they need
// several pages, it shows the one with the `in_sight` line. The `current` line is highlighted.
pub fn draw_claims(
  edit frame: Frame,
  shown: Passage,
  remarks: [Text],
  current: Size?,
  in_sight: Size,
  has_neighbor: Bool,
) {
  verdicts = shown.verdicts
  is_one_sentence = verdicts.all(verdict => {
    verdict.said.subject is :sentence(..)
      and (verdict.side, verdict.said.subject) == (verdicts[0].side, verdicts[0].said.subject)
  })

  names = verdicts.map(verdict => {
    if is_one_sentence {
      measure_name(verdict.said.measure)
    } else {
      claim_name(verdict, has_neighbor)
    }
  })

  name_width = names.map(unicode.display_width).max() else 0
  digits = verdicts.map(verdict => "{max(verdict.said.stated, verdict.actual)}".size).max() else 0
  var lines = List.filled_by(verdicts.size, at => {
    remark = Run { text: " {remarks[at]} ".pad_end(remark_width), style: Style { color: :yellow } }
    claim_line(verdicts[at], unicode.pad_end(names[at], name_width), digits, at == current)
      + [remark]
  })

  for unchecked in shown.unchecked {
    lines.push(unchecked_line(quote(shown, unchecked), lines.size == current))
  }

  width = (lines.map(line => tui.row_width(line)).max() else 0)

  rows = max(frame.rows, 1)
  cells = rows * max(1, frame.columns / max(width, 1))
  is_paged = lines.size > cells and cells > 1
  page_size = if is_paged { cells - 1 } else { cells }
  first = in_sight / page_size * page_size
  for at, line in lines[first..].first_items(page_size) {
    frame.put_row(at / rows * width, at % rows, line)
  }

  if is_paged {
    // Tab goes only to claims.
    key = if verdicts.size > page_size { " (Tab)" } else { "" }
    more = "… page {first / page_size + 1} of {lines.size.ceil_div(page_size)}{key}"
    frame.put(page_size / rows * width, page_size % rows, more, Style { dim: true })
  }
}

fn claim_line(verdict: Verdict, name: Str, digits: Int, is_current: Bool) -> List<Run> {
  style = prose.verdict_style(verdict)
  [
    Run { text: if verdict.is_true() { "✓ " } else { "✗ " }, style },
    Run { text: name, style: Style { reverse: is_current } },
    Run { text: " says ", style: Style { dim: true } },
    Run { text: "{verdict.said.stated}".pad_start(digits), style: Style { color: style.color } },
    Run { text: ", has ", style: Style { dim: true } },
    Run { text: "{verdict.actual}".pad_start(digits) },
  ]
}

fn unchecked_line(quoted: Str, is_current: Bool) -> List<Run> {
  [
    Run { text: "? ", style: prose.unchecked_style() },
    Run { text: quoted, style: Style { reverse: is_current } },
    Run { text: " not checked  ", style: Style { color: :yellow } },
  ]
}

pub fn tally(title: Str, text: [Char]) {
  totals = [Measure.words, :letters, :vowels, :consonants, :longest_word].map(
    measure => "{measure_name(measure)} {count(text, measure)}"
  )
  ui.label(" {title}{totals.join(" · ")}", style: Style { dim: true })

  var runs = List<Run>()
  for char in "abcdefghijklmnopqrstuvwxyz".chars {
    total = count(text, :letter(char))
    if total > 0 {
      runs.push(Run { text: "{char}:{total} ", style: Style { dim: true } })
    }
  }

  ui.row(padding: (1, 0), () => ui.styled_text(runs, width: :fill))
}
