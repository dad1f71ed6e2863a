// Chooses a number for each claim so that all the counts come out right, within a limit on its
// work. It knows nothing of text: only what each choice would add to each count.
//
// It drops the choices that the least and the most that the others could add rule out, then tries
// each remaining choice of one claim in turn, and repeats.

// `amounts` has what this choice's spelling gives to the count of each claim.
pub data Choice { value: Int, amounts: List<Int> }

// How a count comes from its base and the amounts.
pub type Rule = sum | maximum | minimum

// `base` is the claim's count without any of the choices. The choices are tried in order.
pub data Unknown { base: Int, rule: Rule, choices: List<Choice> }

// `none_fit` is only about the choices that were given.
pub type Outcome = found(List<Int>) | none_fit | out_of_steps

// What a round of narrowing costs however small the problem is.
const steps_per_round = 100

data Range { low: Int, high: Int }

// For each unknown, the positions of the choices that are still possible.
type Remaining = List<List<Size>>

// A step is one look at one amount. `accept` may turn down an answer, and then the search goes on,
// with `accept_steps` fewer.
pub fn solve(
  unknowns: [Unknown],
  max_steps: Int,
  accept_steps: Size,
  accept: fn([Int]) -> Bool,
) -> Outcome {
  claim terminates

  var steps_left = max_steps
  var pending: List<Remaining> = [
    unknowns.map(unknown => List.filled_by(unknown.choices.size, at => Size(at))),
  ]
  while pending.pop() is some(popped) {
    var remaining = popped
    loop {
      size = remaining.sum(choices => choices.size)
      steps_left -= 2 * size * unknowns.size + steps_per_round
      if steps_left < 0 { return :out_of_steps }
      if remaining.any(choices => choices.is_empty()) { break }
      narrow(unknowns, edit remaining)
      if remaining.sum(choices => choices.size) == size { break }
    }

    if remaining.any(choices => choices.is_empty()) { continue }
    open = remaining.find_min_by(choices => (choices.size == 1, choices.size))
    if open is some(at) and remaining[at].size > 1 {
      var others = copy remaining
      remaining[at] = [others[at].remove(0)]
      pending.push(others)
      pending.push(remaining)
    } else {
      values = List.filled_by(unknowns.size, at => unknowns[at].choices[remaining[at][0]].value)
      if accept(values) { return :found(values) }
      steps_left -= accept_steps
    }
  }

  :none_fit
}

// Drops the choices that would put some count out of reach of every number left for it.
fn narrow(unknowns: [Unknown], edit remaining: Remaining) {
  var totals = unknowns.map(unknown => Range { low: unknown.base, high: unknown.base })
  var spreads = List<List<Range>>(), wanted = List<Range>()
  for at, unknown in unknowns {
    spread = spread_of(unknown, remaining[at])
    for counted, range in spread {
      edit total = totals[counted]
      total = match unknowns[counted].rule {
        :sum => Range { low: total.low + range.low, high: total.high + range.high }
        :maximum => Range { low: max(total.low, range.low), high: max(total.high, range.high) }
        :minimum => Range { low: min(total.low, range.low), high: min(total.high, range.high) }
      }
    }

    spreads.push(spread)
    wanted.push(range_of(remaining[at].map(position => unknown.choices[position].value)))
  }

  for at, unknown in unknowns {
    remaining[at].retain(position => {
      choice = unknown.choices[position]
      for counted, amount in choice.amounts {
        (total, own) = (totals[counted], spreads[at][counted])
        reach = match unknowns[counted].rule {
          :sum => Range { low: total.low - own.low + amount, high: total.high - own.high + amount }
          :maximum => Range { low: max(total.low, amount), high: total.high }
          :minimum => Range { low: total.low, high: min(total.high, amount) }
        }

        goal = if counted == at {
          Range { low: choice.value, high: choice.value }
        } else {
          wanted[counted]
        }

        if reach.high < goal.low or goal.high < reach.low { return false }
      }

      true
    })
  }
}

// Returns the least and the most that these choices give to each count.
fn spread_of(unknown: Unknown, positions: [Size]) -> List<Range> {
  var spread =
    unknown.choices[positions[0]].amounts.map(amount => Range { low: amount, high: amount })
  for position in positions[1..] {
    for counted, amount in unknown.choices[position].amounts { spread[counted].include(amount) }
  }

  spread
}

fn range_of(values: [Int]) -> Range {
  var range = Range { low: values[0], high: values[0] }
  for value in values { range.include(value) }
  range
}

fn Range.include(edit self, value: Int) { (@low, @high) = (min(@low, value), max(@high, value)) }
