import random

// Three unknowns with four choices each, which is few enough to try them all.
fn small_problem(seed: Int) -> List<Unknown> {
  var rng = random.new(seed)
  List.filled_by(3, _ => Unknown {
    base: rng.below(2),
    rule: [Rule.maximum, :minimum, :sum, :sum][rng.below(4)],
    choices: List.filled_by(4, value => Choice {
      value,
      amounts: List.filled_by(3, _ => rng.below(4) / 2 + rng.below(5) / 4),
    }),
  })
}

fn comes_out_right(unknowns: [Unknown], values: [Int]) -> Bool {
  for counted, unknown in unknowns {
    var total = unknown.base
    for at, value in values {
      amount = unknowns[at].choices[value].amounts[counted]
      total = match unknown.rule {
        :sum => total + amount
        :maximum => max(total, amount)
        :minimum => min(total, amount)
      }
    }

    if total != values[counted] { return false }
  }

  true
}

test "it offers exactly the answers that trying everything finds" {
  var answer_count = 0
  for seed in 0..400 {
    unknowns = small_problem(seed)
    expected = List
      .filled_by(64, n => copy [n / 16, n / 4 % 4, n % 4][..])
      .filter(values => comes_out_right(unknowns, values))
    var offered = List<List<Int>>()
    outcome = solve(unknowns, 1_000_000, 0, values => {
      offered.push(copy values)
      false
    })

    expect outcome is :none_fit and offered.sorted() == expected
    answer_count += expected.size
  }

  expect answer_count > 100
}

test "it takes the first choice that works, and says so if it runs out of steps" {
  either = [
    Unknown {
      base: 0,
      rule: :sum,
      choices: [5, 2, 3].map(value => Choice { value, amounts: [min(value, 3)] }),
    },
  ]
  expect solve(either, 1000, 0, _ => true) == :found([2])
  expect solve(either, 10, 0, _ => true) is :out_of_steps
  expect solve(either, 1000, 1000, _ => false) is :out_of_steps
}
