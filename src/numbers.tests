test spell {
  0         => "zero"
  13        => "thirteen"
  40        => "forty"
  99        => "ninety-nine"
  100       => "one hundred"
  121       => "one hundred twenty-one"
  2005      => "two thousand five"
  310_000   => "three hundred ten thousand"
  7_000_018 => "seven million eighteen"
}

test parse {
  "no"                          => 0
  "twenty one"                  => 21
  "a hundred"                   => 100
  "one hundred and five"        => 105
  "two thousand and forty-four" => 2044
  ""                            => none
  "a"                           => none
  "a five"                      => none
  "hundred"                     => none
  "five twenty"                 => none
  "twenty-twelve"               => none
  "twenty and one"              => none
  "one hundred and"             => none
  "one hundred zero"            => none
  "one billion"                 => none
  "nine hundred hundred hundred hundred hundred hundred hundred hundred hundred hundred" => none
}

test "any number reads back" (number: Number) { expect parse(spell(number)) == number }

test "every number up to 1,200 reads back" {
  for number in 0..=1200 { expect parse(spell(number)) == number }
}

// Reading and spelling share their names, so a round trip wouldn't notice a misspelled one.
test "the names are spelled as the dictionary has them" {
  expect List.filled_by(20, number => spell(number)).join(" ")
    == "zero one two three four five six seven eight nine ten eleven twelve thirteen fourteen "
      + "fifteen sixteen seventeen eighteen nineteen"
  expect List.filled_by(8, at => spell(20 + 10 * at)).join(" ")
    == "twenty thirty forty fifty sixty seventy eighty ninety"
}
