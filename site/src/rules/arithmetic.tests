import ./money { dollars }

test "sums are done in the usual order" {
  expect evaluate("2 + 3 * 4") == 14
  expect evaluate("10 - 3 - 2") == 5
  expect evaluate("465 / 60 / 2") == 3.875
  expect evaluate(" (8 + 7.5) x $18.40 ") == 285.2
  expect evaluate("400×10% + 30% × (883.05−550)") == 139.915
  expect evaluate("10 / 3 * 3") == 10
}

test "money is rounded as the manual says" {
  expect evaluate_money("849.50 * 5%") == 42.48
  expect evaluate_money("42.474") == 42.47
}

test "what isn't a sum is refused" {
  text =
    each("", "abc", "1 +", "(1", "1)", "1 2", "1.2.3", "1/0", "202,40", "7:45", "999999*999999")
  expect evaluate(text) is none
  expect evaluate("(".repeat(10_000)) is none
}

test "an amount that is copied from the page reads back" (cents: i32) {
  expect evaluate_money(dollars(Money.units(cents))) == Money.units(cents)
}

test "no text causes a panic" (text: Text, keys: List<u8>) {
  _ = evaluate_money(text)
  keypad = "0199.,+-*/()%$ "
  _ = evaluate_money(keys.map(key => keypad[key % keypad.size]).utf8_lossy())
}
