import ./money { dollars }

test "sums are done in the usual order" {
  expect evaluate("2 + 3 * 4") == 14
  expect evaluate("10 - 3 - 2") == 5
  expect evaluate("465 / 60 / 2") == 3.875
  expect evaluate(" (8 + 7.5) x $18.40 ") == 285.2
  expect evaluate("400×10% + 30% × (883.05−550)") == 139.915
  expect evaluate("10 / 3 * 3") == 10
}

test "money is rounded as the manual says" {
  expect evaluate_money("849.50 * 5%") == 42.48
  expect evaluate_money("42.474") == 42.47
}

test "what isn't a sum is refused" {
  text =
    each("", "abc", "1 +", "(1", "1)", "1 2", "1.2.3", "1/0", "202,40", "7:45", "999999*999999")
  expect evaluate(text) is none
  expect evaluate("(".repeat(10_000)) is none
}

test "an amount that is copied from the page reads back" (cents: i32) {
  expect evaluate_money(dollars(Money.units(cents))) == Money.units(cents)
}

test "no text causes a panic" (text: Text, keys: List<u8>) {
  _ = evaluate_money(text)
  keypad = "0199.,+-*/()%$ "
  _ = evaluate_money(keys.map(key => keypad[key % keypad.size]).utf8_lossy())
}

test "a percentage that is added or taken away by itself is a share of the sum so far" {
  expect evaluate("588.80 - 5%") == 559.36
  expect evaluate("386.40 + 202.40 - 5%") == 559.36
  expect evaluate("100 + 10%") == 110
  expect evaluate("100 + 10% + 10%") == 121
  expect evaluate("2 x (100 - 10%)") == 180
  expect evaluate("50 + (100 - 10%)") == 140
  expect evaluate("400 x 10% + 5%") == 42
  expect evaluate("100 + -10%") == 90
  expect evaluate("100 - (4 + 1)%") == 95
}

test "any other percentage is so many hundredths" {
  expect evaluate("588.80 - 5% x 588.80") == 559.36
  expect evaluate("588.80 x (1 - 5%)") == 559.36
  expect evaluate("400 x 10% + 30% x 9.36") == 42.808
  expect evaluate("(30% - 10%) x 50") == 10
  expect evaluate("5%") == 0.05
  expect evaluate("(10% + 20%) + 5%") == 0.35
  expect evaluate("100 + (10%)") == 100.1
}

// A sum as she would type it, and as it is meant, which is spelled out with no % sign.
type Spelling { typed: Text, meant: Text, is_only_percentages: Bool }

type Sign = plus | minus
type Figure = Int where 1 <= it <= 30
type Factor = number(Figure) | percentage(Figure) | bracket(Sum)
type Term { first: Factor, times: Factor? }
type Sum = term(Term) | longer(Sum, Sign, Term)

fn spell_factor(factor: Factor) -> Spelling {
  match factor {
    :number(n) => Spelling { typed: "{n}", meant: "{n}", is_only_percentages: false }
    :percentage(n) => Spelling { typed: "{n}%", meant: "({n} / 100)", is_only_percentages: true }
    :bracket(sum) => {
      inner = spell(sum)
      Spelling { ..inner, typed: "({inner.typed})", meant: "({inner.meant})" }
    }
  }
}

fn spell_term(term: Term) -> Spelling {
  first = spell_factor(term.first)
  if term.times is some(second) { join(first, "x", spell_factor(second)) } else { first }
}

fn spell(sum: Sum) -> Spelling {
  match sum {
    :term(term) => spell_term(term)
    :longer(start, sign, term) => {
      so_far = spell(start)
      var last = spell_term(term)
      if term.first is :percentage(_) and term.times is none and not so_far.is_only_percentages {
        last.meant = "({so_far.meant}) x {last.meant}"
      }

      join(so_far, if sign == :plus { "+" } else { "-" }, last)
    }
  }
}

fn join(left: Spelling, operator: Str, right: Spelling) -> Spelling {
  Spelling {
    typed: "{left.typed} {operator} {right.typed}",
    meant: "{left.meant} {operator} {right.meant}",
    is_only_percentages: left.is_only_percentages and right.is_only_percentages,
  }
}

test "any sum with percentages comes to what it does when they are spelled out" (sum: Sum) {
  spelling = spell(sum)
  expect (spelling.typed, evaluate(spelling.typed)) == (spelling.typed, evaluate(spelling.meant))
}
