// Reads sums as a clerk would type them, such as "(8 + 7.5) x $18.40" or "5% * 538.20".
import ./money { Money }

pub type Number = Decimal(9)

// Rounding off the last few places lets 10 / 3 * 3 come to 10.
const trusted_places = 6

const hundred: Number = 100

const number_bytes = ascii_set("0123456789.,")
const spaces = ascii_set(" ")

// Each of these has the ways to write one operator, once `in_ascii` has been through the text.
const plus_signs = "+"
const minus_signs = "-"
const times_signs = "*xX"
const divide_signs = "/"
const operators = plus_signs + minus_signs + times_signs + divide_signs

type Unreadable {}

// Returns none if the text isn't a sum, divides by zero or comes to billions.
pub fn evaluate(text: Str) -> Number? { (try read_sum(text)).value }

pub fn evaluate_money(text: Str) -> Money? { Money.from_decimal(try evaluate(text), :half_up) }

// Writes what a sum comes to as a percentage, if it has nothing else in it.
pub fn as_percentage(text: Str) -> Text? {
  sum = try read_sum(text)
  if sum.kind == :amount { return none }
  percent = try sum.value.mul(hundred, :half_up)
  "{percent.text().without_trailing_zeros()}%"
}

pub fn begins_with_operator(text: Str) -> Bool {
  plain = in_ascii(text)
  var reader = Reader { text: plain }
  reader.accept(operators)
}

fn in_ascii(text: Str) -> Text { text.replace("×", "*").replace("÷", "/").replace("−", "-") }

fn read_sum(text: Str) -> Part? {
  plain = in_ascii(text)
  var reader = Reader { text: plain }
  sum = reader.sum() catch _ { return none }
  if not reader.is_at_end() { return none }
  Part { ..sum, value: try sum.value.round(trusted_places, :half_up) }
}

type Reader { text: Str, at: Size = 0 }

// What a part of a sum comes to, and how it was written.
type Part { value: Number, kind: Kind }

type Kind =
  | lone_percentage   // Such as 5%.
  | only_percentages  // Such as 5% x 10%, or (5%).
  | amount            // Anything else.

// `value` is what the two parts come to together, and is none if that can't be worked out.
fn combine(left: Part, right: Part, value: Number?) -> Part {
  kind: Kind = if left.kind == :amount or right.kind == :amount {
    :amount
  } else {
    :only_percentages
  }

  Part { value: value else fail Unreadable {}, kind }
}

// How much a term adds or takes away. As on a desk calculator, the 10% in 200 + 10% is 20.
fn worth(term: Part, so_far: Part) -> Number {
  is_share = term.kind == :lone_percentage and so_far.kind == :amount
  if not is_share { return term.value }
  so_far.value.mul(term.value, :half_up) else fail Unreadable {}
}

fn Reader.sum(edit self) -> Part fails Unreadable | TooDeep {
  max_depth 50

  var so_far = @product()
  loop {
    if @accept(plus_signs) {
      term = @product()
      so_far = combine(so_far, term, so_far.value.checked_add(worth(term, so_far)))
    } else if @accept(minus_signs) {
      term = @product()
      so_far = combine(so_far, term, so_far.value.checked_sub(worth(term, so_far)))
    } else {
      return so_far
    }
  }
}

fn Reader.product(edit self) -> Part {
  var so_far = @operand()
  loop {
    if @accept(times_signs) {
      factor = @operand()
      so_far = combine(so_far, factor, so_far.value.mul(factor.value, :half_up))
    } else if @accept(divide_signs) {
      divisor = @operand()
      quotient = Number.from_ratio(so_far.value.units, divisor.value.units, :half_up)
      so_far = combine(so_far, divisor, quotient)
    } else {
      return so_far
    }
  }
}

fn Reader.operand(edit self) -> Part {
  is_negative = @accept(minus_signs)
  var part = if @accept("(") {
    @rest_of_bracket()
  } else {
    Part { value: @number(), kind: :amount }
  }

  if @accept("%") {
    part = Part { value: part.value.div(100, :half_up), kind: :lone_percentage }
  }

  if is_negative {
    part.value = Number.units(0).checked_sub(part.value) else fail Unreadable {}
  }

  part
}

// A percentage is never a share of anything outside its brackets.
fn Reader.rest_of_bracket(edit self) -> Part {
  inside = @sum()
  if not @accept(")") { fail Unreadable {} }
  if inside.kind == :lone_percentage { Part { ..inside, kind: :only_percentages } } else { inside }
}

fn Reader.number(edit self) -> Number {
  _ = @accept("$")
  start = @text.bytes.skip(@at, spaces)
  @at = @text.bytes.skip(start, number_bytes)
  written = @text[start..@at]
  digits = written.replace(",", "")

  // A comma may only group thousands, or 202,40 would be read as twenty thousand dollars.
  if written != digits and written != digits.with_commas() { fail Unreadable {} }
  Number.read(digits) else fail Unreadable {}
}

// Moves past the next character, if it is one of `symbols`.
fn Reader.accept(edit self, symbols: Str) -> Bool {
  next = @text.bytes.skip(@at, spaces)
  is_found = next < @text.size and symbols.bytes.has(@text.bytes[next])
  if is_found { @at = next + 1 }
  is_found
}

fn Reader.is_at_end(self) -> Bool { @text.bytes.skip(@at, spaces) == @text.size }
