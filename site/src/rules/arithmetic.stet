// Reads sums as a clerk would type them, such as "(8 + 7.5) x $18.40" or "5% * 538.20".
import ./money { Money }

pub type Number = Decimal(9)

// Rounding off the last few places lets 10 / 3 * 3 come to 10.
const trusted_places = 6

const number_bytes = ascii_set("0123456789.,")
const spaces = ascii_set(" ")

type Unreadable {}

// Returns none if the text isn't a sum, divides by zero or comes to billions.
pub fn evaluate(text: Str) -> Number? {
  plain = text.replace("×", "*").replace("÷", "/").replace("−", "-")
  var reader = Reader { text: plain }
  value = reader.sum() catch _ { return none }
  if not reader.is_at_end() { return none }
  value.round(trusted_places, :half_up)
}

pub fn evaluate_money(text: Str) -> Money? { Money.from_decimal(try evaluate(text), :half_up) }

type Reader { text: Str, at: Size = 0 }

fn Reader.sum(edit self) -> Number fails Unreadable | TooDeep {
  max_depth 50

  var value = @product()
  loop {
    if @accept("+") {
      value = value.checked_add(@product()) else fail Unreadable {}
    } else if @accept("-") {
      value = value.checked_sub(@product()) else fail Unreadable {}
    } else {
      return value
    }
  }
}

fn Reader.product(edit self) -> Number {
  var value = @operand()
  loop {
    if @accept("*xX") {
      value = value.mul(@operand(), :half_up) else fail Unreadable {}
    } else if @accept("/") {
      value = Number.from_ratio(value.units, @operand().units, :half_up) else fail Unreadable {}
    } else {
      return value
    }
  }
}

fn Reader.operand(edit self) -> Number {
  is_negative = @accept("-")
  var value = if @accept("(") { @rest_of_bracket() } else { @number() }
  if @accept("%") { value = value.div(100, :half_up) }
  if is_negative { Number.units(0).checked_sub(value) else fail Unreadable {} } else { value }
}

fn Reader.rest_of_bracket(edit self) -> Number {
  value = @sum()
  if not @accept(")") { fail Unreadable {} }
  value
}

fn Reader.number(edit self) -> Number {
  _ = @accept("$")
  start = @text.bytes.skip(@at, spaces)
  @at = @text.bytes.skip(start, number_bytes)
  written = @text[start..@at]
  digits = written.replace(",", "")

  // A comma may only group thousands, or 202,40 would be read as twenty thousand dollars.
  if written != digits and written != digits.with_commas() { fail Unreadable {} }
  Number.read(digits) else fail Unreadable {}
}

// Moves past the next character, if it is one of `symbols`.
fn Reader.accept(edit self, symbols: Str) -> Bool {
  next = @text.bytes.skip(@at, spaces)
  is_found = next < @text.size and symbols.bytes.has(@text.bytes[next])
  if is_found { @at = next + 1 }
  is_found
}

fn Reader.is_at_end(self) -> Bool { @text.bytes.skip(@at, spaces) == @text.size }
