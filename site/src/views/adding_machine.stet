// A calculator with a paper tape. It knows nothing about the case, so using it isn't a hint.
import ../rules/arithmetic { as_percentage, begins_with_operator, evaluate }

data TapeLine { sum: Text, result: Text }

pub view AddingMachine() {
  var typed = ""
  var tape: List<TapeLine> = []
  var is_jammed = false

  fn add_up() {
    if @typed.is_blank() { return }
    sum = carry_on(@typed.trim(), @tape)
    value = evaluate(sum)
    @is_jammed = value is none
    if value is some(number) {
      @tape.push(TapeLine { sum, result: number.text().without_trailing_zeros() })
      @typed = ""
    }
  }

  <section class="machine" aria-label="Adding machine">
    <div class="tape figure" role="log" follow={@tape.size}>
      if @tape.is_empty() {
        <p class="muted">
          "Try (8 + 7.5) x 18.40, or 5% x 600. Begin with + - x or / to carry on."
        </p>
      }
      for at, line in @tape key at {
        <p><span>"{line.sum} = "</span><b>{line.result}</b></p>
      }
    </div>
    <form on.submit={add_up()}>
      <input
        class="figure"
        aria-label="Sum to work out"
        placeholder="Adding machine"
        autocomplete="off"
        value={edit @typed}
        on.input={@is_jammed = false}
      />
      <button aria-label="Work it out">"="</button>
    </form>
    if @is_jammed {
      <p class="jam" role="alert">"Jammed. Use numbers like 7.75, with + - x / % and brackets."</p>
    }
  </section>
}

// A sum that begins with an operator goes on from the last result. If that was only percentages,
// it stays one, so that the next adds to it as it would on one line.
fn carry_on(sum: Str, tape: [TapeLine]) -> Text {
  if not begins_with_operator(sum) { return sum }
  last = tape.last() else return sum
  "{as_percentage(last.sum) else last.result} {sum}"
}
