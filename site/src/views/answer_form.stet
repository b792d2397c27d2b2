// Where she corrects the line that she picked, or passes the payslip.
import icons { Icon }
import ../desk
import ../rules/arithmetic { evaluate_money }
import ../rules/drill { Work, hint_count }
import ../rules/money { dollars }
import ../rules/syllabus { Line }

pub view AnswerForm() {
  <div class="answer">
    if desk.picked is some(line) {
      <Correction line={line}/>
    } else {
      <p class="prompt">
        <Icon name={icons.arrow_up}/>
        <span>
          <strong>"Pick the first line that went wrong. "</strong>
          "Check from the top, against the timesheet and the manual."
        </span>
      </p>
    }
    <div class="other-moves">
      <button on.click={desk.pass_payslip()}>
        <Icon name={icons.check}/>"This payslip is correct"
      </button>
      <HintButton work={desk.drill.work}/>
    </div>
  </div>
}

view HintButton(work: Work) {
  left = hint_count - work.hints_taken

  <button class="ghost hint" disabled={left == 0} on.click={desk.take_hint()}>
    <Icon name={icons.lightbulb}/>
    if work.is_unaided() { "Hint (no credit)" } else { "Hint ({left} left)" }
  </button>
}

view Correction(line: Line) {
  <form on.submit={desk.send_correction()}>
    <label for="amount">"{line.title} should be"</label>
    <output class="figure" for="amount">
      if evaluate_money(desk.typed) is some(amount) { {dollars(amount)} }
    </output>
    <input
      id="amount"
      class="figure"
      placeholder="An amount, or a sum"
      autocomplete="off"
      value={desk.typed}
      on.input={desk.type_amount(value)}
    />
    <button class="primary"><Icon name={icons.wrench}/>"Fix it"</button>
    if not desk.problem.is_empty() { <p class="problem" role="alert">{desk.problem}</p> }
  </form>
}
