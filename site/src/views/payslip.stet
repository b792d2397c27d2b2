// The payslip: first as lines to pick from, and then with the correction flowing down it.
import ./answer_form { AnswerForm }
import ./outcome { Outcome }
import ./sigma { Sigma }
import ../desk
import ../rules/audit { Audit }
import ../rules/money { dollars, signed_dollars }
import ../rules/syllabus { Line }

// The correction takes this long to run from one line to the next.
const flow_ms_per_line = 260

pub view PayslipPaper() {
  <section class="paper payslip" id="payslip" aria-label="Payslip">
    <header><h2>"Payslip"</h2><small>"One fault at most, and maybe none"</small></header>
    for line in Line.all { <Row line={line}/> }
    if desk.drill.work.is_closed {
      <Outcome drill={desk.drill} audit={desk.audit} on.next={desk.next_case()}/>
    } else {
      <AnswerForm/>
    }
  </section>
}

// Σ scrolls to this by its id, so that a line and its working come into view together.
view Row(line: Line) {
  <div class="payslip-row" id="row-{line.name}">
    if desk.drill.work.is_closed {
      <SettledLine audit={desk.audit} line={line}/>
    } else {
      <OpenLine line={line}/>
    }
    <Sigma line={line}/>
  </div>
}

view OpenLine(line: Line) {
  <button
    class="plain line line-{line.name}"
    aria-pressed={desk.picked == line}
    on.click={desk.pick(line)}
  >
    <span class="valve">"{line.number()}"</span>
    <span class="title">{line.title}</span>
    <span class="figure amount">{dollars(desk.audit.printed.amount(line))}</span>
  </button>
}

view SettledLine(audit: Audit, line: Line) {
  distance = audit.faulty_line.map(faulty => Int(line) - Int(faulty)) else -1

  <div
    class="line line-{line.name}"
    class.downstream={distance >= 0}
    class.source={distance == 0}
    class.changed={audit.is_out(line)}
    style.--reached="{distance * flow_ms_per_line}ms"
  >
    <span class="valve">"{line.number()}"</span>
    <span class="title">{line.title}</span>
    if audit.is_out(line) {
      <span class="change">
        <small>
          if distance == 0 { "fault " } else { "knock-on " }
        </small>
        <span class="figure">{signed_dollars(audit.change(line))}</span>
      </span>
      <del class="figure">{dollars(audit.printed.amount(line))}</del>
    }
    <span class="figure amount">{dollars(audit.correct.amount(line))}</span>
  </div>
}
