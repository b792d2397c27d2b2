// The payslip: first as lines to pick from, and then with the correction flowing down it.
import icons { Icon }
import ./answer_form { AnswerForm }
import ./outcome { Outcome }
import ./working_question { WorkingQuestion }
import ./workings { ProperWorking }
import ../desk
import ../rules/audit { Audit }
import ../rules/money { dollars, signed_dollars }
import ../rules/syllabus { Line }

// The correction takes this long to run from one line to the next.
const flow_ms_per_line = 260

pub view PayslipPaper() {
  <section class="paper payslip" id="payslip" aria-label="Payslip">
    <header><h2>"Payslip"</h2><small>"One fault at most, and maybe none"</small></header>
    for line in Line.all { <Row line={line}/> }
    if desk.drill.work.is_closed {
      <Outcome drill={desk.drill} audit={desk.audit} on.next={desk.next_case()}/>
    } else {
      <AnswerForm/>
    }
  </section>
}

// This warns her of what a working costs. It is off the payslip, which has no room for it.
pub view WorkingKey() {
  <p class="working-key" id="working-key">
    <Icon name={icons.sigma}/>
    "Opens a payslip line’s working. Until the case is closed, that counts as a hint and earns no mark."
  </p>
}

// A line, the button for its working, and that button's question or working if one is open.
view Row(line: Line) {
  live working = if desk.explained == line { desk.drill.working(line) } else { none }
  live is_open = @working is not none

  <div class="payslip-row" id="row-{line.name}">
    if desk.drill.work.is_closed {
      <SettledLine audit={desk.audit} line={line}/>
    } else {
      <OpenLine line={line}/>
    }
    <button
      class="plain explain"
      id="explain-{line.name}"
      aria-expanded={@is_open}
      aria-describedby="working-key"
      on.click={
        // The second half of a double click would undo the first.
        if event.click_count > 1 { return }
        if @is_open { desk.close_working() } else { desk.open_working(line) }
      }
    >
      <Icon name={if @is_open { icons.x } else { icons.sigma }}/>
      <span class="sr-only">"Working for {line.title}"</span>
    </button>
    if desk.asking == line { <WorkingQuestion line={line}/> }
    if @working is some(steps) {
      <div class="working"><ProperWorking line={line} steps={steps}/></div>
    }
  </div>
}

view OpenLine(line: Line) {
  <button
    class="plain line line-{line.name}"
    aria-pressed={desk.picked == line}
    on.click={desk.pick(line)}
  >
    <span class="valve">"{line.number()}"</span>
    <span class="title">{line.title}</span>
    <span class="figure amount">{dollars(desk.audit.printed.amount(line))}</span>
  </button>
}

view SettledLine(audit: Audit, line: Line) {
  distance = audit.faulty_line.map(faulty => Int(line) - Int(faulty)) else -1

  <div
    class="line line-{line.name}"
    class.downstream={distance >= 0}
    class.source={distance == 0}
    class.changed={audit.is_out(line)}
    style.--reached="{distance * flow_ms_per_line}ms"
  >
    <span class="valve">"{line.number()}"</span>
    <span class="title">{line.title}</span>
    if audit.is_out(line) {
      <span class="change">
        <small>
          if distance == 0 { "fault " } else { "knock-on " }
        </small>
        <span class="figure">{signed_dollars(audit.change(line))}</span>
      </span>
      <del class="figure">{dollars(audit.printed.amount(line))}</del>
    }
    <span class="figure amount">{dollars(audit.correct.amount(line))}</span>
  </div>
}
