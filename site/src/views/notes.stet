// The notes under the papers: what went wrong with an answer, or with the payslip.
import ./hints { Hints }
import ./workings { Comparison }
import ../rules/audit { Answer, Audit }
import ../rules/drill { Drill }
import ../rules/money { Money, dollars }
import ../rules/reasoning { Reasoning }
import ../rules/syllabus { Line }
import ../words/lessons { what_was_done }

pub view Notes(drill: Drill, audit: Audit) {
  work = drill.work

  if work.is_closed {
    <Debrief drill={drill} audit={audit}/>
  } else {
    if work.wrong_answers.last() is some(answer) {
      <section class="paper note" id="feedback" role="alert" key={work.wrong_answers.size}>
        <Feedback audit={audit} answer={answer}/>
        if drill.has_slipped_once() { <SlipWarning line={drill.case.plan.hinge.line}/> }
      </section>
    }
    if work.hints_taken > 0 {
      <Hints audit={audit} hinge={drill.case.plan.hinge} taken={work.hints_taken}/>
    }
  }
}

view Feedback(audit: Audit, answer: Answer) {
  match (answer, audit.judge(answer)) {
    (:correction(line, _), :knock_on) => {
      <h2>"That’s a symptom. Look further up"</h2>
      <p>
        "{line.title} is out, but it follows properly from the lines above it, so it isn’t a fault of its own. "
        "This pointer counts as a hint, and not as a mistake."
      </p>
    }
    (:correction(line, amount), :sound_line(reasoning)) => {
      <h2>"{line.title} is right as printed"</h2>
      <Diagnosis audit={audit} line={line} amount={amount} reasoning={reasoning}/>
      <p class="muted">"Now check the other lines, or pass the payslip."</p>
    }
    (:correction(line, amount), :wrong_amount(reasoning)) => {
      <h2>"Right line, wrong amount"</h2>
      <Diagnosis audit={audit} line={line} amount={amount} reasoning={reasoning}/>
      <p class="muted">"Now type the right amount, to finish the repair."</p>
    }
    else => {
      <h2>"This payslip does have a fault"</h2>
      <p>"Work each line out for yourself, from the top, and stop at the first that disagrees."</p>
    }
  }
}

view SlipWarning(line: Line) {
  <p class="slip">
    <strong>"One slip is forgiven. "</strong>
    "A different unexplained amount for {line.title} will count as a mix-up."
  </p>
}

view Diagnosis(audit: Audit, line: Line, amount: Money, reasoning: Reasoning) {
  <p class="diagnosis">{explain(audit, line, amount, reasoning)}</p>
  if reasoning is :mixed_up(mixups) {
    methods = audit.methods_behind(line, amount, mixups)
    <Comparison audit={audit} line={line} method={methods[0]} title="Your method"/>
  }
}

fn explain(audit: Audit, line: Line, amount: Money, reasoning: Reasoning) -> Text {
  typed = dollars(amount)
  match reasoning {
    :mixed_up(mixups) => {
      done = what_was_done(mixups, audit.methods_behind(line, amount, mixups))
      "It looks as if you {done}. That gives exactly {typed}."
    }
    :typed_the_difference => "{typed} is how far out it is. Type what the whole line should be."
    :rounded_wrongly => "{typed} is very close to the right amount. Rule C says how to round."
    :unknown => "No common mix-up gives {typed}. Go over your sums with rule {line.number()}."
  }
}

view Debrief(drill: Drill, audit: Audit) {
  (hinge, misstep) = (drill.case.plan.hinge, drill.case.misstep())
  amount = audit.printed.rework(audit.week, hinge.line, [misstep])
  done = what_was_done([hinge], audit.methods_behind(hinge.line, amount, [hinge]))

  <section class="paper note" aria-label="Debrief">
    if audit.faulty_line is none {
      <h2>"The trap in this one"</h2>
      <p class="diagnosis">"This payslip would look wrong to a clerk who {done}."</p>
      <Comparison audit={audit} line={hinge.line} method={[misstep]} title="The tempting method"/>
    } else {
      title = if drill.work.wrong_answers.has(:no_fault) {
        "The method that you passed"
      } else {
        "The payslip’s method"
      }
      <h2>"What went wrong"</h2>
      <p class="diagnosis">"The payslip {done}."</p>
      <Comparison audit={audit} line={hinge.line} method={[misstep]} title={title}/>
    }
  </section>
}
