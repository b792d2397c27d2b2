// The hints that she has asked for. They read the same whether or not the payslip is faulty.
import ./workings { ProperWorking }
import ../rules/audit { Audit }
import ../rules/syllabus { Mixup }
import ../words/lessons { lesson }

pub view Hints(audit: Audit, hinge: Mixup, taken: Int) {
  line = hinge.line

  <section class="paper note" id="hints" aria-label="Hints" tabindex="-1">
    <h2>"Hints"</h2>
    <ol>
      <li>
        "If anything is wrong, it starts at line {line.number()}, "
        <strong>{line.title}</strong> "."
      </li>
      if taken >= 2 { <li>{lesson(hinge)}</li> }
      if taken >= 3 {
        <li>"Here is that line, worked out. Does the payslip agree?"</li>
      }
    </ol>
    if taken >= 3 {
      <ProperWorking line={line} steps={audit.printed.working(audit.week, line, [])}/>
    }
    <p class="muted">"A case that is solved with hints doesn’t count toward mastery."</p>
  </section>
}
