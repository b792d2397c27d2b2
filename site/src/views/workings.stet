// Shows the sums behind a line, and sets a wrong method beside the proper one.
import icons { Icon }
import ../rules/audit { Audit }
import ../rules/misstep { Misstep }
import ../rules/money { dollars }
import ../rules/syllabus { Line }
import ../rules/working { Step, Sum, total }
import ../words/lessons { lesson }

pub view Comparison(audit: Audit, line: Line, method: [Misstep], title: Str) {
  wrong = audit.printed.working(audit.week, line, method)
  proper = audit.printed.working(audit.week, line, [])

  <div class="comparison">
    <Working class="wrong" title={title} line={line} steps={wrong} against={proper}/>
    <Working class="proper" title="The manual’s method" line={line} steps={proper} against={wrong}/>
  </div>
  for misstep in method key misstep.mixup {
    <p class="lesson"><Icon name={icons.wrench}/>{lesson(misstep.mixup)}</p>
  }
}

pub view ProperWorking(line: Line, steps: [Step]) {
  <Working class="proper" title="The manual’s method" line={line} steps={steps} against={steps}/>
}

// A step is marked if nothing in the working that it is set `against` agrees with it.
view Working(title: Str, line: Line, steps: [Step], against: [Step], ...section) {
  <section ...>
    <h3>{title}</h3>
    <ul>
      for at, step in steps key at {
        <li class.differs={not against.any(other => step.agrees_with(other))}>
          <span>"{step.label} "<span class="figure formula">{formula(step.sum)}</span></span>
          <span class="figure">{dollars(step.sum.amount())}</span>
        </li>
      }
      if steps.is_empty() { <li>"Nothing on the timesheet earns this."</li> }
    </ul>
    <p class="total">"{line.title} "<span class="figure">{dollars(total(steps))}</span></p>
  </section>
}

fn formula(sum: Sum) -> Text {
  match sum {
    :time(hours, rate, :half) => "{hours} h × {dollars(rate)} × 0.5 = "
    :time(hours, rate, :plain) => "{hours} h × {dollars(rate)} = "
    :time(hours, rate, :time_and_a_half) => "{hours} h × {dollars(rate)} × 1.5 = "
    :time(hours, rate, :double) => "{hours} h × {dollars(rate)} × 2 = "
    :share(percent, whole) => "{percent}% of {dollars(whole)} = "
    :plus(_) | :minus(_) => ""
  }
}
