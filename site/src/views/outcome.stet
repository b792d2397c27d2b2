// How a case ended: the stamp, the employee's reply, and what it did for her record.
import icons { Icon }
import ../rules/audit { Audit }
import ../rules/drill { Drill }
import ../words/endings { credit, reply, settlement }

pub view Outcome(drill: Drill, audit: Audit, on.next) {
  owed = audit.change(:take_home)
  employee = drill.case.employee

  <section class="outcome" id="outcome" tabindex="-1" aria-label="Outcome">
    <div class="settled">
      <div>
        <p class="settlement">{settlement(employee, owed)}</p>
        <p class="reply">"“{reply(employee, owed)}”"</p>
      </div>
      <p class="stamp">
        if audit.faulty_line is none { "No fault" } else { "Repaired" }
      </p>
    </div>
    <div class="onward">
      <p class="credit">{credit(drill)}</p>
      <button class="primary" on.click={on.next()}>
        "Next case"<Icon name={icons.arrow_right}/>
      </button>
    </div>
  </section>
}
