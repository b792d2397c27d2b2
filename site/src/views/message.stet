// The complaint that opens a case.
import avatar { Avatar }
import ../rules/drill { Drill }
import ../words/complaints { complaint }

pub view Message(drill: Drill) {
  employee = drill.case.employee

  <section class="message" id="message" tabindex="-1" aria-label="Complaint">
    <Avatar name={employee.full_name} class="portrait"/>
    <div>
      <p class="sender">
        <span class="case-number">"Case {drill.case_number()}"</span>
        <strong>{employee.full_name}</strong>
        <span class="muted">{employee.job}</span>
        if drill.case.plan.purpose == :follow_up {
          <span class="badge warning">"Follow-up: {drill.case.plan.hinge.skill.title}"</span>
        }
      </p>
      <blockquote>"“{complaint(drill.case)}”"</blockquote>
    </div>
  </section>
}
