// The payslip under inspection.
import ../desk
import ../rules/money { dollars }
import ../rules/syllabus { Line }

pub view OpenPayslip() {
  <section class="paper payslip" aria-label="Payslip">
    <header><h2>"Payslip"</h2></header>
    for line in Line.all {
      <div class="line line-{line.name}">
        <span class="valve">"{line.number()}"</span>
        <span class="title">{line.title}</span>
        <span class="figure amount">{dollars(desk.audit.printed.amount(line))}</span>
      </div>
    }
  </section>
}
