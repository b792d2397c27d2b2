import ./desk
import ./views/message { Message }
import ./views/payslip { OpenPayslip }
import ./views/timesheet { Timesheet }

view Page() {
  <div class="office">
    <header class="masthead">
      <hgroup>
        <h1>"Find the Payslip Fault"</h1>
        <p>"Hob & Finch Airship Works, payroll office"</p>
      </hgroup>
    </header>
    <main><Workbench key={desk.drill.case_number()}/></main>
  </div>
}

view Workbench() {
  <div class="workbench">
    <Message drill={desk.drill}/>
    <div class="papers">
      <Timesheet week={desk.drill.case.week}/>
      <OpenPayslip/>
    </div>
  </div>
}
