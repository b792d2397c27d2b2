import ./desk
import ./views/adding_machine { AddingMachine }
import ./views/message { Message }
import ./views/notes { Notes }
import ./views/payslip { PayslipPaper }
import ./views/shelf { Shelf }
import ./views/timesheet { Timesheet }

view Page() {
  <div class="office">
    <div class="desk">
      <header class="masthead">
        <hgroup>
          <h1>"Find the Payslip Fault"</h1>
          <p>"Hob & Finch Airship Works, payroll office"</p>
        </hgroup>
      </header>
      <main><Workbench key={desk.drill.case_number()}/></main>
    </div>
    <Shelf open_at={desk.picked}/>
  </div>
}

view Workbench() {
  <div class="pile">
    <Message drill={desk.drill}/>
    <div class="papers">
      <div class="pile">
        <Timesheet week={desk.drill.case.week}/>
        <AddingMachine/>
      </div>
      <PayslipPaper/>
    </div>
    <Notes drill={desk.drill} audit={desk.audit}/>
  </div>
}
