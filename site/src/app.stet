import widgets/tabs
import ./desk
import ./rules/syllabus { Skill }
import ./views/adding_machine { AddingMachine }
import ./views/airship { Airship }
import ./views/hangar { Hangar }
import ./views/message { Message }
import ./views/notes { Notes }
import ./views/payslip { PayslipPaper }
import ./views/shelf { Shelf }
import ./views/sigma { SigmaKey }
import ./views/timesheet { Timesheet }

type Room = desk | hangar

var room = Room.desk

fn start_over() {
  desk.start_over()
  @room = :desk
}

fn see_it_fly() {
  @room = :hangar
  Window.focus("airship")
}

view Page() {
  <div class="office">
    <div class="room">
      <Masthead/>
      <main>
        <tabs.Panel id="rooms">
          // The desk is only hidden, so that the adding machine keeps its tape.
          <div hidden={@room != :desk}><Workbench key={desk.drill.case}/></div>
          if @room == :hangar {
            <Hangar drill={desk.drill} on.start_over={start_over()}/>
          }
        </tabs.Panel>
      </main>
    </div>
    <Shelf open_at={desk.picked}/>
  </div>
}

view Masthead() {
  progress = desk.drill.progress

  <header class="masthead">
    <hgroup>
      <h1>"Find the Payslip Fault"</h1>
      <p>"Hob & Finch Airship Works, payroll office"</p>
    </hgroup>
    <div class="tally">
      <div class="model"><Airship progress={progress}/></div>
      <p><b>"{progress.mastered_count()} of {Skill.all.size} "</b>"mastered"</p>
    </div>
    <tabs.Tabs
      id="rooms"
      class="rooms"
      aria-label="Rooms"
      items={Room.all}
      selected={@room}
      on.select={@room = value}
    >
      view label(choice) {
        if choice == :desk { "Desk" } else { "Hangar" }
      }
    </tabs.Tabs>
  </header>
}

view Workbench() {
  <div class="pile">
    if desk.is_save_lost {
      <p class="notice" role="alert">
        "Your saved progress couldn’t be read, so a new drill has begun."
      </p>
    }
    if desk.drill.progress.is_complete() { <LaunchNotice/> }
    <Message drill={desk.drill}/>
    <div class="papers">
      <div class="pile">
        <Timesheet week={desk.drill.case.week}/>
        <AddingMachine/>
        <SigmaKey/>
      </div>
      <PayslipPaper/>
    </div>
    <Notes drill={desk.drill} audit={desk.audit}/>
  </div>
}

view LaunchNotice() {
  <p class="notice">
    <strong>"Every skill is mastered, and your airship is ready."</strong>
    <button class="primary" on.click={see_it_fly()}>"See it fly"</button>
  </p>
}
