// Σ is the button beside each line of the payslip, which shows that line's working. If a look would
// lose her the case's mark, it asks first. `Drill.look_at_working` has the rule for what one costs.
import icons { Icon }
import widgets/floating
import ./workings { ProperWorking }
import ../desk
import ../rules/case { Case }
import ../rules/syllabus { Line }

var open_line: Line? = none
var asking_line: Line? = none

// An open working lasts as long as its case, whichever tab moves on.
task close_on_new_case {
  restart on desk.drill.case

  close_working()
}

// A question lasts only until the next move, whichever tab makes it.
task drop_on_move {
  restart on desk.drill

  drop_question()
}

fn ask_or_open(line: Line) {
  if desk.drill.has_mark_at_stake() { @asking_line = line } else { open_working(line, none) }
}

fn open_working(line: Line, agreed_on: Case?) {
  desk.look_at_working(agreed_on)
  @open_line = line
  Window.scroll_into_view("row-{line.name}")
}

fn close_working() { @open_line = none }

// Either answer ends the question, and gives the focus back to its Σ.
fn answer_question(is_yes: Bool) {
  line = @asking_line else return
  Window.focus("sigma-{line.name}")
  drop_question()
  if is_yes { open_working(line, desk.drill.case) }
}

fn drop_question() { @asking_line = none }

// This warns her of what a working costs. It is off the payslip, which has no room for it.
pub view SigmaKey() {
  <p class="sigma-key" id="sigma-key">
    <Icon name={icons.sigma}/>
    "Opens a payslip line’s working. Until the case is closed, that counts as a hint and earns no mark."
  </p>
}

// A line's button, and its question or its working if one is open.
pub view Sigma(line: Line) {
  live working = if @open_line == line { desk.drill.working(line) } else { none }
  live is_open = @working is not none

  <button
    class="plain sigma"
    id="sigma-{line.name}"
    aria-expanded={@is_open}
    aria-describedby="sigma-key"
    on.click={
      // The second half of a double click would undo the first.
      if event.click_count > 1 { return }
      if @is_open { close_working() } else { ask_or_open(line) }
    }
  >
    <Icon name={if @is_open { icons.x } else { icons.sigma }}/>
    <span class="sr-only">"Working for {line.title}"</span>
  </button>
  if @asking_line == line { <Question line={line}/> }
  if @working is some(steps) {
    <div class="working"><ProperWorking line={line} steps={steps}/></div>
  }
}

// This floats, so that nothing moves under her finger when it goes.
view Question(line: Line) {
  live parts = "#question, #question *, #sigma-{line.name}"

  task decline_on_escape {
    await Window.wait_for_key("Escape")
    answer_question(false)
  }

  task drop_on_press_elsewhere {
    await Window.wait_for_press_outside(@parts)
    drop_question()
  }

  task drop_on_focus_elsewhere {
    elsewhere = ":focus:not({@parts})"
    loop {
      await Window.wait_for_match(elsewhere)
      if not Window.find(elsewhere, "id").is_empty() { drop_question() }
    }
  }

  // The question takes the focus, and neither answer does, so a second Enter presses nothing.
  <floating.Panel
    id="question"
    anchor={:element("#sigma-{line.name}")}
    placement={floating.Placement { align: :end }}
    on.placed={Window.focus("asked")}
  >
    <div
      class="question"
      id="asked"
      role="alertdialog"
      aria-labelledby="asked-what"
      aria-describedby="asked-cost"
      tabindex="-1"
    >
      <p id="asked-what"><strong>"Show the working for {line.title}?"</strong></p>
      <p id="asked-cost">
        "It counts as a hint, so this case will earn no mark and clear no follow-up."
      </p>
      <div class="row">
        <button on.click={answer_question(false)}>"Not now"</button>
        <button on.click={answer_question(true)}>"Show it"</button>
      </div>
    </div>
  </floating.Panel>
}
