// What Σ asks when a look would lose her the case's mark. It floats, so that nothing moves under
// her finger when it goes.
import widgets/floating
import ../desk
import ../rules/syllabus { Line }

pub view WorkingQuestion(line: Line) {
  live parts = "#question, #question *, #explain-{line.name}"

  task go_on_escape {
    await Window.wait_for_key("Escape")
    desk.back_out()
  }

  task go_on_press_elsewhere {
    await Window.wait_for_press_outside(@parts)
    desk.drop_question()
  }

  task go_on_focus_elsewhere {
    elsewhere = ":focus:not({@parts})"
    loop {
      await Window.wait_for_match(elsewhere)
      if not Window.find(elsewhere, "id").is_empty() { desk.drop_question() }
    }
  }

  // The question takes the focus, and neither answer does, so a second Enter presses nothing.
  <floating.Panel
    id="question"
    anchor={:element("#explain-{line.name}")}
    placement={floating.Placement { align: :end }}
    on.placed={Window.focus("asked")}
  >
    <div
      class="question"
      id="asked"
      role="alertdialog"
      aria-labelledby="asked-what"
      aria-describedby="asked-cost"
      tabindex="-1"
    >
      <p id="asked-what"><strong>"Show the working for {line.title}?"</strong></p>
      <p id="asked-cost">
        "It counts as a hint, so this case will earn no mark and clear no follow-up."
      </p>
      <div class="row">
        <button on.click={desk.back_out()}>"Not now"</button>
        <button on.click={desk.agree()}>"Show it"</button>
      </div>
    </div>
  </floating.Panel>
}
