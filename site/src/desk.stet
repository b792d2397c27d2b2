// The page's state. The drill is saved after every move, so a reload can't wipe a hint or a
// mistake.
import storage
import ./rules/arithmetic { evaluate_money }
import ./rules/audit { Answer }
import ./rules/case { Case }
import ./rules/drill { Drill }
import ./rules/syllabus { Line }

// Everyone starts with the same case.
pub const opening_seed = 3

live saved = storage.slot("drill", Drill(Case.opening(opening_seed)))

pub live drill = @saved.value
pub live audit = @drill.case.audit()

// An unreadable save only loses her drill if this tab has none, and her first move gives it one.
pub live is_save_lost = @saved.is_unreadable and @saved.found is none

// These three are the correction that she is writing.
pub var picked: Line? = none
pub var typed = ""
pub var problem = ""

// A draft lasts as long as its case, whichever tab moves on.
task clear_desk {
  restart on @drill.case

  clear_draft()
}

pub fn pick(line: Line) {
  if @picked != line { clear_draft() }
  @picked = line
  Window.focus("amount")
}

pub fn type_amount(text: Str) {
  @typed = text
  @problem = ""
}

// A correction that can't be read, or that changes nothing, isn't an answer and costs her nothing.
pub fn send_correction() {
  line = @picked else return
  match evaluate_money(@typed) {
    none => @problem = "Type an amount such as 123.45, or a sum such as 6.5 x 19."
    some(amount) if amount < 0 => @problem = "Every line is written without a minus sign."
    some(amount) if amount == @audit.printed.amount(line) =>
      @problem = "That’s what it says already. If you agree with it, check another line."
    some(amount) => send(:correction(line, amount))
  }
}

pub fn pass_payslip() {
  clear_draft()
  send(:no_fault)
}

pub fn take_hint() {
  @saved.change(it => it.take_hint())
  Window.focus("hints")
  Window.scroll_into_view("hints")
}

pub fn look_at_working(agreed_on: Case?) {
  @saved.change(it => it.look_at_working(agreed_on: agreed_on))
}

pub fn next_case() {
  seed = fresh_seed()
  @saved.change(it => it.move_on(seed))
  begin_case()
}

// The opening case gets a new answer, since she has seen the usual one, and the one on her desk.
pub fn start_over() {
  seen = [Case.opening(opening_seed).week, @drill.case.week]
  @saved.set(Drill(Case.opening(fresh_seed(), seen: seen)))
  begin_case()
}

fn fresh_seed() -> Int { Random.below(1 << 30) }

fn begin_case() {
  Window.focus("message")
  Window.scroll("html", 0, 0)
}

fn send(answer: Answer) {
  if @saved.change(it => it.answer(answer)) == :solved {
    Window.focus("outcome")
    Window.scroll_into_view("payslip")
  } else {
    Window.scroll_into_view("feedback")
  }
}

fn clear_draft() {
  @picked = none
  type_amount("")
}
