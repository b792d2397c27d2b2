// Chooses what the next case is about.
import json { Json }
import random { Rng }
import ./chance { pick }
import ./progress { Progress }
import ./syllabus { Mixup, Skill }

// She works on this many skills at a time, so that she can't tell which one is coming.
const skills_in_play = 3
const correct_payslip_chance = 0.25
const longest_faulty_run = 6

// An introduction's complaint points at the rule in question. A spot check's leaves her to find it.
pub type Purpose = introduction | follow_up | spot_check

// `hinge` is the mix-up that would give a wrong answer. A faulty payslip has made it.
pub data Plan { hinge: Mixup, purpose: Purpose, is_faulty: Bool }

Purpose is Json
Plan is Json

pub const opening_plan = Plan {
  hinge: :sunday_as_overtime,
  purpose: :introduction,
  is_faulty: true,
}

// She `owes_repair` if she has just passed a correct payslip, unaided, in a follow-up.
pub fn plan_next(
  edit rng: Rng,
  progress: Progress,
  past: [Plan],
  owes_repair: Bool = false,
) -> Plan {
  // While a mistake is open, the next case hinges on the newest one.
  claim if progress.follow_ups.last() is some(mistake) { result.hinge == mistake }
  claim (result.purpose == :follow_up) == not progress.follow_ups.is_empty()

  // She is never set a case that can't earn the mark that its skill needs.
  claim if progress.standing(result.hinge.skill) == :passed_one { result.is_faulty }
  claim if owes_repair { result.is_faulty }

  (hinge, purpose) = if progress.follow_ups.last() is some(mistake) {
    (mistake, Purpose.follow_up)
  } else {
    skill = choose_skill(edit rng, progress, past)
    is_new = progress.standing(skill) == :unproven
    (
      least_seen(edit rng, skill, past),
      if is_new { Purpose.introduction } else { Purpose.spot_check },
    )
  }

  // After a correct payslip, only a repair can finish the skill or clear the follow-up.
  needs_repair = owes_repair or progress.standing(hinge.skill) == :passed_one
  Plan { hinge, purpose, is_faulty: needs_repair or not is_time_for_correct(edit rng, past) }
}

fn choose_skill(edit rng: Rng, progress: Progress, past: [Plan]) -> Skill {
  var skills = Skill.all.filter(skill => progress.standing(skill) != :mastered)
  skills.truncate(skills_in_play)
  if skills.is_empty() { skills.extend(Skill.all) }
  if skills.size > 1 { skills.retain(skill => past.last()?.hinge.skill != skill) }
  pick(edit rng, skills)
}

fn least_seen(edit rng: Rng, skill: Skill, past: [Plan]) -> Mixup {
  var mixups = skill.mixups()
  rng.shuffle(edit mixups)
  mixups.min_by(mixup => past.count(plan => plan.hinge == mixup))
    else panic("every skill has mix-ups")
}

fn is_time_for_correct(edit rng: Rng, past: [Plan]) -> Bool {
  is_overdue = past.size >= longest_faulty_run
    and past[past.size - longest_faulty_run..].all(plan => plan.is_faulty)
  is_overdue or rng.chance(correct_payslip_chance)
}
