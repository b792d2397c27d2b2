// What the trainee has shown that she can do, and what she still has to be asked again.
import json { Json }
import ./syllabus { Mixup, Skill }

// A skill is mastered by two unaided cases with no mistake in that skill between them. Calling a
// payslip correct could be a lucky guess, so at least one of the two has to be a repair.
pub table Standing | marks: Int {
  unproven         | 0
  passed_one       | 1
  repaired_one     | 1
  mastered         | 2
}

table advance(standing: Standing, was_repair: Bool) -> Standing {
  :unproven                | true  => :repaired_one
  :unproven or :passed_one | false => :passed_one
  _                        | _     => :mastered
}

// `follow_ups` has the mix-ups that she has made and not yet put right, with the newest last.
pub type Progress {
  standings: Map<Skill, Standing> = Map(),
  pub readonly follow_ups: List<Mixup> = [],
}
  // She has no marks in a skill while a mistake in it is still open. This doesn't call `standing`,
  // since the prover would then not see that a save is tested against it as it is read.
  claim every mixup in @follow_ups { (@standings.get(mixup.skill) else :unproven) == :unproven }

Standing is Json
pub Progress is Json

pub fn Progress.new() -> Progress { Progress {} }

pub fn Progress.standing(self, skill: Skill) -> Standing { @standings.get(skill) else :unproven }

pub fn Progress.mastered_count(self) -> Int {
  Skill.all.count(skill => @standing(skill) == :mastered)
}

pub fn Progress.is_complete(self) -> Bool { @mastered_count() == Skill.all.size }

pub fn Progress.note_unaided(edit self, hinge: Mixup, was_repair: Bool) {
  claim @is_credited_with(hinge, was_repair, old self)

  if was_repair { @follow_ups.retain(mixup => mixup != hinge) }
  if @follow_ups.all(mixup => mixup.skill != hinge.skill) {
    @standings[hinge.skill] = advance(@standing(hinge.skill), was_repair)
  }
}

pub fn Progress.note_mistakes(edit self, mistakes: [Mixup]) {
  claim @is_set_back_by(mistakes, old self)
  claim if mistakes.is_empty() {
    identical(self, old self)
  } else {
    @follow_ups.last() == mistakes.last()
  }

  for mistake in mistakes { @note_mistake(mistake) }
}

pub fn Progress.note_mistake(edit self, mistake: Mixup) {
  claim @follow_ups.last() == mistake
  claim @is_set_back_by([mistake], old self)

  @standings[mistake.skill] = :unproven
  @follow_ups.retain(mixup => mixup != mistake)
  @follow_ups.push(mistake)
}

// She has gained no mark, and been let off no follow-up.
pub spec fn Progress.is_no_further_than(self, before: Progress) -> Bool {
  gained_nothing = every skill: Skill {
    @standing(skill) == before.standing(skill) or @standing(skill) == :unproven
  }

  gained_nothing and every mixup: Mixup {
    if before.follow_ups.has(mixup) { @follow_ups.has(mixup) }
  }
}

// Each mistake has cost its own skill's marks and set a follow-up, and she has lost nothing else.
pub spec fn Progress.is_set_back_by(self, mistakes: [Mixup], before: Progress) -> Bool {
  lost_those_marks = every skill: Skill {
    @standing(skill)
      == if mistakes.any(mistake => mistake.skill == skill) {
        :unproven
      } else {
        before.standing(skill)
      }
  }

  lost_those_marks and every mixup: Mixup {
    @follow_ups.has(mixup) == (mistakes.has(mixup) or before.follow_ups.has(mixup))
  }
}

// What one unaided case does for her, and that it touches nothing else.
pub spec fn Progress.is_credited_with(
  self,
  hinge: Mixup,
  was_repair: Bool,
  before: Progress,
) -> Bool {
  is_put_right = every mixup: Mixup {
    @follow_ups.has(mixup) == (before.follow_ups.has(mixup) and not (was_repair and mixup == hinge))
  }

  others_stand = every skill: Skill {
    skill == hinge.skill or @standing(skill) == before.standing(skill)
  }

  // Only a repair is remembered as one, so passing payslips can never master a skill.
  (was, now) = (before.standing(hinge.skill), @standing(hinge.skill))
  is_marked = if @follow_ups.any(mixup => mixup.skill == hinge.skill) {
    now == was
  } else {
    has_repair(now) == (was_repair or has_repair(was))
      and now.marks == min(was.marks + 1, if has_repair(now) { 2 } else { 1 })
  }

  is_put_right and others_stand and is_marked
}

spec fn has_repair(standing: Standing) -> Bool { standing is :repaired_one | :mastered }
