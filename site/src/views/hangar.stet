// Her training record.
import ./airship { Airship }
import ./logbook { Logbook }
import ../rules/drill { Drill }
import ../rules/progress { Progress }
import ../rules/syllabus { Skill }

pub view Hangar(drill: Drill, on.start_over) {
  <div class="pile">
    <Blueprint progress={drill.progress}/>
    <ol class="skills" aria-label="Skills">
      for skill in Skill.all { <SkillCard skill={skill} progress={drill.progress}/> }
    </ol>
    <Logbook log={drill.log} on.start_over={on.start_over()}/>
  </div>
}

view Blueprint(progress: Progress) {
  <section
    class="blueprint"
    class.sky={progress.is_complete()}
    id="airship"
    tabindex="-1"
    aria-label="Your airship"
  >
    if progress.is_complete() {
      <h2>"Certified airworthy"</h2>
      <p>
        "Every skill is mastered, and the payroll office is yours. The complaints will keep coming for as long as you want them."
      </p>
    } else {
      <h2>"Your airship, under construction"</h2>
      <p>
        "Each skill builds one part. A case that you solve first time, without hints, earns a mark. Two marks master a skill, if one is for a repair. A mix-up in a skill wipes its marks, and only an unaided repair puts it right."
      </p>
    }
    <div class="ship"><Airship progress={progress} has_numbers={true}/></div>
  </section>
}

view SkillCard(skill: Skill, progress: Progress) {
  marks = progress.standing(skill).marks

  <li class="paper">
    <span class="part-number">"{Int(skill) + 1}"</span>
    <div><strong>{skill.title}</strong><small>{status(skill, progress)}</small></div>
    for mark in 1..=2 { <span class="rivet" class.earned={mark <= marks}></span> }
  </li>
}

fn status(skill: Skill, progress: Progress) -> Text {
  open = progress.follow_ups.count(mixup => mixup.skill == skill)
  match progress.standing(skill) {
    :unproven if open > 0 => "{open.with_noun("mix-up", "mix-ups")} to put right"
    :unproven => "No marks yet"
    :passed_one => "One repair to go"
    :repaired_one => "One case to go"
    :mastered => "Mastered"
  }
}
