// How far along she is with each skill.
import ../rules/drill { Drill }
import ../rules/habit { Habit }
import ../rules/progress { Progress, Skill, sites_to_learn }
import ./lessons { skill_name }
import ./sprig { Sprig }

pub view Standing(progress: Progress) {
  <p class="standing">
    for habit in Habit.all { <Growth skill={progress.skill(habit)}/> }
    <span>"{progress.learned_count()} of {Habit.all.size} skills learned"</span>
  </p>
}

pub view Skills(drill: Drill) {
  <section class="skills">
    <h2>"Skills"</h2>
    <p class="muted">
      "A skill is learned once you’ve held {sites_to_learn} fresh sites with no hint. It starts "
      "again if its habit is named for a miss, unless another habit fits as well and the site was "
      "built for a different skill. Replays change nothing."
    </p>
    <ul>
      for habit in Habit.all {
        skill = drill.progress.skill(habit)
        misses = drill.notebook.count(entry => entry.outcome == :missed(habit))
        <li>
          <Growth skill={skill}/>
          <span class="skill-name">{skill_name(habit)}</span>
          if misses > 0 {
            <small class="muted">{misses.with_noun("miss", "misses")}</small>
          }
          <span class="credits" class.learned={skill.is_learned()}>
            if skill.is_learned() { "Learned" } else { "{skill.credits} of {sites_to_learn}" }
          </span>
        </li>
      }
    </ul>
  </section>
}

// A rush that fills with color from the ground up, as its skill is earned.
view Growth(skill: Skill) {
  <span class="growth" aria-hidden="true">
    <svg viewBox="-8 -40 16 41"><Sprig form={:rush}/></svg>
    <span class="grown" style.height="{skill.credits * 100 / sites_to_learn}%">
      <svg viewBox="-8 -40 16 41"><Sprig form={:rush}/></svg>
    </span>
  </span>
}

pub view Ready() {
  <section class="panel ready" role="status">
    <h2>"You’re ready for planting season"</h2>
    <p>"You’ve shown all six skills on fresh sites, with no help. Any more sites are review."</p>
  </section>
}
