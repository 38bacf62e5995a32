// What has happened to one applicant.
import locale
import ../../src/history { Milestone }

const first_few = 6

pub view Timeline(title: Str, milestones: [Milestone]) {
  var shows_all = false

  if milestones.is_empty() { return }
  <section>
    <h2>{title}</h2>
    <ol class="timeline">
      for i, milestone in milestones if @shows_all or i < first_few {
        <li><p>{milestone.text}</p><small>{locale.date(milestone.day)}</small></li>
      }
    </ol>
    if milestones.size > first_few and not @shows_all {
      <p><button class="link" on.click={@shows_all = true}>"Show earlier"</button></p>
    }
  </section>
}
