// Where an applicant stands. They and the secretary see the same figures.
import icons { Icon }
import locale
import time
import ../../share/wording { ordinal, wait_between }
import ../../src/applicants { Entry, Prospect }
import ./plot_picture { PlotPicture }

// The kind that they're nearest to getting. If several tie, it's the one with the most plots.
pub fn best_prospect(entry: Entry) -> Prospect? {
  entry.prospects
    .filter(it => it.plot_count > 0 and it.kind.suits(entry.application.wishes))
    .min_by(it => (it.position, -it.plot_count))
}

pub view Headline(entry: Entry) {
  <div class="banner beside">
    if best_prospect(entry) is some(best) {
      <PlotPicture kind={best.kind}/>
      <div>
        <p class="eyebrow">"Your best chance"</p>
        <h1>"You're {ordinal(best.position)} in line"</h1>
        <p class="lead">{best.kind.label()}</p>
        if best.position < entry.position {
          <PeopleAhead entry={entry} rivals={best.position - 1}/>
        }
      </div>
    } else {
      <div>
        <h1>"No plot here suits you yet"</h1>
        <p>
          "None of the garden's plots matches your ticks. You can tick more without losing your place."
        </p>
      </div>
    }
  </div>
}

// Says why only `rivals` of those ahead are in the way.
view PeopleAhead(entry: Entry, rivals: Int) {
  (ahead, paused) = (entry.position - 1, entry.paused_ahead)
  bystanders = ahead - rivals - paused

  <Crowd rivals={rivals} paused={paused} bystanders={bystanders}/>
  if bystanders > 0 {
    <p>"Of the {ahead} ahead of you overall, {bystanders} wouldn't take a plot like this."</p>
  }
  if paused > 0 {
    <p>
      "{paused.with_noun("paused person is", "paused people are")} ahead of you, and may come back."
    </p>
  }
}

// Beyond this, the figures would fill a phone's screen.
const largest_crowd = 60

// A figure for each person who is ahead. Those who wouldn't take the plot are faint.
view Crowd(rivals: Int, paused: Int, bystanders: Int) {
  if rivals + paused + bystanders > largest_crowd { return }
  <div class="crowd" aria-hidden="true">
    for _ in 0..rivals { <span class="rival"><Icon name={icons.user_round}/></span> }
    for _ in 0..paused {
      <span class="muted"><Icon name={icons.circle_pause}/></span>
    }
    for _ in 0..bystanders {
      <span class="bystander"><Icon name={icons.user_round}/></span>
    }
    <span class="you">"You"</span>
  </div>
}

pub view Figures(entry: Entry, today: time.Date) {
  <dl class="stats">
    <div>
      <dt>"Overall"</dt>
      <dd>{ordinal(entry.position)}</dd>
      <dd>"of {entry.waiting_count} waiting"</dd>
      if entry.paused_ahead > 0 {
        <dd>"{entry.paused_ahead} paused ahead, who may come back"</dd>
      }
    </div>
    <div>
      <dt>"Waiting for"</dt>
      <dd>{wait_between(entry.since, today)}</dd>
      <dd>"since {locale.date(entry.since)}"</dd>
    </div>
    <div>
      <dt>"Offers declined"</dt>
      if entry.has_declined {
        <dd>"1 of 2"</dd>
        <dd class="warning">"Another means going to the back"</dd>
      } else {
        <dd>"0 of 2"</dd>
        <dd>"The second means going to the back"</dd>
      }
    </div>
  </dl>
}
