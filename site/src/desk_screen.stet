// The secretary's first screen.
import ../../src/desk
import ../../src/garden
import ./desk_cards { AwaitedCard, OpeningCard }
import ./shell { Shell }

view DeskScreen() at "/offers" in Shell {
  live overview = await Server.desk.overview()
  live disabled_ids = await Server.desk.disabled_applicants()
  live today = await Server.garden.today()
  live usual_date = @today.plus_days(@overview.reply_days) else @today

  <title>"Offers"</title>
  <h1>"Offers"</h1>
  <dl class="stats">
    <div><dt>"Plots to offer"</dt><dd>"{@overview.openings.size}"</dd></div>
    <div><dt>"Awaiting a reply"</dt><dd>"{@overview.awaited.size}"</dd></div>
    <div><dt>"People waiting"</dt><dd>"{@overview.waiting_count}"</dd></div>
    <div><dt>"Plots in all"</dt><dd>"{@overview.plot_count}"</dd></div>
  </dl>
  if @overview.plot_count == 0 {
    <FirstSteps/>
    return
  }
  <div class="columns halves">
    <section>
      <h2>"Ready to offer"</h2>
      if @overview.openings.is_empty() {
        <div class="empty">
          <p>
            "When a plot is given up, mark it under "
            <a href="/plots">"Plots"</a>
            ". It will show here, with whoever is next for it."
          </p>
        </div>
      }
      for opening in @overview.openings {
        <OpeningCard opening={opening} usual_date={@usual_date} disabled_ids={@disabled_ids}/>
      }
    </section>
    <section>
      <h2>"Offered"</h2>
      if @overview.awaited.is_empty() { <p class="empty">"Nobody owes you a reply."</p> }
      for offer in @overview.awaited {
        <AwaitedCard offer={offer} today={@today} disabled_ids={@disabled_ids}/>
      }
    </section>
  </div>
}

view FirstSteps() {
  <div class="card stack">
    <h2>"Set up your garden"</h2>
    <ol>
      <li><a href="/settings">"Name the garden and set its time zone."</a></li>
      <li><a href="/plots">"Record each plot"</a> ", including those that are in use."</li>
      <li>
        <a href="/list">"Bring over your paper list"</a>
        ", so that people keep the time they've waited."
      </li>
      <li>"Share this site's address. New applicants join by themselves."</li>
    </ol>
  </div>
}
