// A member's own screen.
import time
import widgets/dialog
import ../../src/account
import ../../src/applicants { Entry }
import ../../src/garden
import ../../src/history { Milestone }
import ../../src/holdings { Holding }
import ./application_forms { ApplicationDialog, JoinForm }
import ./offer_reply { OfferBanner }
import ./pausing { PauseBanner, PauseDialog }
import ./plot_picture { PlotPicture }
import ./position_grid { PositionGrid }
import ./question { QuestionBanner }
import ./shell { Shell }
import ./standing { Figures, Headline }
import ./timeline { Timeline }
import ./welcome { HowItWorks }

view MyPlaceScreen() at "/my-place" in Shell {
  live name = await Server.account.my_name()
  live today = await Server.garden.today()
  live mine = await Server.applicants.mine()
  live held = await Server.holdings.mine()
  live milestones = await Server.history.mine()
  live prospects = await Server.applicants.newcomer_prospects()

  <title>"My place"</title>
  if @mine is some(entry) {
    <Waiting entry={entry} today={@today} milestones={@milestones}/>
  } else if @held is some(holding) {
    <Gardening holding={holding}/>
    <Timeline title="Your history" milestones={@milestones}/>
  } else {
    <JoinForm name={@name} prospects={@prospects}/>
    <Timeline title="Your history" milestones={@milestones}/>
  }
}

view Waiting(entry: Entry, today: time.Date, milestones: [Milestone]) {
  var is_editing = false
  var is_pausing = false
  live is_in_line = entry.offer is none and entry.pause is none

  if entry.offer is some(offer) {
    <OfferBanner offer={offer} has_declined={entry.has_declined} today={today}/>
  } else if entry.pause is some(pause) {
    <PauseBanner entry={entry} pause={pause} on.change_date={@is_pausing = true}/>
  }
  if entry.question is some(asked) {
    <QuestionBanner applicant_id={entry.id} question={asked}>
      if @is_in_line {
        <button on.click={@is_pausing = true}>"Yes, but pause me"</button>
        <button on.click={await leave(entry.id)}>"No, take me off"</button>
      }
    </QuestionBanner>
  }
  if @is_in_line { <Headline entry={entry}/> }
  <Figures entry={entry} today={today}/>
  <section>
    <header>
      <hgroup>
        <h2>
          "Your position for each kind of plot"
          if entry.pause is not none { ", if you resume" }
        </h2>
        <p>"The green ones suit you. The others show where you'd be if you ticked them."</p>
      </hgroup>
      <button on.click={@is_editing = true}>"Change my ticks"</button>
    </header>
    <p>"You'd accept: " <strong>{entry.application.wishes.label()}</strong></p>
    <PositionGrid prospects={entry.prospects} wishes={entry.application.wishes}/>
  </section>
  <div class="columns halves">
    <Timeline title="Your history" milestones={milestones}/>
    <section>
      <h2>"How the list works"</h2>
      <HowItWorks/>
      <p class="row">
        if @is_in_line {
          <button on.click={@is_pausing = true}>"Pause for a while"</button>
        }
        <button on.click={await leave(entry.id)}>"Leave the list"</button>
      </p>
    </section>
  </div>
  if @is_editing {
    <ApplicationDialog entry={entry} on.close={@is_editing = false}/>
  }
  if @is_pausing {
    <PauseDialog entry={entry} on.close={@is_pausing = false}/>
  }
}

fn leave(id: Text) {
  detail = "If you join again, you'll start at the back."
  if await dialog.confirm("Give up your place?", detail, accept: "Leave", is_destructive: true) {
    await Server.applicants.leave(id)
  }
}

view Gardening(holding: Holding) {
  <div class="banner beside">
    <PlotPicture kind={holding.plot.kind}/>
    <div>
      <p class="eyebrow">"The wait is over"</p>
      <h1>"{holding.plot.name} is yours"</h1>
      <p class="lead">{holding.plot.kind.label()}</p>
      if not holding.plot.note.is_blank() { <p>{holding.plot.note}</p> }
      <div class="actions">
        <button on.click={await give_up(holding)}>"Give up my plot"</button>
      </div>
    </div>
  </div>
}

fn give_up(holding: Holding) {
  detail = "It will be offered to the next person it suits."
  if await dialog.confirm(
    "Give up {holding.plot.name}?",
    detail,
    accept: "Give it up",
    is_destructive: true,
  ) {
    await Server.holdings.give_up(holding.id)
  }
}
