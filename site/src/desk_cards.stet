// A plot that's ready to offer, and one that has been offered.
import calls
import locale
import time
import widgets/dialog
import widgets/toasts
import ../../share/wording { days_left, ordinal }
import ../../src/desk { Awaited, Opening, Skipped }
import ../../src/expiry
import ../../src/offers { Proposal }
import ../../src/plots { PlotDetails }
import ../../src/roster { Listed }
import ./form_dialog { FormDialog }
import ./layout { Field }
import ./offer_reply { ReplyButtons }
import ./plot_picture { PlotPicture }

pub view OpeningCard(opening: Opening, usual_date: time.Date, disabled_ids: [Text]) {
  <article class="card stack" aria-label={opening.plot.name}>
    <PlotHeading plot={opening.plot}/>
    if opening.next is some(next) {
      <Candidate heading="Next in line" person={next} is_disabled={disabled_ids.has(next.id)}/>
      <OfferForm opening={opening} next={next} usual_date={usual_date}/>
    } else {
      <p class="alert warning">"There's nobody to offer it to just now."</p>
    }
    if not opening.skipped.is_empty() { <SkippedPeople opening={opening}/> }
  </article>
}

view OfferForm(opening: Opening, next: Listed, usual_date: time.Date) {
  live decision = calls.deciding_on(Proposal { plot_id: opening.plot_id, applicant_id: next.id })

  <form
    class="row offer-form"
    on.submit={
      news = "{opening.plot.name} is on offer to {next.name}."
      _ = await Server.offers.make(@decision.seen, form)
      toasts.show(news, kind: :success)
    }
  >
    <Field label="Reply by" name="reply_by" type="date" value={usual_date} required/>
    <button class="primary" aria-label="Offer {opening.plot.name} to {next.name}">
      "Offer it"
    </button>
  </form>
}

view SkippedPeople(opening: Opening) {
  <details>
    <summary>
      "{opening.skipped.size.with_noun("person is", "people are")} skipped, at no cost to them"
    </summary>
    <ul class="list">
      for person in opening.skipped {
        <li>
          <a href="/list/{person.id}">{person.name}</a><small class="end">{why(person)}</small>
        </li>
      }
    </ul>
  </details>
  if opening.skipped.any(person => person.reason is :missed_it) {
    <p>
      <button class="link" on.click={await Server.expiry.ask_again(opening.plot_id)}>
        "Go back to those who missed it"
      </button>
    </p>
  }
}

fn why(person: Skipped) -> Str {
  match person.reason {
    :unsuitable => "Doesn't suit them"
    :declined_it => "Declined it"
    :missed_it => "Missed the reply date"
    :has_another_offer => "Considering another plot"
    :paused => "Paused"
  }
}

pub view AwaitedCard(offer: Awaited, today: time.Date, disabled_ids: [Text]) {
  var is_extending = false

  <article class="card stack" aria-label={offer.plot.name}>
    <PlotHeading plot={offer.plot}/>
    <Candidate
      heading="Offered to"
      person={offer.person}
      is_disabled={disabled_ids.has(offer.person.id)}
    />
    if offer.is_undelivered {
      <p class="alert warning">
        <span>
          "A letter about this offer wasn't delivered, so please contact them. "
          <strong>{offer.person.phone}</strong>
        </span>
      </p>
    }
    <p class="row">
      <span>"Reply by {locale.date(offer.reply_by, :full)}"</span>
      <span class="badge warning">{days_left(today, offer.reply_by)}</span>
    </p>
    <div class="row">
      if not offer.person.has_account {
        <ReplyButtons
          offer_id={offer.id}
          subject="{offer.plot.name} for {offer.person.name}"
          has_declined={offer.person.has_declined}
        />
      }
      <button on.click={@is_extending = true}>"Give more time"</button>
      <button class="ghost" on.click={await withdraw(offer)}>"Withdraw"</button>
    </div>
  </article>
  if @is_extending {
    <ExtendDialog offer={offer} on.close={@is_extending = false}/>
  }
}

fn withdraw(offer: Awaited) {
  detail = "{offer.person.name} will keep their place, and it won't count as a decline."
  if await dialog.confirm(
    "Withdraw the offer of {offer.plot.name}?",
    detail,
    accept: "Withdraw it",
  ) {
    await Server.offers.withdraw(offer.id)
  }
}

view ExtendDialog(offer: Awaited, on.close) {
  // allow(unchecked-edit): The server only takes a later day, so this can't undo another's.
  <FormDialog
    label="More time"
    submit="Save"
    on.submit={
      await Server.offers.extend(offer.id, form)
      on.close()
    }
    on.close={on.close()}
  >
    <h2>"More time for {offer.person.name}"</h2>
    <Field label="New reply date" name="reply_by" type="date" value={offer.reply_by} required/>
  </FormDialog>
}

view PlotHeading(plot: PlotDetails) {
  <div class="beside">
    <PlotPicture kind={plot.kind}/>
    <div><h3>{plot.name}</h3><p class="muted">{plot.kind.label()}</p></div>
  </div>
}

view Candidate(heading: Str, person: Listed, is_disabled: Bool) {
  <div class="candidate">
    <p class="eyebrow">{heading}</p>
    <p class="row">
      <a class="lead" href="/list/{person.id}">{person.name}</a>
      if person.has_declined { <span class="badge warning">"Declined once"</span> }
    </p>
    <p class="muted">
      "{ordinal(person.position)} overall, waiting since {locale.date(person.since)}"
    </p>
    if not person.has_account {
      <p>"They have no account, so tell them yourself. " <strong>{person.phone}</strong></p>
    }
    if is_disabled {
      <p class="alert warning">
        "Their account is disabled, so they can't answer. An admin can enable it, or you can take them off the list, after withdrawing any offer."
      </p>
    }
  </div>
}
