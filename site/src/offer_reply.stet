// An applicant's offer, and the buttons that answer one.
import locale
import time
import widgets/dialog
import widgets/toasts
import ../../share/wording { days_left }
import ../../src/applicants { OpenOffer }
import ../../src/replies
import ./plot_picture { PlotPicture }

pub view OfferBanner(offer: OpenOffer, has_declined: Bool, today: time.Date) {
  <div class="banner beside sunny">
    <PlotPicture kind={offer.plot.kind}/>
    <div>
      <p class="eyebrow">"It's your turn"</p>
      <h1>"{offer.plot.name} is yours if you want it"</h1>
      <p class="lead">{offer.plot.kind.label()}</p>
      if not offer.plot.note.is_blank() { <p>{offer.plot.note}</p> }
      <p>
        "Reply by the end of {locale.date(offer.reply_by, :full)}. "
        <strong>"{days_left(today, offer.reply_by)}."</strong>
      </p>
      <div class="row actions">
        <ReplyButtons
          key={offer.id}
          offer_id={offer.id}
          subject={offer.plot.name}
          has_declined={has_declined}
        />
      </div>
    </div>
  </div>
}

// `subject` finishes the questions "Accept …?" and "Decline …?".
pub view ReplyButtons(offer_id: Text, subject: Text, has_declined: Bool) {
  <button class="primary" on.click={await accept(offer_id, subject)}>"Accept"</button>
  <button on.click={await decline(offer_id, subject, has_declined)}>"Decline"</button>
}

fn accept(offer_id: Text, subject: Text) {
  detail = "Taking a plot means coming off the waiting list."
  if await dialog.confirm("Accept {subject}?", detail, accept: "Yes, accept") {
    await Server.replies.accept(offer_id)
  }
}

fn decline(offer_id: Text, subject: Text, has_declined: Bool) {
  detail = if has_declined {
    "This is a second decline, so it means going to the back of the list."
  } else {
    "A first decline keeps the place. A second means going to the back of the list."
  }

  if await dialog.confirm(
    "Decline {subject}?",
    detail,
    accept: "Yes, decline",
    is_destructive: true,
  ) {
    await Server.replies.decline(offer_id, expects_to_keep_place: not has_declined)
    toasts.show("The offer has been declined.")
  }
}
