// What a roll call asks an applicant.
import locale
import widgets/toasts
import ../../src/answers
import ../../src/questions { Question }

pub fn deadline_label(question: Question) -> Text {
  match question {
    :open(closes_on) => "by the end of {locale.date(closes_on, :full)}"
    :until_offer_ends => "before the offer ends"
  }
}

// The children are the buttons for any other answers.
pub view QuestionBanner(applicant_id: Text, question: Question, children: view()) {
  <div class="banner sunny">
    <div>
      <p class="eyebrow">"Roll call"</p>
      <h2>"Do you still want a plot?"</h2>
      <p>
        "Please answer {deadline_label(question)}. Otherwise you'll be paused, though you'll keep your place."
      </p>
      <div class="row actions">
        <button class="primary" on.click={await confirm(applicant_id)}>
          "Yes, I still want one"
        </button>
        children()
      </div>
    </div>
  </div>
}

pub fn confirm(applicant_id: Text) {
  await Server.answers.confirm(applicant_id)
  toasts.show("The roll call has been answered.", kind: :success)
}
