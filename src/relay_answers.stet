// What the relay said to a letter that gave an offer's reply date. The desk warns of a refusal.
import error
import logging
import time
import server/jobs
import ./state { State }

// A live offer's reply date, as a letter gave it.
pub data Deadline { offer_id: Text, reply_by: time.Date }

// The relay's last word on a letter that gave a deadline.
pub type Outcome = accepted(Deadline) | refused(Deadline)

// If the letter wasn't sent and there's no warning to give, this fails, and the queue then tries
// again or gives up.
pub fn outcome_of(verdict: error.Verdict<Text>, deadline: Deadline?) -> Outcome? {
  if final_refusal(verdict) is some(reason) and deadline is some(missed) {
    logging.warn("a letter about an offer wasn't delivered: {reason}")
    return :refused(missed)
  }

  jobs.require_sent(verdict)
  :accepted(try deadline)
}

fn final_refusal(verdict: error.Verdict<Text>) -> error.Error? {
  match verdict {
    :give_up(reason, _) => reason

    // Stet's mailer would go on trying a full mailbox that's only reported after the letter's text.
    :retry(reason) if "{reason}".contains("(552 ") => reason
    else => none
  }
}

pub fn save(edit db: State, outcome: Outcome) {
  :accepted(deadline) | :refused(deadline) = outcome

  // The offer may have been extended while the relay was answering.
  if db.offers.get(deadline.offer_id)?.reply_by != deadline.reply_by { return }
  if outcome is :refused(_) {
    db.undelivered.put(deadline.offer_id, deadline.reply_by)
  } else {
    db.undelivered.remove(deadline.offer_id)
  }
}
