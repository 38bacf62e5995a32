// What needs the secretary's attention: the vacant plots, and the offers that await a reply.
import time
import server/backend { Staff }
import ./access
import ./offers
import ./plots { PlotDetails }
import ./records { Offer, Plot, SkipReason }
import ./roster { Listed }
import ./state { State, database }

pub data Skipped { key id: Text, name: Text, reason: SkipReason }

// A vacant plot that isn't on offer.
pub data Opening { key plot_id: Text, plot: PlotDetails, next: Listed?, skipped: List<Skipped> }

pub data Awaited {
  key id: Text,
  plot: PlotDetails,
  person: Listed,
  reply_by: time.Date,
  is_undelivered: Bool,
}

pub data Desk {
  openings: List<Opening>,
  awaited: List<Awaited>,
  plot_count: Int,
  waiting_count: Int,
  reply_days: Int,
}

export query overview(staff: Staff, db: State) -> Desk {
  var openings = List<Opening>()
  for (id, plot) in db.plots.all().to_list() {
    if plot.holder is none and not db.is_on_offer(id) {
      openings.push(opening(db, staff, id, plot))
    }
  }

  open_offers =
    db.offers.all_by(it => it.plot).to_list().map(((id, offer)) => awaited(db, staff, id, offer))
  Desk {
    openings,
    awaited: open_offers.sorted_by(offer => offer.reply_by),
    plot_count: db.plots.size(),
    waiting_count: db.line().size,
    reply_days: db.settings.reply_days,
  }
}

fn opening(db: State, staff: Staff, plot_id: Str, plot: Plot) -> Opening {
  next = db.next_for(plot).map(applicant => roster.listed(db, staff, db.line(), applicant))
  skipped = offers.skipped_for(db, plot)
    .map(((id, reason)) => Skipped { id, name: access.name_of(db, staff, id), reason })
  Opening { plot_id, plot: plot.details, next, skipped }
}

fn awaited(db: State, staff: Staff, id: Str, offer: Offer) -> Awaited {
  applicant = db.applicants.get(offer.applicant_id) else panic("applicants are never erased")
  person = roster.listed(db, staff, db.line(), applicant)
  Awaited {
    id,
    plot: offer.plot,
    person,
    reply_by: offer.reply_by,
    is_undelivered: db.undelivered.has(id),
  }
}

// The ids of those who are waiting, and whose account is disabled. This isn't part of `overview`,
// since a query that takes `db` can't read accounts.
export query disabled_applicants(_: Staff) -> List<Text> {
  db = database.state()
  database.members()
    .list().items
    .filter(member => member.disabled)
    .flat_map(member => db.applicants.all_with_key(it => it.waiting_account, member.id).keys())
}
