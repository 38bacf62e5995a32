# Waiting for a Garden Plot

A community garden's waiting list. Applicants tick the plots that they'd accept, and see their real position for each kind. When a plot is given up, the app names the longest-waiting person it suits, and the secretary makes an offer with a reply date. Being skipped is free, and declining twice means going to the back, though a secretary can forgive a decline from the applicant's page. Someone who can't garden yet can pause and keep their place, and a secretary's roll call pauses whoever doesn't say that they still want a plot. Someone who was taken off by mistake can be put back in their place. Offers and reminders go by mail, a paper list can be brought over, and everyone can read the history of their own place. NOTES.md has the rules and the open questions.

    ADMIN_EMAIL=you@example.com ADMIN_PASSWORD=a-long-password stet run --watch

**A decline that was saved before the app could forgive can't be forgiven,** since the place that came before it wasn't kept. It still counts, and the page has no button for it. The same person's later declines can be forgiven.

**A few invisible characters still pass as a name or a reason.** Only spaces and control or format characters are refused, and not others that show nothing, such as the Hangul filler (U+3164) and the blank Braille pattern (U+2800).

**Two plots can have names that look alike.** Only differences in case and in white space are caught, and not others, such as a Cyrillic "о" for a Latin one, or a character that shows nothing.

**A secretary who is on the list as a paper entry can forgive its declines or put it back,** since the app only knows that an entry is theirs by its account. The history says who did.

**An account that has given up a plot can be linked to an older paper entry,** and then has that entry's place. Linking is only refused while the account has a plot or an entry of its own.

**A letter that bounces after the relay has accepted it isn't noticed.** The desk only warns of an offer's letter that the relay itself refuses for good.

**Disabling an account isn't in the history,** and nor is enabling it. So a secretary could keep someone from answering an offer, and the history would only show that it ran out.

Open http://127.0.0.1:8081 and sign in with those. The first screen lists the steps for setting up a garden, and People, in the account menu, appoints more secretaries. With no mail settings, mail is printed instead. Admins can demote or disable each other. Running and testing need Node 22.15 or later, and some tests need Chromium.

    stet prove --thorough && stet test --thorough --scripts

## What's proved
The proofs trust Stet's store, sign-in and time zone data.

**Every mutation and job** keeps the rules below, which are also checked at each save (src/state.stet and src/rules.stet). Rows from an older release or a backup aren't proved, but a new release tests them against `State.invariants` before it starts.

The rules know entries and accounts, and not people. Someone who joins again has a new entry, with its own declines and history. If they accept a plot with it, the old one can no longer be put back. Someone who is entered from paper twice counts as two applicants.

Offers
- A plot has at most one live offer, and so does an applicant. While it's live, the applicant is still waiting, and the plot is vacant and isn't edited or deleted.
- Only a secretary makes an offer, and only to whoever is first on the list among those who could have the plot. They're the people it suits, leaving out anyone who is paused, has another offer, or is noted as having declined or missed it.
- A plot notes everyone who declines or misses it, and nobody else. The notes last until it's accepted, given up again or deleted, so a plot that has just become vacant has none. A secretary can also clear all of its misses, and forgiving a decline removes just that person's note on that plot.
- When a reply date is set, it's 1 to 90 days ahead, and the deadline is the moment that day ends in the garden. Neither is ever brought forward, even by a change of time zone.
- No offer is answered after its deadline, or runs out before it, and one that has ended never changes.
- Whoever accepts gets the plot and leaves the list, and nobody else is marked as having got a plot. The plot goes to their account, if they have one. That it gets their name is only tested.
- Once a plot is recorded, the only other way that it gets a gardener is for a secretary to give it back to whoever gave it up, if their account isn't waiting again. A secretary can still delete a vacant plot and record it anew with any gardener, whose name is then saved in the history.

Places
- Members and secretaries alike join as themselves, at the back, and not backdated. Only a secretary makes a paper entry or links one, and never to their own account. An account is on the list only once, and can't get on it while it has a plot.
- While someone is waiting, only declining an offer or having a decline forgiven changes their place, though a secretary can enter or put back someone ahead of them. A first decline keeps the place, and a second puts them behind everyone.
- No two people who are waiting share a place. For forgiving and putting back, that's checked on every call.
- Only a secretary forgives a decline, and never their own account's. It has to be the latest unforgiven one of someone who is waiting, so each is forgiven only once. Forgiving gives back just the place and the count of declines that they had before it, and changes no other entry, no offer and no plot's gardener.

Putting back
- Only a secretary puts an entry back, and never their own account's. The entry has to be off the list without having accepted a plot, and its history has to say that it was taken off, and never that its owner left.
- No entry is put back if the history shows that its account has accepted a plot since it was last taken off. That accepting writes that line is only tested.
- It comes back waiting since the same day, with the same ticks, details and declines. Its order among those of the same day, and that it comes back not paused, are only tested.
- Putting back changes no other entry, so everyone else stays in the same order. It changes no offer, plot or pause, and never returns someone to a roll call whose time has run out.

Who may change what
- If an applicant has an account, only they can answer their offer or change their ticks or contact details. Otherwise only a secretary can. Every entry has contact details, which are never removed.
- Only a secretary records plots, extends or withdraws an offer, takes someone else off the list, changes the settings or names another's account.
- A plot that's added or edited doesn't have another's name. Which names count as the same is only tested.
- Each new name or reason has something to read, though a name that's already saved may be copied, as to an accepted plot. Which characters count as readable is only tested (src/legible.stet).

Pauses and roll calls
- Nobody who is paused has a live offer.
- Pausing, coming back, confirming, and starting, cancelling or closing a roll call change nobody's place or declines, and take nobody off the list. Coming back changes no offer.
- Someone is only paused in one of two ways. They ask for it (or a secretary does, if they have no account), until a day 1 to 365 days ahead. Or a roll call asked them, and they hadn't answered when its closing date ended.
- A pause only ends at their own word (a secretary's, if they have no account), when they leave or are taken off, or once its day has begun in the garden, even in a new time zone.
- Only a secretary starts or cancels a roll call, and only one is open. Its deadline is the end of a day 14 to 90 days ahead, and neither that nor the time zone changes meanwhile. It only asks those who are waiting and not paused when it starts. That it asks all of them is only tested.
- Only the applicant answers a roll call (or a secretary, if they have no account). They've answered just when their history gains a line saying that they confirmed, paused, resumed, left, accepted or declined.
- Whoever answers isn't left paused for not answering, even if that was for an earlier roll call. Someone whom an older release left that way still has to resume.
- When a roll call closes, it pauses everyone it asked who is still waiting and hasn't answered. Someone who has an offer is instead paused when that ends, if they still haven't answered.

The history
- A line is never edited or removed.
- Each save adds at least one line if it changes an entry, contact details, a plot, or an offer's status or deadline, pauses someone or brings them back, or starts or ends a roll call.
- Forgiving adds a line with the applicant, the plot and a reason, and putting back adds one with the applicant and a reason. A plot that's added with a gardener gets a line that names them.
- For other changes, it's only tested that the line is the right one, and that each person affected gets one. That includes the lines that putting back and roll calls go by. How a line is shown is only tested too.

**The positions that an applicant is sent** are their real ones. The overall position counts everyone who is waiting ahead of them. The position for a kind counts just those who ticked it and aren't paused. The number of paused people ahead is right too (src/applicants.stet). Among those who aren't paused, whoever is first for a kind that they ticked is next for such a plot, and nobody else is, unless someone has another offer or has declined or missed that plot (src/queue.stet).

**Saving the relay's answer to a letter** changes nothing but the desk's warnings, so it changes no offer and nobody's place (src/post.stet).

**A member can't read another applicant's saved name, phone or note** through today's queries about entries, positions, history or their plot. Those details make no difference to the reply, even to a refusal (src/privacy.stet). It's only tested that a member can't read another's ticks or history, including the reason that they were taken off. The proof also leaves out mutations, mail, the copy of a gardener's name on their plot, and the names that are kept in the history.

## What's only tested
- That a valid request is accepted, and that the jobs which end offers, pauses and roll calls run. The rules above only say what can't happen.
- That random seasons on the server match a list kept on paper (src/model.tests). They have accounts, backdating, changes of ticks, leaving, putting back, linking, forgiving, giving back, asking again, pauses and roll calls. After each step, everyone who is waiting with an account has to have been mailed their offer's and their roll call's dates.
- That someone who is put back is in their old order among those of the same day, and is again if a decline is then forgiven. Choosing the place is proved right if the others' places are in the order that they were given (src/queue.stet). That they are, and finding that order in the history, are only tested.
- That the store's rules refuse a bad change (src/state.tests).
- The daily limit on a member's changes, which is checked at every save.
- That confirming is refused once the time to answer is up, and a roll call's counts and its list of who hasn't answered.
- Deadlines across real changes of the clocks.
- The secretary's list and its reasons for skipping people, a newcomer's positions, counts of plots, the warnings about a disabled account and a refused letter, what a secretary is shown before forgiving, the list of those who were taken off, and the mail. Nothing about the page is proved, including its choice of "best chance".
- The rest of who may see what (src/access.tests).
- Old screens, people acting at once, lost replies, crashes and restarts.

## Finding your way
Start at src/records.stet for the data, src/queue.stet for the order of the list, and src/access.stet for who may see what. The other files in src/ export what the screens in site/src/ call, and share/ has what both sides use.

The page uses Stet's look, data table, dialogs, menus, toasts, comboboxes, avatar and icons. The grid of positions is a plain table and not extra/data_table, since it's a fixed chart of size against sun, with no rows to sort, filter or turn into cards.

## Putting it online
Stet's pages are experimental, and `stet doc KNOWN.pages` lists their known bugs.

For a hosting service, run `stet release --verify --target x86_64-linux-gnu` and then `stet deploy docker`, which adds a Dockerfile and out/backup. Ship everything in out/, and give it these settings. `stet doc DEPLOY BACKUPS` has the rest.
- HOST=0.0.0.0 serves other machines, and PORT is 8080 by default. HOSTS lists the names that people call it by, separated by commas, such as notes.example.com or a router's nas.lan or nas.fritz.box. The server refuses any other, apart from an address or a local name such as localhost.
- STET_BEHIND_PROXY=https says that a proxy in front of it handles TLS. With no proxy, as on a local network, set it to `none`. Passwords and cookies then travel unencrypted.
- DATA is the folder that it saves in, which has to be on a disk that lasts. After the first start, set DATA_THERE=1, so that it won't start empty if that disk is missing. Back it up with `out/backup --from FOLDER --to NEW_FOLDER`, and never with cp.
- ADMIN_EMAIL and ADMIN_PASSWORD add an admin. Use an address that's yours, since its mail can reset the password. If no admin can sign in, a new address adds another.
- SMTP is the mail relay's HOST:PORT, and SMTP_LOGIN is user:password@HOST if it needs a login. MAIL_FROM is the sender's address, and SITE_URL is where a mail's links lead.
