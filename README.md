# Waiting for a Garden Plot

A community garden's waiting list. Applicants tick the plots that they'd accept, and see their real position for each kind. When a plot is given up, the app names the longest-waiting person it suits, and the secretary makes an offer with a reply date. Being skipped is free, and declining twice means going to the back. Offers and reminders go by mail, a paper list can be brought over, and everyone can read the history of their own place. NOTES.md has the rules and the open questions.

    ADMIN_EMAIL=you@example.com ADMIN_PASSWORD=a-long-password stet run --watch

Open http://127.0.0.1:8081 and sign in with those. The first screen lists the steps for setting up a garden, and People, in the account menu, appoints more secretaries. With no mail settings, mail is printed instead. Admins can demote or disable each other. Running and testing need Node 22.15 or later, and some tests need Chromium.

    stet prove --thorough && stet test --thorough --scripts

## What's proved
These hold for every mutation and job, and are also checked at each save (src/state.stet and src/rules.stet).

- A plot has at most one live offer, and so does an applicant.
- Only a secretary makes an offer, of a vacant plot, to someone it suits. Nobody it suits who has waited longer is passed over, unless they have another offer or are noted as having declined or missed this plot. Keeping those notes is only tested.
- No offer is answered after its deadline, or runs out before it, and one that has ended never changes. Turning the reply date into that deadline is only tested.
- Nothing but declining an offer changes someone's place, though they can leave or be taken off, and a secretary can enter someone ahead of them. A first decline keeps the place, and a second puts them behind everyone.
- Whoever accepts gets the plot and leaves the list.
- If an applicant has an account, only they can answer their offer or change their ticks.
- Members join at the back, and an account is on the list only once.
- A line of the history is never edited or removed. That each change gets a line is only tested.

Those say what can't happen. That an offer can be made and answered is only tested.

## What's only tested
- The figures, lists and drawings on each screen, and the mail. Nothing about the page is proved.
- That applicants can't find out each other's names, phones or notes. It is proved that saved contact details are only read for their owner or a secretary, but not what's then done with them.
- Old screens, people acting at once, lost replies, crashes and restarts.
- That random seasons on the server match a list kept on paper (src/model.tests).

## Finding your way
Start at src/records.stet for the data, src/queue.stet for the order of the list, and src/access.stet for who may see what. The other files in src/ export what the screens in site/src/ call, and share/ has what both sides use.

The page uses Stet's look, data table, dialogs, menus, toasts, comboboxes, avatar and icons. The grid of positions is a plain table and not extra/data_table, since it's a fixed chart of size against sun, with no rows to sort, filter or turn into cards.

## Putting it online
Stet's pages are experimental, and `stet doc KNOWN.pages` lists their known bugs.

For a hosting service, run `stet release --verify --target x86_64-linux-gnu` and then `stet deploy docker`, which adds a Dockerfile and out/backup. Ship everything in out/, and give it these settings. `stet doc DEPLOY BACKUPS` has the rest.
- HOST=0.0.0.0 serves other machines, and PORT is 8080 by default. HOSTS lists the names that people call it by, separated by commas, such as notes.example.com or a router's nas.lan or nas.fritz.box. The server refuses any other, apart from an address or a local name such as localhost.
- STET_BEHIND_PROXY=https says that a proxy in front of it handles TLS. With no proxy, as on a local network, set it to `none`. Passwords and cookies then travel unencrypted.
- DATA is the folder that it saves in, which has to be on a disk that lasts. After the first start, set DATA_THERE=1, so that it won't start empty if that disk is missing. Back it up with `out/backup --from FOLDER --to NEW_FOLDER`, and never with cp.
- ADMIN_EMAIL and ADMIN_PASSWORD add an admin. Use an address that's yours, since its mail can reset the password. If no admin can sign in, a new address adds another.
- SMTP is the mail relay's HOST:PORT, and SMTP_LOGIN is user:password@HOST if it needs a login. MAIL_FROM is the sender's address, and SITE_URL is where a mail's links lead.
