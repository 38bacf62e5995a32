# Waiting for a Garden Plot

This is a web app that keeps a community garden's waiting list. Applicants tick the kinds of plot that they'd accept, and see their real position for each kind. When a plot is given up, the app names the longest-waiting person it suits, and the garden's secretary makes them an offer with a reply date. Being skipped costs nothing, but declining twice means going to the back.

Someone who can't garden yet can pause and keep their place. A secretary can bring over a paper list, hold a roll call to ask who still wants a plot, forgive a decline, and put back someone who was taken off by mistake. Offers and reminders go by mail, and everyone can read the history of their own place. NOTES.md has the rules.

## Offering your first plot
You need Stet, and Node 22.15 or later. Start the server from this folder:

    ADMIN_EMAIL=you@example.com ADMIN_PASSWORD=a-long-password stet run --watch

1. Open http://127.0.0.1:8081, and sign in with that address and password. You're the garden's secretary.
2. Go to **Plots**, and press **Add a plot**. Name it "Plot 1", leave the rest as it is, and press **Add plot**.
3. To play an applicant, open the same address in a private window, and press **Create an account**. Enter ann@example.com, the name "Ann" and the password "a-long-password", and press **Join**.
4. With no mail settings, the server prints its mail in the terminal. Enter the code that it has just printed, and press **Join** again.
5. Tick **Medium**, **Full sun** and **Open ground**, and press **Join the list**. The page says "You're 1st in line".
6. In the secretary's window, go to **Offers**, which names Ann as next in line for Plot 1. Press **Offer it**.
7. In Ann's window, press **Accept**, and then **Yes, accept**. The page says "Plot 1 is yours", and the secretary's table of plots has Ann as its gardener.

For a real garden, first set its name and time zone under **Garden settings**, in the account menu. **People**, in the same menu, appoints more secretaries. Admins can demote or disable each other.

## Limits
- **A decline that was saved before the app could forgive can't be forgiven,** since the place that came before it wasn't kept. It still counts, and the page has no button for it. The same person's later declines can be forgiven.
- **Someone whom an older release left paused has to resume,** even though they confirmed a later roll call. They're listed under "Only paused" on the waiting list.
- **A few invisible characters still pass as a name or a reason.** Only spaces and control or format characters are refused, and not others that show nothing, such as the Hangul filler (U+3164) and the blank Braille pattern (U+2800).
- **Two plots can have names that look alike.** Only differences in case and in white space are caught, and not others, such as a Cyrillic "о" for a Latin one, or a character that shows nothing.
- **A secretary who is on the list as a paper entry can forgive its declines or put it back,** since the app only knows that an entry is theirs by its account. The history says who did.
- **The app knows entries and accounts, and not people.** Someone who joins again has a new entry, with its own declines and history. Someone who is entered from paper twice counts as two applicants.
- **An account that has given up a plot can be linked to an older paper entry,** and then has that entry's place. A plot only prevents linking while the account still has it.
- **A secretary can delete a vacant plot and record it again with any gardener,** without making an offer. The history names that gardener.
- **Being first for a kind of plot doesn't always mean being next for the one that's vacant.** A position takes no account of who has another offer, or has declined or missed that plot.
- **A letter that bounces after the relay has accepted it isn't noticed.** The desk only warns of an offer's letter that the relay itself refuses for good.
- **Disabling an account isn't in the history,** and nor is enabling it. So a secretary could keep someone from answering an offer, and the history would only show that it ran out.

## What's proved
These commands run the proofs and the tests. Some of the tests need Chromium.

    stet prove --thorough && stet test --thorough --scripts

**No call or background job can break rules 1 to 13 or 16 to 18 in NOTES.md,** apart from giving out roles, which is only tested. They cover offers, places, forgiving, putting back, pauses, roll calls, who may change what, and the history. src/state/rule_list.stet gives the exact rules, which are also checked at each save. It has some smaller ones too, such as how far ahead a date can be, and that a change to the list or a plot adds to the history. There are four things to know about these proofs.
- They say what can't happen. That a valid request is accepted, and that the jobs which end offers, pauses and roll calls run, is only tested.
- Rules 10 and 13 go by the lines in the history. That leaving, accepting and the like write the right line is only tested.
- When someone is forgiven or put back, that nobody shares their place is checked on every call.
- They trust Stet's store, sign-in and time zone data, and don't cover rows from an older release or a backup. A new release tests those against `State.invariants` before it starts.

**The positions that an applicant is sent are their real ones,** overall and for each kind of plot, and so is the number of paused people ahead (src/applicants.stet). Among those who aren't paused, whoever is first for a kind that they ticked is next for such a plot, unless someone has another offer or has declined or missed that plot (src/queue.stet).

**A member can't read another applicant's saved name, phone or note** through today's queries about entries, positions, history or their plot (src/privacy.stet). This proof leaves out mutations, mail, the copy of a gardener's name on their plot, and the names that are kept in the history.

## What's only tested
- Random seasons on the server are compared with a list that's kept on paper (src/model.tests). They use each way of changing the list, and check that everyone who is waiting with an account has been mailed their offer's and their roll call's dates.
- The rest of who may see what (rules 14 and 15) is tested in src/access.tests. That includes keeping a member from reading another's ticks or history.
- Tests show that someone who is put back isn't paused, and is in their old order among those of the same day. Choosing that place is proved right if the others' places are in the order that they were given. That they are, and finding that order in the history, are only tested.
- Tests show that a roll call asks everyone it should, that its counts are right, and that confirming is refused once the time is up.
- Tests show that each person affected by a change gets the right line in their history, and that an accepted plot gets its gardener's name.
- Which characters count as readable, and which names of plots count as the same, are only tested. So is the daily limit on a member's changes, which is checked at every save.
- The mail is only tested, and so is what a secretary is shown, such as the list, the reasons for skipping people and the warnings. So are a newcomer's positions and the counts of plots. Nothing about the page is proved, including its choice of "best chance".
- Scenes try old screens, people acting at once, lost replies, crashes, restarts, and deadlines across real changes of the clocks.
- Each of the store's rules is broken on purpose, to show that it refuses a bad change (src/state.tests).

## Finding your way
Start at src/records.stet for the data, src/queue.stet for the order of the list, src/access.stet for who may see what, and src/post.stet for the mail. src/routes.stet lists the files that export what the screens in site/src/ call. share/ has what both sides use, and src/helpers/ has what the tests share.

The page uses Stet's look, data table, dialogs, menus, toasts, comboboxes, avatar and icons. The grid of positions is a plain table and not extra/data_table, since it's a fixed chart of size against sun, with no rows to sort, filter or turn into cards.

## Putting it online
Stet's pages are experimental, and `stet doc KNOWN.pages` lists their known bugs.

For a hosting service, run `stet release --verify --target x86_64-linux-gnu` and then `stet deploy docker`, which adds a Dockerfile and out/backup. Ship everything in out/, and give it these settings. `stet doc DEPLOY BACKUPS` has the rest.
- HOST=0.0.0.0 serves other machines, and PORT is 8080 by default. HOSTS lists the names that people call it by, separated by commas, such as notes.example.com or a router's nas.lan or nas.fritz.box. The server refuses any other, apart from an address or a local name such as localhost.
- STET_BEHIND_PROXY=https says that a proxy in front of it handles TLS. With no proxy, as on a local network, set it to `none`. Passwords and cookies then travel unencrypted.
- DATA is the folder that it saves in, which has to be on a disk that lasts. After the first start, set DATA_THERE=1, so that it won't start empty if that disk is missing. Back it up with `out/backup --from FOLDER --to NEW_FOLDER`, and never with cp.
- ADMIN_EMAIL and ADMIN_PASSWORD add an admin. Use an address that's yours, since its mail can reset the password. If no admin can sign in, a new address adds another.
- SMTP is the mail relay's HOST:PORT, and SMTP_LOGIN is user:password@HOST if it needs a login. MAIL_FROM is the sender's address, and SITE_URL is where a mail's links lead.
