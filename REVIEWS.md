# Reviews

## 8 January 2027, at da2a860

### What was tried
- **The built server, against a separate model.** 30 runs, of about 12,000 changes in all, among paper entries of the same two days: taking off, putting back, declining, forgiving, pausing and leaving, with 90 kills. The order was right after every change.
- **Older data.** People who were taken off by a build from before forgiving (44ee7e8) were put back in the right order, even with a ticket given out again.
- **Callers.** A visitor and another member on twelve calls, a repeated call, eight requests to put one person back at once, the edges of a pause's day, and joining while invited.
- **Size.** With 5,000 waiting, 200 plots and 450,000 lines of history, a restart took 2 s, and each call under half a second, apart from the desk. That took 3 s and sent 76 MB, with 4,500 people skipped for each of 200 vacant plots.
- **The page and the mail.** Overlapping roll calls, a lost reply, a half-typed reason, odd addresses of screens, a phone's width, and reasons with control characters or 200 emoji.

### Bugs
**1. Someone who confirms a roll call in time can stay paused "for not answering", with no end date.**

The input is case 8 of the ticket on putting back, with confirming in place of resuming:
1. On 1 March, Ann, Bo and Cy join, and a roll call starts that closes on 15 March. Bo and Cy confirm.
2. On 10 March, Ann is offered Plot 1, to answer by 20 March. On 17 March, a second roll call starts that closes on 31 March.
3. On 21 March, her offer has run out, and she's paused.
4. On 24 March, she's mailed "please sign in and confirm by the end of March 31, 2027. Otherwise you'll be paused". Her page asks the same, and she presses "Yes, I still want one".

*The right answer:* she's back in line, as that letter and the question lead her to expect. Or else she's refused and told to resume, since NOTES.md says of someone who is paused for not answering, "I can't confirm after that".

*What it did:* it said "The roll call has been answered", wrote "Confirmed that a plot is still wanted" in her history, and counted her as having answered. But her page still said "You're paused, since you didn't answer the roll call". On 2 April she was still paused, Bo was next for all three plots, and a new roll call wouldn't have asked her.

It's worse for a paper entry, since nobody sees that banner. With Dee in Ann's place, the roll call's screen lists her with "Confirm for them", and doesn't say that she's paused. The secretary presses it, Dee drops off that screen as answered, and every plot still goes past her.

### For the owner to decide
Each of these was seen, and may be what you want.

1. **Should putting back warn of a later stay?** Ann is taken off, joins again, and then leaves, or accepts a plot and gives it up. She can be put back as 1st, ahead of people who have never had a plot. NOTES.md asks whether that should be allowed. Note too that neither the form nor that entry's page mentions the later stay, so the secretary can't tell from there.
2. **Should a decline follow the person?** Bo is taken off, joins again, and declines Plot 1. The secretary takes the new entry off and puts back the old one. Bo now has no decline, and is next for Plot 1 again, though NOTES.md's rule 2 leaves out anyone who has declined it.
3. **Should putting back warn of a second paper entry?** Dee is taken off by mistake, and entered again with her old day, which was the only remedy until now. She's still among those taken off, and putting her back gives no warning. She's then 1st and 2nd, and can be offered two plots at once.
4. **Should the page let a secretary record that someone with no account has left?** It only has "Take off the list". So someone who phones to leave is listed as taken off, and can be put back.
5. **Should a secretary be able to get a plot by taking off those ahead?** One who was 4th took off Ann, Bo and Cy, offered themselves Plot 1, accepted, and put all three back. The garden's history has each step, but theirs don't say that a plot went past them.
6. **Should linking, or enabling an account, send the letters that were missed?** Dee's paper entry is linked after a roll call's reminder, while she has an offer. The secretary can no longer answer for her, and her first letters say that the offer has run out and that she's paused. Someone whose account is disabled through a roll call is paused, and gets no letter when it's enabled.

The three limits at the top of README.md are as it gives them. Of those, the one that can cost someone their place is that a second decline from before forgiving can't be undone.

## 8 January 2027, a second look, at bdaa867

**No new bug was found.** The code hasn't changed since the review above, so its bug and its questions still stand. This one looked at accounts, plots, forms, the relay and the disk.

### What was tried
- **The built server, with a relay that refuses.** Eight kinds of refusal, 14 full mailboxes ahead of an offer's letter, and garden and plot names with NUL, line breaks or 40 emoji.
- **Accounts.** Two admins demoting each other at once, 60 times. Invitations to taken, odd and higher-ranked addresses, deleting one that was accepted, a reset link for a disabled account, and restarts with other values of ADMIN_EMAIL.
- **The data.** A log cut short, a second server on the same folder and a missing folder with DATA_THERE were each refused at the start. A folder reached through a link worked. In scenes: a full disk across a reply date, the clock set back five days, and a roll call of 601 that closed while the server was down. A new time zone with 2,000 paused took 0.1 s.
- **The page.** Two secretaries editing one entry, forms left open past midnight, and a plot that changed hands while "Has Olive given up Plot 9?" was open. Also being demoted or disabled with a screen open, the form for linking, odd settings, browsers in far time zones, dark mode and random clicking.

### For the owner to decide
Each of these was seen, and may be what you want.

1. **Should disabling an account be in the history?** Ann is 1st, and Sam, a secretary, is 2nd. Sam disables her account, offers her Plot 1 until the next day, enables her once it has run out, and offers himself the plot. She gets no mail and couldn't have answered. Both histories show only an offer that ran out, and the account no longer shows as disabled.
2. **Should withdrawing warn that it will pause someone?** Ann has an offer when a roll call that she hasn't answered closes. The secretary withdraws it, which is the only way to correct the plot. The dialog says only that she "will keep their place, and it won't count as a decline". She's paused at once with no end date, as NOTES.md says, and Bo is next for that plot.
3. **Should a secretary hear that a letter was refused?** The relay answers an offer's letter once with "552 5.2.2 Mailbox full", or with a plain "550 Sending limit exceeded". It's never tried again, even after a restart, and only the log says so. The offer stays live, so it can run out unseen. The five refusals that looked temporary, or like a wrong setting, were retried after five minutes.
4. **Should linking keep the ticks that someone chose themselves?** Dee is on the paper list for any plot. She creates an account and joins, ticking only full sun. To link her, the secretary has to take the new entry off first. She's then down for any plot, so declining a shady one would count. Her only letter is "You've been taken off the waiting list", since linking sends none.
5. **Should a gardener be told when a secretary marks their plot as given up?** Ann has Plot 1 through her account. She gets no mail, her history still ends with "Accepted Plot 1", and her page becomes "Join the waiting list" with no explanation.
6. **Should a slip with "Give back" clear a plot's declines?** Ann declines Plot 9. The secretary gives it back to Olive, and marks it as given up again the same day. Ann is next for it again, and declining the same plot sends her to the back. NOTES.md allows this, and a secretary can forgive it.
7. **Should a position say when it doesn't apply to the plot that's vacant?** Ann misses the offer of the garden's only plot. Her page says "You're 1st in line" and Bo's says 2nd, though Bo is next for it. README.md gives this limit, but neither page does.
8. **Should a secretary who is waiting be led to their own offer and roll call?** The link in their letter opens the desk, which has no button to accept, and doesn't ask the roll call's question. Both are only under "My own place", in the account menu.
9. **Should a held reminder replace a held offer?** After an outage through both, Ann gets both letters, though NOTES.md says "just the latest news". They give the same date, so this wasn't counted as a bug.
