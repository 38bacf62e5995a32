# Reviews

## 8 January 2027, at da2a860

### What was tried
- **The built server, against a separate model.** 30 runs, of about 12,000 changes in all, among paper entries of the same two days: taking off, putting back, declining, forgiving, pausing and leaving, with 90 kills. The order was right after every change.
- **Older data.** People who were taken off by a build from before forgiving (44ee7e8) were put back in the right order, even with a ticket given out again.
- **Callers.** A visitor and another member on twelve calls, a repeated call, eight requests to put one person back at once, the edges of a pause's day, and joining while invited.
- **Size.** With 5,000 waiting, 200 plots and 450,000 lines of history, a restart took 2 s, and each call under half a second, apart from the desk. That took 3 s and sent 76 MB, with 4,500 people skipped for each of 200 vacant plots.
- **The page and the mail.** Overlapping roll calls, a lost reply, a half-typed reason, odd addresses of screens, a phone's width, and reasons with control characters or 200 emoji.

### Bugs
**1. Someone who confirms a roll call in time can stay paused "for not answering", with no end date.**

The input is case 8 of the ticket on putting back, with confirming in place of resuming:
1. On 1 March, Ann, Bo and Cy join, and a roll call starts that closes on 15 March. Bo and Cy confirm.
2. On 10 March, Ann is offered Plot 1, to answer by 20 March. On 17 March, a second roll call starts that closes on 31 March.
3. On 21 March, her offer has run out, and she's paused.
4. On 24 March, she's mailed "please sign in and confirm by the end of March 31, 2027. Otherwise you'll be paused". Her page asks the same, and she presses "Yes, I still want one".

*The right answer:* she's back in line, as that letter and the question lead her to expect. Or else she's refused and told to resume, since NOTES.md says of someone who is paused for not answering, "I can't confirm after that".

*What it did:* it said "The roll call has been answered", wrote "Confirmed that a plot is still wanted" in her history, and counted her as having answered. But her page still said "You're paused, since you didn't answer the roll call". On 2 April she was still paused, Bo was next for all three plots, and a new roll call wouldn't have asked her.

It's worse for a paper entry, since nobody sees that banner. With Dee in Ann's place, the roll call's screen lists her with "Confirm for them", and doesn't say that she's paused. The secretary presses it, Dee drops off that screen as answered, and every plot still goes past her.

### For the owner to decide
Each of these was seen, and may be what you want.

1. **Should putting back warn of a later stay?** Ann is taken off, joins again, and then leaves, or accepts a plot and gives it up. She can be put back as 1st, ahead of people who have never had a plot. NOTES.md asks whether that should be allowed. Note too that neither the form nor that entry's page mentions the later stay, so the secretary can't tell from there.
2. **Should a decline follow the person?** Bo is taken off, joins again, and declines Plot 1. The secretary takes the new entry off and puts back the old one. Bo now has no decline, and is next for Plot 1 again, though NOTES.md's rule 2 leaves out anyone who has declined it.
3. **Should putting back warn of a second paper entry?** Dee is taken off by mistake, and entered again with her old day, which was the only remedy until now. She's still among those taken off, and putting her back gives no warning. She's then 1st and 2nd, and can be offered two plots at once.
4. **Should the page let a secretary record that someone with no account has left?** It only has "Take off the list". So someone who phones to leave is listed as taken off, and can be put back.
5. **Should a secretary be able to get a plot by taking off those ahead?** One who was 4th took off Ann, Bo and Cy, offered themselves Plot 1, accepted, and put all three back. The garden's history has each step, but theirs don't say that a plot went past them.
6. **Should linking, or enabling an account, send the letters that were missed?** Dee's paper entry is linked after a roll call's reminder, while she has an offer. The secretary can no longer answer for her, and her first letters say that the offer has run out and that she's paused. Someone whose account is disabled through a roll call is paused, and gets no letter when it's enabled.

The three limits at the top of README.md are as it gives them. Of those, the one that can cost someone their place is that a second decline from before forgiving can't be undone.
