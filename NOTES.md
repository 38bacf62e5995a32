# Notes

## Open questions
- **Should ignoring an offer cost anything?** The brief says that only turning one down does, so an offer that runs out is free. Someone could stay silent to avoid a decline. The secretary sees how many offers each person has missed, and can take them off the list.
- **Should a second plot wait for someone who is already considering one?** Here it goes to the next person, so that plots don't stand empty and nobody has to decline twice in one week. But if the first offer is then withdrawn, they've lost both plots, and a secretary could arrange that.
- **May the secretary backdate someone?** Here they may, since a garden usually has a paper list to bring over. It moves later people down, so the history records who did it.
- **Should a plot that's deleted and added again count as the same plot?** Here it's a new one. So a secretary can hand a vacant plot to anyone by adding it as theirs, and the history says only that it was deleted and added. Someone can also be sent to the back for declining that one plot twice. The alternative is to refuse to delete a plot that has been given up or offered, though that's now the only way to correct a gardener's name.
- **Should a decline be forgiven if the plot was described wrongly?** Here it still counts after the plot is corrected, and they aren't asked again. Nothing undoes a decline, even one that the secretary recorded by mistake.
- **Should someone whose account is disabled be offered plots?** Here they are. They get no mail, nobody can answer for them, and the desk gives no warning, so each plot stands empty until the offer ends. The alternatives are to skip them, or to let the secretary answer.
- **Is it all right that the time zone can't change while an offer is live?** The secretary has to wait, or withdraw the offers and make them again. The alternative is to move their deadlines, which could end one on the spot.

## Rules that must always hold
Offers
1. A plot has only one live offer, and so does a person.
2. Only a vacant plot is offered, and only to the longest-waiting person it suits. That leaves out anyone who is considering another plot, or who has declined or missed this one since it last became vacant.
3. Nobody can accept or decline an offer after its reply date, whatever their screen shows.
4. An offer never runs out early, and one that has ended never changes.
5. A plot can't be edited or deleted while it's on offer.
6. Whoever accepts gets the plot and leaves the list. A vacant plot goes to nobody else, except back to the person who gave it up.

Places

7. Nothing but declining an offer changes my place. Being skipped, changing my ticks, missing a reply date and having an offer withdrawn are all free.
8. My first decline leaves me where I am. My second puts me behind everyone, with a clean slate.
9. My account is on the list only once, and nobody shares my place.

Who may see and do what

10. A visitor sees only the garden's name, and can create an account.
11. A member sees their own place, offers and history, and counts of the others. They never see another applicant's name or contact details.
12. Only I can change my ticks or contact details, or answer my offer. The secretary does those for someone who has no account.
13. Only a secretary records plots, makes and withdraws offers, backdates an entry, takes someone else off the list or changes the garden's settings. An admin is a secretary who also gives out roles.
14. The history is never rewritten.

## Other rules
- A name or a reason that has only spaces and Unicode's control or format characters is refused. That includes an account's name and a plot's gardener. One that's already saved still shows, but has to be corrected at the next edit of its entry, its plot or the settings.
- A plot suits me if I ticked its size, its sun and its kind of beds.
- An offer that suited me when it was made counts if I decline it, even if I've changed my ticks since.
- I can reply until the end of the reply date, in the garden's time zone, which can't be changed while any offer is live.
- A reply date is from tomorrow to 90 days ahead. The secretary can put it back while the offer is live, but never bring it forward.
- The secretary can go back to those who missed a plot, but not to those who declined it.
- A plot that's given back and then given up again starts from the top of the list, even for those who declined it before.
- I can't leave the list, or be taken off it, while I have an offer. If I come back, I start at the back.
- My position for a kind counts everyone ahead of me who ticked it, even if they have an offer. My "best chance" is among the kinds that the garden has.
- People who have waited since the same day go in the order that they were entered.
- I can't join the list while I have a plot that I got through my account.
- A paper entry can be linked once, to an account that has no entry or plot. A secretary can't link one to their own.
- Disabling an account doesn't take its entry off the list.
- I'm mailed when my offer is made, extended or withdrawn or runs out, and if I'm taken off the list. I'm reminded two days before the reply date, unless I've only just been told it.
- If mail is held up, I get just the latest news, and nothing about an offer that I've already answered. A letter waits up to 91 days for the relay, but one that the relay refuses is only logged.
- Secretaries are mailed when someone else answers an offer or gives up a plot, and when an offer runs out.
- The history notes each change to a name, phone or note. It keeps an earlier name, which only secretaries see.
- Once a member has added 50 lines to the history in a day (by UTC), they can't join or edit until the next. They can still answer an offer, leave or give up a plot. Any account, even a secretary's, is held to 10,000 saves in 24 hours.
- An entry's details and history are kept after it leaves the list.
