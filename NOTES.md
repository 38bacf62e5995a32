# Notes

## Open questions
- **Should ignoring an offer cost anything?** The brief says that only turning one down does, so an offer that runs out is free. Someone could stay silent to avoid a decline. The secretary sees how many offers each person has missed, and can take them off the list.
- **Should a second plot wait for someone who is already considering one?** Here it goes to the next person, so that plots don't stand empty and nobody has to decline twice in one week.
- **May the secretary backdate someone?** Here they may, since a garden usually has a paper list to bring over. It moves later people down, so the history records who did it.

## Rules that must always hold
Offers
1. A plot has only one live offer, and so does a person.
2. Only a vacant plot is offered, and only to the longest-waiting person it suits. That leaves out anyone who is considering another plot, or who has declined or missed this one since it fell vacant.
3. Nobody can accept or decline an offer after its reply date, whatever their screen shows.
4. An offer never runs out early, and one that has ended never changes.
5. A plot's size, sun and beds don't change while it's on offer.
6. Whoever accepts gets the plot and leaves the list. A vacant plot goes to nobody else, except back to the person who gave it up.

Places

7. Nothing but declining an offer changes my place. Being skipped, changing my ticks, missing a reply date and having an offer withdrawn are all free.
8. My first decline leaves me where I am. My second puts me behind everyone, with a clean slate.
9. My account is on the list only once.

Who may see and do what

10. A visitor sees only the garden's name, and can create an account.
11. A member sees their own place, offers and history, and counts of the others. They never see another applicant's name or contact details.
12. Only I can change my ticks or answer my offer. The secretary does those for someone who has no account.
13. Only a secretary records plots, makes and withdraws offers, backdates an entry, takes someone else off the list or changes the garden's settings. An admin is a secretary who also gives out roles.
14. The history is never rewritten.

## Other rules
- A plot suits me if I ticked its size, its sun and its kind of beds.
- An offer that suited me when it was made counts if I decline it, even if I've changed my ticks since.
- I can reply until the end of the reply date, in the garden's time zone.
