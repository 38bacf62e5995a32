# Notes

## Open questions
There are none.

## Rules that must always hold
Offers
1. A plot has only one live offer, and so does a person. Nobody who is paused has one.
2. Only a vacant plot is offered, and only to the longest-waiting person who ticked its size, its sun and its kind of beds. That leaves out anyone who is paused or is considering another plot, or who has declined or missed this one since it last became vacant. A decline that's forgiven doesn't count, and a secretary can go back to those who missed it.
3. I can answer an offer until its reply date ends in the garden's time zone, and no later, whatever my screen shows. An offer never runs out early, and one that has ended never changes.
4. A plot can't be edited or deleted while it's on offer.
5. Whoever accepts gets the plot and leaves the list. A vacant plot goes to nobody else, except back to the person who gave it up.

Places

6. Nothing but declining an offer, or having a decline forgiven, changes my place or my count of declines. Being skipped, changing my ticks, missing a reply date, having an offer withdrawn, pausing and roll calls are all free, and the last two take nobody off the list. Nothing that the mail relay does changes a place or an offer.
7. My first decline leaves me where I am. My second puts me behind everyone, with a clean slate.
8. My account is on the list only once, and nobody shares my place.
9. While I'm waiting, a secretary can forgive my latest decline that isn't forgiven yet, and then the one before it. Each gives back just the place and the count of declines that I had before it. It leaves everyone else in the same order, changes no offer and takes no plot from anyone.
10. A secretary can put me back if I was taken off, however long ago, and not if I left at my own word or accepted a plot. It's refused if my account is waiting again, has a plot, or has accepted one since I was last taken off. Putting me back leaves everyone else in the same order, and disturbs no offer.

Pauses and roll calls

11. I'm only paused at my own word, or because a roll call asked me and my time to answer ran out.
12. Only one roll call is open at a time.
13. Confirming, pausing, resuming, leaving, accepting or declining answers a roll call, and nothing else does. Once my answer has been accepted, I'm not left paused for not answering, even an earlier roll call.

Who may see and do what

14. A visitor sees only the garden's name, and can create an account.
15. A member sees their own place, offers and history, and counts of the others. They never see another applicant's name or contact details.
16. Only I can change my ticks or contact details, answer my offer, pause, resume or confirm. A secretary does those for someone who has no account.
17. Only a secretary records plots, makes and withdraws offers, backdates an entry, takes someone else off the list, starts or cancels a roll call, or changes the garden's settings. Only a secretary forgives a decline or puts an entry back, and never their own account's. An admin is a secretary who also gives out roles.
18. The history is never rewritten.

## Other rules
The list
- People who have waited since the same day go in the order that they were entered.
- My position for a kind counts everyone ahead of me who ticked it and isn't paused, even if they have an offer. My overall position counts everyone. I'm told how many paused people are ahead, whatever they ticked. My "best chance" is among the kinds that the garden has.
- I can't join while I have a plot that I got through my account.
- I can't leave, be taken off or pause while I have an offer. If I join again, I start at the back, and not paused.
- A paper entry can be linked once, to an account that has no entry or plot. A secretary can't link one to their own.
- If my account is disabled, I keep my place and my turn, but I get no mail, and nobody can answer for me. Wherever the desk names me as next for a plot or as yet to reply, it says so, and what can be done.

Offers
- A reply date is from tomorrow to 90 days ahead. The secretary can put it back while the offer is live, but never bring it forward.
- The time zone can't be changed while an offer or a roll call is open.
- An offer that suited me when it was made counts if I decline it, even if I've changed my ticks since.
- If I was told that declining would keep my place, and a forgiveness has since made it a second decline, it's refused, and I can choose again.
- Between the end of a pause or a roll call and the server's acting on it, which is usually under a second, a new offer is refused. So is putting back someone whom that roll call would pause.

Pauses
- I can pause until a day from tomorrow to 365 days ahead. I can change that day, or resume, at any time. If I was paused for not answering, I can give that pause a day too.
- My pause ends as its day begins in the garden, even in a new time zone. That disturbs nobody's offer.
- While I'm paused, that's the reason given for skipping me, even if there's another.

Roll calls
- A roll call closes at the end of a day that's 14 to 90 days ahead, and can be cancelled until then, which pauses nobody. It asks everyone who is waiting and not paused when it starts. Starting is refused if that's no longer the number that the secretary was shown.
- If I haven't answered by the close, I'm paused with no end date, and can no longer confirm that roll call.
- If I have a live offer at the close, I have until it ends to answer, even if it's extended, or a later roll call is cancelled. If it runs out or is withdrawn first, I'm paused at once.
- If I'm taken off before answering, I'm counted separately. If I'm put back while that roll call is open, I still have to answer it. One that started or closed while I was off the list doesn't affect me.

Forgiving and putting back
- Each takes a reason of up to 200 characters, which is in my history and the garden's.
- A decline can be forgiven while I have an offer, or after its plot has been taken or deleted. The plot is named as it was when I declined it.
- When I'm put back, I have my day, ticks, details and declines, and I'm not paused. Among those of the same day, I'm behind whoever got their place before I got mine, and ahead of the rest.
- If I have a newer entry on the list, the secretary is told to take that one off first.
- A form is refused once its decline is no longer my latest unforgiven one, or once I've been put back, even if I've since been taken off again.
- Only secretaries see who was taken off. That's each entry that's still off the list, latest first, unless its account has accepted a plot since it was last taken off.

Mail
- I'm mailed when my offer is made, extended or withdrawn or runs out. I'm reminded two days before the reply date, unless I've only just been told it.
- I'm mailed when a roll call asks me, and reminded as the seventh day before its closing date begins, if I haven't answered. I'm mailed how to resume if it pauses me, and I'm mailed when a pause reaches its day.
- I'm mailed the reason when I'm taken off or put back. The letter about being put back also tells of an open roll call that I've yet to answer.
- When I'm linked, I get one letter. It gives my day and my ticks, and says that I can change those. It also tells of any pause, live offer or open roll call that I've yet to answer, with their dates, and of a closed one that I can answer until my offer ends. All of that is as it stands when the letter is sent.
- Secretaries are mailed when someone else answers an offer or gives up a plot, and when an offer runs out. At a roll call's close, each gets the number paused, which leaves out those who still have a live offer.
- A letter waits up to 91 days for the relay. I then get just the latest news on each of four topics: my offers, my pause, a roll call and my being on the list. An offer and its reminder may both arrive. Being put back or linked also replaces the news that another entry of mine was taken off.
- A held letter is dropped if I've since accepted a plot, left or been taken off. So is one about an offer or a roll call that I've answered or a pause that I've ended, and a question from a roll call that has closed or been cancelled.
- If the relay refuses for good a letter that gives a live offer's reply date, the desk says on that offer that it wasn't delivered, and to contact me. Those are the letters about an offer, an extension, a reminder and being linked. The warning goes when the relay next accepts one that gives the current date. A refusal that looks temporary or like a wrong setting gives no warning, since the letter is tried again.

The history
- It says who backdated a paper entry, and notes each change to a name, phone or note. Only secretaries see an earlier name, or the gardener that a plot was added with.
- If confirming ends my pause, it says that I confirmed and resumed.
- Being skipped, and being asked or reminded in a roll call, are only in the applicant's own history.
- An entry's details and history are kept after it leaves the list.
- Once a member has added 50 lines in a day (by UTC), they can't join, edit, pause or resume until the next. They can still answer an offer, confirm, leave or give up a plot. Any account, even a secretary's, is held to 10,000 saves in 24 hours.

Names
- A name or a reason that has only spaces and Unicode's control or format characters is refused. That includes an account's name and a plot's gardener. One that's already saved has to be corrected at the next edit of its entry, its plot or the settings.
- A plot can't be added or edited to have another's name. Case and white space at the ends are ignored, and any other run of white space is compared as one space. Editing a twin that's already saved means renaming it.
