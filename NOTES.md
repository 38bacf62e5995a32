# Notes

## Open questions
- **Should a new release end the pause of someone who confirmed under an older one?** It doesn't, since rule 19 leaves resuming to them. They stay under "Only paused" on the waiting list, and every plot goes past them, until Resume is pressed.

## Rules that must always hold
Offers
1. A plot has only one live offer, and so does a person.
2. Only a vacant plot is offered, and only to the longest-waiting person it suits. That leaves out anyone who is paused or is considering another plot, or who has declined or missed this one since it last became vacant. A decline that's forgiven doesn't count.
3. Nobody can accept or decline an offer after its reply date, whatever their screen shows.
4. An offer never runs out early, and one that has ended never changes.
5. A plot can't be edited or deleted while it's on offer.
6. Whoever accepts gets the plot and leaves the list. A vacant plot goes to nobody else, except back to the person who gave it up.

Places

7. Nothing but declining an offer, or having a decline forgiven, changes my place. Being skipped, changing my ticks, missing a reply date and having an offer withdrawn are all free.
8. My first decline leaves me where I am. My second puts me behind everyone, with a clean slate.
9. My account is on the list only once, and nobody shares my place.

Who may see and do what

10. A visitor sees only the garden's name, and can create an account.
11. A member sees their own place, offers and history, and counts of the others. They never see another applicant's name or contact details.
12. Only I can change my ticks or contact details, or answer my offer. The secretary does those for someone who has no account.
13. Only a secretary records plots, makes and withdraws offers, backdates an entry, takes someone else off the list or changes the garden's settings. An admin is a secretary who also gives out roles.
14. The history is never rewritten.
15. Only a secretary forgives a decline, never their own, and each only once. It gives back just the place and the count of declines that I had before that decline, and leaves everyone else in the same order.

Pauses and roll calls

16. Nobody who is paused has a live offer.
17. Pausing, coming back and roll calls never change anyone's place or declines, or take anyone off the list.
18. I'm only paused at my own word, or because a roll call asked me and my time to answer ran out.
19. Only I can pause, resume or confirm for myself. The secretary does those for someone who has no account.
20. Only a secretary starts or cancels a roll call, and only one is open at a time.
21. Once my confirming, or any other answer, has been accepted, I'm not left paused for not answering.

Putting back

22. Only a secretary puts someone back, never their own account's entry, and only someone who was taken off.
23. Putting someone back leaves everyone else in the same order, and disturbs no offer.
24. An entry is never put back if its account has accepted a plot since it was taken off.

Mail

25. Nothing that the relay does changes an offer or anyone's place.

## Other rules
- A name or a reason that has only spaces and Unicode's control or format characters is refused. That includes an account's name and a plot's gardener. One that's already saved still shows, but has to be corrected at the next edit of its entry, its plot or the settings.
- A plot can't be added or edited to have another's name. Case and white space at the ends are ignored, and any other run of white space is compared as one space. Twins that are already saved keep working, but editing one means renaming it.
- A plot suits me if I ticked its size, its sun and its kind of beds.
- An offer that suited me when it was made counts if I decline it, even if I've changed my ticks since.
- I can reply until the end of the reply date, in the garden's time zone, which can't be changed while any offer is live or a roll call is open.
- A reply date is from tomorrow to 90 days ahead. The secretary can put it back while the offer is live, but never bring it forward.
- The secretary can go back to those who missed a plot, but not to those who declined it, unless that's forgiven.
- While I'm waiting, a secretary can forgive my latest decline that isn't forgiven yet, with or without an account, and then the one before it. They give a reason of up to 200 characters, which I can read in my history. No mail is sent.
- Once my decline is forgiven, I'm offered that plot again if it's vacant, it suits me and I'm next.
- Forgiving changes no offer, and takes no plot from anyone. It works while I have an offer, or after the plot has been taken or deleted. The plot is named as it was when I declined it.
- A form for forgiving is refused once its decline is no longer my latest unforgiven one.
- If I was told that declining would keep my place, and a forgiveness has since made it a second decline, it's refused, and I can choose again.
- A plot that's given back and then given up again starts from the top of the list, even for those who declined it before.
- I can't leave the list, or be taken off it, while I have an offer. If I join again, I start at the back.
- My position for a kind counts everyone ahead of me who ticked it and isn't paused, even if they have an offer. My overall position counts everyone. I'm told how many paused people are ahead, whatever they ticked. My "best chance" is among the kinds that the garden has.
- A secretary may backdate a paper entry, and the history says who did.
- People who have waited since the same day go in the order that they were entered.
- I can't join the list while I have a plot that I got through my account.
- A paper entry can be linked once, to an account that has no entry or plot. A secretary can't link one to their own. It keeps its ticks, even if the account chose others for an earlier entry.
- When I'm linked, I get one letter. It gives my day and my ticks, and says that I can change those. It also tells of any pause, live offer or open roll call that I've yet to answer, with their dates, and of a closed one that I can answer until my offer ends. All of that is as it stands when the letter is sent.
- If my account is disabled, I keep my place and my turn, but nobody can answer for me. Wherever the desk names me as next for a plot or as yet to reply, it says so, and what can be done.
- I'm mailed when my offer is made, extended or withdrawn or runs out, and if I'm taken off the list or put back. I'm reminded two days before the reply date, unless I've only just been told it.
- If mail is held up, I get just the latest news of my offers, of my pause and of a roll call, and none of those three replaces another. I get nothing about an offer or a roll call that I've already answered, or a pause that I've ended, and I'm not asked about a roll call that has closed or been cancelled. A held offer and its reminder may both arrive. A letter waits up to 91 days for the relay.
- If the relay refuses for good a letter that gives a live offer's reply date, the desk says on that offer that it wasn't delivered, and to contact me. Those are the letters about an offer, an extension, a reminder and being linked. The warning goes when the relay next accepts one that gives the current date. A letter that's only held up gives no warning, and that includes one whose refusal looks temporary or like a wrong setting, since it's tried again. Any other letter that's refused is only logged.
- Secretaries are mailed when someone else answers an offer or gives up a plot, and when an offer runs out.
- The history notes each change to a name, phone or note. It keeps an earlier name, which only secretaries see.
- When a plot is added with a gardener, the history names them, to secretaries only. A plot that's deleted and added again is a new plot.
- Once a member has added 50 lines to the history in a day (by UTC), they can't join, edit, pause or resume until the next. They can still answer an offer, confirm, leave or give up a plot. Any account, even a secretary's, is held to 10,000 saves in 24 hours.
- An entry's details and history are kept after it leaves the list.

Pausing
- Unless I have an offer, I can pause until a day from tomorrow to 365 days ahead. I can change that day, or resume, at any time. If I was paused for not answering, I can give that pause a day too.
- My pause ends as its day begins in the garden, even in a new time zone, and I'm mailed. That disturbs nobody's offer.
- While I'm paused, I'm skipped for every plot, and that's the reason given, even if there's another. I can still edit, leave, be taken off, be linked or be forgiven. If I leave and join again, I'm not paused.

Roll calls
- A roll call closes at the end of a day that's 14 to 90 days ahead. It asks everyone who is waiting and not paused when it starts. Starting is refused if that's no longer the number that the secretary was shown.
- I'm mailed when I'm asked. If I haven't answered, I'm reminded as the seventh day before the closing date begins.
- Confirming, pausing, resuming, leaving, accepting or declining answers it, and nothing else does, not even a pause that reaches its day. Someone who is taken off the list before answering is counted separately, unless they're put back.
- If I haven't answered by the close, I'm paused with no end date, and mailed how to resume. I can't confirm that roll call after that. Someone whose account is disabled is paused too, though they get no mail and can't answer.
- If I have a live offer at the close, I have until it ends to answer, even if it's extended, or a later roll call is cancelled. If it runs out or is withdrawn first, I'm paused at once.
- If I'm paused for not answering one roll call while a later one is waiting for me, confirming ends the pause, and my history says that I confirmed and resumed.
- At the close, each secretary gets one letter with the number paused. That leaves out those who still have a live offer.
- A roll call can be cancelled until its closing date ends, which pauses nobody.
- Being asked and being reminded are only in the applicant's own history, as being skipped is.
- Between the end of a pause or a roll call and the server's acting on it, which is usually under a second, a new offer is refused.

Putting back
- If I was taken off, however long ago, a secretary can put me back. They give a reason of up to 200 characters, which is mailed to me, and is in my history and the garden's. I can't be put back if I left at my own word or accepted a plot, or while my account is waiting again or has a plot.
- Putting back never replaces a newer entry, so the secretary is told to take that one off first. A later stay that ended in leaving doesn't stop me from being put back.
- I get back my day, ticks, details and declines, which can be forgiven as before, and I'm not paused. Among those of the same day, I'm behind whoever got their place before I got mine, and ahead of the rest.
- If a roll call that asked me is still open and I haven't answered, I still have to, and the letter says so. One that started or closed while I was off the list doesn't affect me.
- Between the end of a roll call that I hadn't answered and the server's closing it, putting me back is refused, since the close would pause me.
- If mail is held up, being put back or linked replaces any letter about being taken off, even from another entry of mine. The letter about being put back or linked is only dropped if I've since accepted a plot, left or been taken off again. Other letters from before I was taken off still aren't sent.
- Only secretaries see who was taken off. That's each entry that's still off the list, latest first, unless its account has accepted a plot since it was last taken off.
- A form for putting me back is refused once I've been put back, even if I've since been taken off again.
