# Notes

## Open questions
The brief is silent on these. Each has the answer that the app uses today.

- **Who marks fuel as received?** Only a priest, so that no village gives itself credit.
- **May a priest enter a pledge for a village that has no connection?** No. He can mark its fuel as received when he gets there, with or without a pledge.
- **Can a round stop at a village twice, going up and coming down?** No. The last stretch is the whole way home.
- **What is a village's share a share of?** Of all the fuel that was received in that calendar year. There's no yearly target.
- **Does a pledge affect who is asked next?** Yes, on that round only, or the village that had just agreed would be asked again. It earns no credit.
- **Should the asks go by today's shares, or by those after the round?** After it, or a small village would be asked for as much as a large one. So a large village that's a little ahead today may be asked before a small one that's a little behind.
- **Can a village hand over its fuel before the boat gets there?** No. Marking it early makes the boat count as past every stop up to that one, so their pledges stop counting, and they can't pledge or be asked. Otherwise the priest would have to say where the boat is.
- **Should an earlier year keep its own villages and households?** It uses today's. So a village that's added now is shown as behind for last year, and the others' old shares shrink. Otherwise households would be saved by year.
- **If the boat burned more than planned, may it take on more than the plan has room for?** Not until the priest corrects the plan. Otherwise rule 2 would be only a warning for received fuel.
- **May a round be canceled once the boat has been to a stop that gave 0 L?** Yes, since no credit is lost. If it's reopened, the boat is still past that stop.
- **Should what's typed with no connection be sent by itself later?** No, the person has to come back and send it, so a pledge may be forgotten. Otherwise it would be queued, and might arrive after it had stopped being true.

## Who may see and do what
- **A visitor** can only sign in, or choose a password by a mailed link. Nobody joins without an invitation from a priest.
- **Everyone who is signed in** sees the villages, the rounds, the pledges and the year's giving.
- **A coordinator** also sets the pledge of their one village. A village may have several coordinators.
- **An onlooker** is someone with no village, and changes nothing but their own account.
- **A priest** keeps the list of villages, plans and closes rounds, marks fuel as received, invites people and says what each of them is. He has no village, and can't change what he is himself.

## Rules that always hold
1. Fuel pledged at a village counts only for the stretches after that stop.
2. The boat never takes on more than it can hold, in the forecast or in what's marked as received.
3. The stretch that's marked is the first one on which the boat would run short.
4. Only a village's own coordinator changes its pledge.
5. A pledge changes only while the boat is still to come to that village.
6. Only fuel marked as received earns credit, and only a priest marks it.
7. Fuel is received only from a village on the route, and never on a canceled round.
8. A finished or canceled round stays as it is until a priest reopens it, so it doesn't go straight from one to the other. No round is ever deleted.
9. Only a priest changes villages, rounds, or who coordinates a village.
10. Every stop and every coordinator belongs to a village that exists.
11. A village is asked only for fuel that would fit in the boat and reach a stretch that's short.
12. Only its owner and the priests see a phone number or an email address.

## Other rules
- Fuel is entered in whole liters, up to 9,999. A village has from 1 to 9,999 households.
- Arriving with an empty tank isn't running short.
- A round may be dated in the past, so that the year's earlier rounds can be entered. Its stops' days are optional, and can't go backward.
- A new round begins as a copy of the last one's boat and route. Skipping a stop in the form adds its stretch to the next. Any other change to a stretch's ends leaves its liters blank, unless the form has had that stretch since it was opened.
- A village has one pledge for each round. A pledge of 0 says that it can't give, which isn't the same as no answer.
- A pledge may be more than the boat has room for. The rest is shown as not fitting, and isn't counted.
- If a village is taken off a route, its pledge is set aside, and counts again if the stop is put back.
- A pledge or a receipt that's typed with no connection stays on the device, on the screen where it was typed, but has to be sent again by hand. Opening the app takes a connection, and a sign-in lasts 30 days.
- Once fuel is marked as received at a stop, even 0 L, the boat is taken to have passed every stop up to it. Only what was received counts there, so a pledge that was never marked stops counting.
- The boat's room is worked out from the plan. If it burned more than planned and so took on more, the priest corrects that stretch first. A change to the plan is refused if fuel that's been received would no longer fit.
- A round can't be canceled once any fuel has been received on it. A stop that's marked 0 L doesn't prevent it.
- No date closes a round or its pledges. The priest is reminded to finish one once its last listed day is over a week ago.
- The first screen shows the open round that leaves soonest.
- The Giving screen opens on the present year, going by UTC.
- Fuel counts toward the year in which its round left. Shares use today's villages and households, even for an earlier year, and each is rounded to the nearest liter.
- What's missing is dealt out 5 L at a time, each to the village that would otherwise end the round farthest behind its share. For that, every pledge and ask on this round is taken to be met, which adds to all the shares. A tie goes to the earlier stop, and a village isn't asked if it has pledged 0 or the boat has passed it.
- A short stretch stays marked after the boat has passed it, until the fuel received or the plan accounts for it. The warning then also names the next short stretch that's still ahead. The stretches after a short one are worked out as if just the missing liters had been found.
- A coordinator who is disabled loses their village, can't be given another meanwhile, and is an onlooker if they're enabled again. The village's pledges stay.
- There may be any number of villages, each with its own name. One can be removed only if it has no coordinator and is on no round's route.
