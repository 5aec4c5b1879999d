# Notes

## Open questions
None.

## Settled by the owner
- Only a priest marks fuel as received, so that no village gives itself credit.
- A priest can't enter a pledge for a village that has no connection. He can mark its fuel as received when he gets there, with or without a pledge.
- A village's share is a share of all the fuel that was received in that calendar year. There's no yearly target.
- A pledge affects who is asked next, on that round only. It earns no credit.
- The asks go by the shares after the round. So a large village that's a little ahead today may be asked before a small one that's a little behind.
- A village can't hand over its fuel before the boat gets there. Marking it early makes the boat count as past every stop up to that one, so their pledges stop counting, and they can't pledge or be asked.
- An earlier year uses today's villages and households. So a village that's added now is shown as behind for last year, and the others' old shares shrink.
- A boat that burned more than planned can't take on more than the plan has room for, until the priest corrects the plan.
- A round may be canceled once the boat has been to a stop that gave 0 L. If it's reopened, the boat is still past that stop.
- What's typed with no connection isn't sent by itself later. The person has to come back and send it.
- An ask going up isn't taken back once the same village is asked coming down, even if one that's farther behind could have given that fuel. What a village gives beyond its share earns credit, and evens out on later rounds.
- Fuel that the priest buys has no price, and can't be planned ahead.

## Who may see and do what
- **A visitor** can only sign in, or choose a password by a mailed link. Nobody joins without an invitation from a priest.
- **Everyone who is signed in** sees the villages, the rounds, the pledges and the year's giving.
- **A coordinator** also sets the pledges of their one village. A village may have several coordinators.
- **An onlooker** is someone with no village, and changes nothing but their own account.
- **A priest** keeps the list of villages, plans and closes rounds, marks fuel as received or bought, invites people and says what each of them is. He has no village, and can't change what he is himself.

## Rules that always hold
1. No liter counts twice. Fuel pledged, received or bought at a stop counts only for the stretches after that stop, and never at the village's other stop.
2. The boat never takes on more than it can hold, in the forecast or in what's marked as received and bought, taken together.
3. The stretch that's marked is the first one on which the boat would run short.
4. Only a village's own coordinator changes its pledges.
5. A pledge changes only while the boat is still to come to that stop.
6. A village's credit is exactly what was marked as received from it, both ways together, and only a priest marks it.
7. Fuel is received or bought only at a stop on the route, and never on a canceled round. So a stop that's marked, even 0 L, can't be taken off or change direction.
8. A finished or canceled round stays as it is until a priest reopens it, so it doesn't go straight from one to the other. No round is ever deleted.
9. Only a priest changes villages, rounds, or who coordinates a village.
10. Every stop and every coordinator belongs to a village that exists.
11. A village is asked only for fuel that would fit in the boat and reach a stretch that's short.
12. Only its owner and the priests see a phone number or an email address.
13. Every stop is going up or coming down. A route begins going up, and doesn't go up again once it's coming down. A village has at most one stop each way, and never two running.
14. Bought fuel is nobody's gift. It earns no village any credit, and changes no village's share.
15. A round on which nothing was bought has the same figures as if fuel couldn't be bought at all.
16. A receipt that the priest has entered keeps his figures until he sends, changes or discards them.
17. A saved route is one priest's whole route, never a mix of two. The route is its stops, their days and all its stretches' liters.

## Other rules
- Fuel is entered in whole liters, up to 9,999. A village has from 1 to 9,999 households.
- Arriving with an empty tank isn't running short.
- A round may be dated in the past, so that the year's earlier rounds can be entered. Its stops' days are optional, and can't go backward.
- A new round begins as a copy of the last one's boat and route, both ways. Skipping a stop in the form adds its stretch to the next. Any other change to a stretch's ends leaves its liters blank, unless the form has had that stretch since it was opened, between the same stops going the same ways.
- A stop that's added in the form comes after the others that go its way. Dragging a stop doesn't change its direction, and a route that's out of order is refused when it's saved.
- While a plan has two or more stops and none coming down, its form offers "Come back the same way". That adds the villages in reverse, without the farthest, and always leaves the new stretches and the one home blank.
- If two priests have changed a route, and differently, the later is stopped, and keeps his whole route or takes the other's. Their changes to the rest of the plan combine, field by field.
- On a round with stops coming down, the screens say which way is meant wherever they name a stop or a stretch. A stretch goes the way of the stop that it ends at, and the one home is coming down. The boat turns back at its last stop going up. On any other round, no direction is shown.
- Each stop has its own pledge, note and received liters, and a coordinator saves each of her stops separately. A pledge of 0 says that the village can't give at that stop, which isn't the same as no answer.
- A pledge may be more than the boat has room for. The rest is shown as not fitting, and isn't counted, there or on the way down.
- A pledge stays with its village and its direction. If that stop is taken off a route, its pledge is set aside, and counts again if the stop is put back.
- A pledge or a receipt that's typed with no connection stays on the device, but has to be sent again by hand. A pledge is on the screen where it was typed, and a receipt is in its stop's form on either screen that shows the round. Opening the app takes a connection, and a sign-in lasts 30 days.
- An unmarked stop's form suggests its pledge, or as much of that as fits, until the priest types in either field or tries to send it. From then on both figures are his, even one that he left as it was. If they no longer fit they're refused, and stay in the form. If another priest has changed that stop, he's stopped, and keeps both of his or takes both of theirs.
- Once a receipt's save has failed for lack of a connection, or has had no answer for 30 seconds, and whenever its form is reopened with unsent figures, "Keep for later" and "Discard" take Cancel's place. "Discard" can't be pressed while the page is still finding out whether a save arrived. Cancel erases what he typed, and Escape keeps it.
- Once fuel is marked as received at a stop, even 0 L, the boat is taken to have passed every stop up to it. Only what was received or bought counts there, so a pledge that was never marked stops counting.
- The liters bought at a stop are entered with those from its village, which may be 0, and a blank means that none were bought. The priest can correct either, and unmarking the stop removes both. Each of a village's two stops has its own, and a new round copies none.
- Bought fuel counts in the forecast, the warning, the chart and the asks. It's left out of the Giving screen, and of a round's figures for what was received and what comes from the villages.
- Everyone sees what was bought at a stop, even once the round is finished, and an open round's totals have "Bought on the way". Neither is shown where nothing was bought.
- The boat's room is worked out from the plan. If it burned more than planned and so took on more, the priest corrects that stretch first. A change to the plan is refused if fuel that's been received or bought would no longer fit.
- A round can't be canceled once any fuel has been received or bought on it. A stop that's marked 0 L, with nothing bought, doesn't prevent it. If only bought fuel does, the round's menu says so.
- No date closes a round or its pledges. The priest is reminded to finish one once its last listed day is over a week ago.
- The first screen shows the open round that leaves soonest.
- The Giving screen opens on the present year, going by UTC. It lists a village's two gifts on a round separately.
- Fuel counts toward the year in which its round left. Shares use today's villages and households, even for an earlier year, and each is rounded to the nearest liter.
- What's missing is dealt out 5 L at a time, each to the village that would otherwise end the round farthest behind its share. For that, every pledge and ask on this round is taken to be met, which adds to all the shares. A village has one standing, which counts both of its stops, and a portion goes to the earliest of them where it would help. Between villages that tie, the earlier such stop wins. Nothing is asked at a stop that has pledged 0, or that the boat has passed.
- A short stretch stays marked after the boat has passed it, until the fuel received or bought, or the plan, accounts for it. The warning then also names the next short stretch that's still ahead. The stretches after a short one are worked out as if just the missing liters had been found.
- A coordinator who is disabled loses their village, can't be given another meanwhile, and is an onlooker if they're enabled again. The village's pledges stay.
- There may be any number of villages, each with its own name. One can be removed only if it has no coordinator and is on no round's route.
