# Notes

## Open questions
None.

## Rules that always hold
1. No liter counts twice. Fuel pledged, received or bought at a stop counts only for the stretches after that stop, and never at the village's other stop.
2. The boat never takes on more than it can hold, in the forecast or in what's marked as received and bought, taken together.
3. The stretch that's marked is the first one on which the boat would run short.
4. Only a village's own coordinator changes its pledges. A priest can't, even for a village with no connection.
5. A pledge changes only while the boat is still to come to that stop.
6. A village's credit is exactly what was marked as received from it, both ways together, and only a priest marks it.
7. Fuel is received or bought only at a stop on the route, and never on a canceled round. So a stop that's marked, even 0 L, can't be taken off or change direction.
8. A finished or canceled round stays as it is until a priest reopens it, so it doesn't go straight from one to the other. No round is ever deleted.
9. Only a priest changes villages, rounds, or who coordinates a village.
10. Every stop and every coordinator belongs to a village that exists.
11. A village is asked only for fuel that would fit in the boat and reach a stretch that's short.
12. Only its owner and the priests see a phone number or an email address.
13. Every stop is going up or coming down. A route begins going up, and doesn't go up again once it's coming down. A village has at most one stop each way, and never two running.
14. Bought fuel is nobody's gift. It earns no village any credit, and changes no village's share.
15. Data that an earlier release saved opens with the same figures.
16. A receipt that the priest has entered keeps his figures until he sends, changes or discards them.
17. A saved route is one priest's whole route, never a mix of two. The route is its stops, their days and all its stretches' liters.

## Other rules
The owner has settled the sentences marked †, as well as rules 4 and 6.

### People and villages
- A visitor can only sign in, or choose a password by a mailed link. Nobody joins without an invitation from a priest, and a sign-in lasts 30 days.
- Everyone who is signed in sees the villages, the rounds, the pledges and the year's giving. An onlooker has no village, and changes nothing but their own account.
- A priest says what each person is, and can demote or disable another priest. He has no village, and can't change what he is himself.
- A coordinator has one village, which may have several. One who is disabled loses their village, can't be given another meanwhile, and is an onlooker if they're enabled again. The village's pledges stay.
- There may be any number of villages, each with its own name and from 1 to 9,999 households. One can be removed only if it has no coordinator and is on no round's route.

### Planning a round
- Fuel is entered in whole liters, up to 9,999.
- A round may be dated in the past, so that the year's earlier rounds can be entered. Its stops' days are optional, and can't go backward.
- A new round begins as a copy of the last one's boat and route, both ways, with none of its days or fuel.
- Skipping a stop in the form adds its stretch to the next. Any other change to a stretch's ends leaves its liters blank, unless the form has had that stretch since it was opened, between the same stops going the same ways.
- A stop that's added in the form comes after the others that go its way. Dragging a stop doesn't change its direction, and a route that's out of order is refused when it's saved.
- While a plan has two or more stops and none coming down, its form offers "Come back the same way". That adds the villages in reverse, without the farthest, and always leaves the new stretches and the one home blank.
- If two priests have changed a route, and differently, the later is stopped, and keeps his whole route or takes the other's. Their changes to the rest of the plan combine, field by field.
- On a round with stops coming down, the screens say which way is meant wherever they name a stop or a stretch. A stretch goes the way of the stop that it ends at, and the one home is coming down. The boat turns back at its last stop going up. On any other round, no direction is shown.

### Pledges
- Each stop has its own pledge and note, which a coordinator saves separately. A pledge of 0 says that the village can't give at that stop, which isn't the same as no answer.
- A pledge may be more than the boat has room for. The rest is shown as not fitting, and isn't counted, there or on the way down.
- A pledge stays with its village and its direction. If that stop is taken off a route, its pledge is set aside, and counts again if the stop is put back.

### Receipts
- Each stop has its own receipt, with or without a pledge. It has the liters from the village, which may be 0, and any that were bought, for which a blank means none. The priest can correct either, and unmarking the stop removes both.
- Once a stop is marked, even 0 L, the boat is taken to have passed every stop up to it, so a village can't hand over its fuel early.† Only what was received or bought counts at those stops, and they can't pledge or be asked.
- The boat's room is worked out from the plan. If it burned more than planned and so took on more, the priest corrects that stretch first.† A change to the plan is refused if fuel that's been received or bought would no longer fit.
- An unmarked stop's form suggests its pledge, or as much of that as fits, until the priest types in either field or tries to send it. From then on both figures are his, even one that he left as it was. If they no longer fit they're refused, and stay in the form. If another priest has changed that stop, he's stopped, and keeps both of his or takes both of theirs.
- Bought fuel has no price, and can't be planned ahead.† It counts in the forecast, the warning, the chart and the asks. It's left out of the Giving screen, and of a round's figures for what was received and what comes from the villages.
- Everyone sees what was bought at a stop, even once the round is finished, and an open round's totals have "Bought on the way". Neither is shown where nothing was bought.

### With no connection
- Opening the app takes a connection. A pledge or a receipt that's typed without one stays on the device, and the person has to come back and send it.† A pledge is only on the screen where it was typed, and a receipt is in its stop's form on either screen that shows the round.
- Once a receipt's save has failed for lack of a connection, or has had no answer for 30 seconds, and whenever its form is reopened with unsent figures, "Keep for later" and "Discard" take Cancel's place. "Discard" can't be pressed while the page is still finding out whether a save arrived. Cancel erases what he typed, and Escape keeps it.

### The forecast and the asks
- Arriving with an empty tank isn't running short. The stretches after a short one are worked out as if just the missing liters had been found.
- A short stretch stays marked after the boat has passed it, until the fuel received or bought, or the plan, accounts for it. The warning then also names the next short stretch that's still ahead.
- What's missing is dealt out 5 L at a time, each to the village that would otherwise end the round farthest behind its share. For that, every pledge and ask on this round, and no other, is taken to be met, which adds to all the shares.† So a large village that's a little ahead today may be asked before a small one that's a little behind.†
- A village has one standing, which counts both of its stops, and a portion goes to the earliest of them where it would help. Between villages that tie, the earlier such stop wins. Nothing is asked at a stop that has pledged 0.
- An ask going up isn't taken back once the same village is asked coming down, even if one that's farther behind could have given that fuel.† What a village gives beyond its share earns credit, and evens out on later rounds.

### Open and closed rounds
- The first screen shows the open round that leaves soonest.
- No date closes a round or its pledges. The priest is reminded to finish one once its last listed day is over a week ago.
- A round can be canceled only while nothing has been received or bought on it, and if only bought fuel prevents that, its menu says so. A stop that's marked 0 L doesn't prevent it, and the boat is still past that stop if the round is reopened.†

### The year's giving
- Fuel counts toward the calendar year in which its round left. A village's share is a share of all that was received in that year, to the nearest liter, and there's no yearly target.†
- An earlier year uses today's villages and households. So a village that's added now is shown as behind for last year, and the others' old shares shrink.†
- The Giving screen opens on the present year, going by UTC. It lists a village's two gifts on a round separately.
