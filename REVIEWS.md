# Reviews

Bugs 1 to 4 below have since been fixed. So have two of the points for the owner: Cancel erasing a receipt that couldn't be sent, and a late answer closing another stop's form.

## 2027-01-08, of cbe20fe
I found two bugs, both in the page's forms, and saw each in Chromium against the built server. I found none in the server's sums or its access rules.

Both use the round in src/parish.tests. The boat holds 60 L, and the route is Mission, 20 L, Alto, 25 L, Boca, 15 L, Cruz, 40 L, Mission.

### Bug 1. Liters entered with no connection are lost if they match the form's suggestion, and another figure takes their place
**Input.** The boat starts with 30 L. Alto pledges 40 L, Boca 30 L and Cruz 30 L.
1. The priest opens the round, and loses his connection.
2. At each stop he presses Receive, types the liters, presses "Mark as received", waits for "The server can't be reached", and closes the form with Escape. He types 20 at Alto, 30 at Boca and 20 at Cruz, where the form had suggested 40, 30 and 20.
3. With a connection again, he opens the three forms in order and sends each as it stands.

**Right answer.** The forms hold 20, 30 and 20, and Cruz is credited with 20 L. NOTES.md says that a receipt that's typed with no connection stays on the device.

**What it did.** Only Alto's entry was kept. Cruz's form held 30, with no notice that anything had been entered or had changed. Cruz was credited with 30 L, and the boat was said to get home with 10 L to spare, where it has none.

Two variations, seen in a scene:
- With one stop, he types 40 for Alto's pledge of 40 L, and the save fails. Its coordinator then changes the pledge to 20 L. After a reload his form holds 20, with no notice. If he had accepted the 40 without typing it, it becomes 20 even in the open form.
- He types 45, 22 and 11 at the three stops. Cruz's 11 is kept, but after the first two are sent its field holds 23. The 11 is quoted below, with "Continue here", and "Mark as received" saves 23.

### Bug 2. When two priests change a route at once, a stretch gets another stretch's liters, and "enough fuel" can be wrong
**Input.** The boat starts with 45 L, and only Cruz pledges, 40 L. Two priests open "Edit the plan". The first skips Alto. The second skips Boca, and saves. The first saves, and is stopped with "Stops: “45” was removed while you were editing, and you've changed it." He presses "Use theirs", and saves again.

**Right answer.** Mission to Cruz needs 60 L, or is left blank to be entered. NOTES.md says that skipping a stop adds its stretch to the next, and that any other change to a stretch's ends leaves its liters blank. One priest who skips both gets 60 L, and a warning that the boat would run short there.

**What it did.** It saved Mission to Cruz as 40 L, which was the figure for Alto to Cruz. The round said "There's enough fuel for the whole round", though the boat would be 15 L short on its first stretch. "Keep mine" is wrong too: in a scene it saved Boca to Cruz as 40 L, and not 15 L.

### For the owner to decide
These follow NOTES.md or may be deliberate, but could hurt someone. I saw each happen.
- **Cancel erases a receipt that couldn't be sent,** without asking. It's the form's only button for closing, so a priest with no connection is likely to press it to get to the next stop. Escape keeps what he typed.
- **Unsent liters are listed without their stop or round.** Three receipts appear at the foot of the screen as three "Liters taken aboard", with no village named.
- **An unsent pledge is found only at the address where it was typed.** If it was typed on the first screen, the same round opened from "All rounds" has an empty form and no notice.
- **Skipping the farthest village keeps the fuel for going there.** On the round that comes back in src/parish.tests, skipping Cruz and Boca coming down makes Boca to Alto 70 L, where it was 20 L. Unless he corrects it, that stretch is marked as short.
- **Changing "Starts and ends at" keeps the first and last stretches' liters.** That suits a new name, but not a new place.
- **A new round copies the one that was entered last,** and not the one that leaves last. After he enters an old round with a 45 L boat, the next begins with that boat in place of today's 60 L.

Marking a stop early, taking on more than the plan has room for, adding a village after a year has ended, and canceling after a mark of 0 L all behave as the owner settled in NOTES.md.

### What else I tried, and found right
- 1,680 random steps of pledging, marking, buying and unmarking, on 120 rounds of up to 12 stops, against a model of my own. The refusals, the forecast, the effect of the asks, and three years' credit, shares and gifts all agreed.
- Calls by a stranger, an onlooker and another village's coordinator. Eight repeats of one save, eight marks of one stop at once, and two priests demoting each other at once.
- A kill and a restart, and an ADMIN_EMAIL that's disabled or is a coordinator's. A store that was cut short after a clean stop is refused at the start.
- Liters such as "2,5", "1e2", "1,000" and "10000", odd village names, a reload in the middle of a plan, and lost, late or repeated saves.
- A phone's width, the print style, and dates in Lima's time zone.
- With the largest boat, 11 stops report in 8 ms, and 199 stops in 1.3 s.

## 2027-01-08, second review, of cb7d745
I looked where the review above didn't, and found two more bugs, both in the page. I saw each in Chromium against the built server. They're numbered on from its two, which are still open.

### Bug 3. "Next round", the first link in the navigation bar, does nothing
**Input.** Sign in, open Giving, and press "Next round".

**Right answer.** The first screen opens, with the open round that leaves soonest. It's where a coordinator pledges, and the other links in the bar all open their screens.

**What it did.** It stayed on Giving, with no message, and the page threw "this link has data that doesn't fit in its address, such as an empty part of its path". In a scene, `tab.click("Next round")` panics with those words. The link has no address on any screen, and Tab skips it. It's the same for a priest and a coordinator, on a desktop and in a phone's bottom bar. The "River Round" logo does lead to the first screen.

### Bug 4. "Keep mine" credits a village with its pledge, in place of the liters that the priest had in his form
**Input.** The round is the one in src/parish.tests, and Alto pledges 40 L. It's marked with 10 L from Alto and 20 L bought.
1. One priest presses Change at Alto, and corrects the 20 to 5. His form holds 10 and 5.
2. Before he saves, a second priest unmarks that stop.
3. The first presses "Mark as received", and is stopped with "This changed while you were editing." He presses "Keep mine", and saves again.

**Right answer.** 10 L from Alto and 5 L bought, which is what he had. Nobody entered 40 L as received, and only what was received earns credit (rule 6).

**What it did.** At step 2 his open form changed its 10 to 40 by itself, and "Keep mine" left it there. It saved "Received 40 L" and "Bought 5 L", and the Giving screen said that 40 L had been given. The forecast counted those 30 extra liters too. As in bug 1, the form's suggestion takes the place of a real figure, but here it happens with a connection, to a figure that had been saved.

### For the owner to decide
These follow NOTES.md or may be deliberate, but could hurt someone. I saw each happen.
- **An earlier round takes over everyone's first screen until it's finished.** When the priest entered December's round, a coordinator's open screen changed to it and said "Fuel is short. Could you give 15 L in all?" Her 30 L went to December, with "The priest has your pledge", and the coming round got nothing. Only the priest is told that a round's dates have passed.
- **Two people who share an email address replace each other's invitation, with no warning.** He invited Dina for Alto, and then Eva for Boca at the same address. Dina left the list, and her link stopped working.
- **An invitation that the mail relay refuses looks like one that was sent.** He's told that it's on its way, and the person is listed as "Invited". Only the server's log says that it gave up.
- **A late answer for one stop closes the form for another.** In a scene, Alto's reply was lost, and he went on to type Cruz's liters. When the connection came back, Cruz's form closed unsent. What he'd typed was listed at the foot of the screen.

### What else I tried, and found right
- 425 random steps in the plan's form, of skipping, adding, moving, typing and reloading, against a model of my own, and the 22 plans that they saved. Also a drag with the mouse, double clicks, and a half-typed date.
- 7,200 random steps in the page, by a priest and a coordinator, in a copy without bug 3's link. Nothing else panicked.
- Invitations that are withdrawn, disabled or for a taken address. A mail relay that's down through a restart, and none set. ADMIN_EMAIL after a change of password, or with an invited address.
- A coordinator who is moved or disabled as she types, and another who then signs in on her device. An unsent receipt after the sign-in has expired.
- A pledge that's sent at 100 kbit/s, before the page's script has come. Finishing a round just as another priest does.
- Paging, searching and sorting with 61 rounds, and 405 gifts in one year, odd addresses, liters typed in Spanish and Portuguese browsers, the longest note on a phone, and a text message with "&" and "#" in it.

`stet release` passed with its tests. I couldn't try its `--verify`, `stet deploy docker` or out/backup, since this copy of Stet lacks those tools.
