# Fuel for the River Round

River villages pledge fuel for their priest's boat, and this web app checks that it will be waiting early enough along the route.

The priest plans a round, with his stops going up the river and coming down, and the liters for each stretch. Each village's coordinator pledges what it can give. The app follows the fuel from stop to stop, marks the first stretch where the boat would run short, and suggests whom to ask, by each village's giving over the year and its share by households. As he goes, the priest marks what he really received, and only that earns credit. Fuel that he buys on the way counts for the boat, but for no village.

SPEC.md is the owner's brief, and NOTES.md has the rest of the rules.

## An example round
Build the server and start it. It saves in the folder data/, which this example takes to be new.

    stet build
    ADMIN_EMAIL=priest@example.com ADMIN_PASSWORD=down-the-long-river SMTP=log tmp/main

1. Open http://127.0.0.1:8080, and sign in with that address and password. You are the priest.
2. In Villages, add Alto with 10 households, and then Boca with 20.
3. In All rounds, press "Plan a round". Call it "Lent round", have it leave today, and start and end it at "Mission". The boat holds 60 liters, and has 30 aboard at the start. It takes 20 liters from Mission, 25 from Alto and 15 from Boca.
4. Save the round. The screen says "The boat would run short between Alto and Boca. It would leave Alto with 10 liters, and that stretch needs 25 liters." The round needs 60 L, and 30 L is still missing. It suggests asking Alto and Boca for 15 L each.
5. In People, invite Ann at ann@example.com, as a village's coordinator for Alto. With `SMTP=log`, the server prints her link in place of mailing it.
6. Open that link in a private window, choose a password, and sign in as Ann. Her screen asks "Could you give 15 L in all?" Enter 35 liters, and press "Send the pledge".
7. Both screens now say "There's enough fuel for the whole round. If every pledge is kept, the boat gets home with 5 L to spare."

## What's proved
`stet prove` checks the proofs, which are about the server. The numbers are those of the rules in NOTES.md.

These are the rules of SPEC.md:
- A stop's fuel counts only for the stretches after it (1). Once the boat has passed a stop, only what was received or bought there counts.
- The boat never takes on more than it holds, in the forecast or in what's marked, going by the plan's figures (2).
- The stretch that's marked is the first short one, and if none is marked, none is short (3).
- Only a village's own coordinator changes its pledges, and only while the boat is still to come (4, 5). Her pledge is saved as it was sent, if it's in time and her screen is up to date.
- A village's credit for a year is just what a priest marked as received from it, without anything that he bought (6, 14).
- Every liter that's asked for would fit, and would make up one that's missing (11). The asks cover as much as the villages could, leaving out stops that are passed or have pledged 0.
- The sum for the shares goes by households, to the nearest liter. The sum for the asks takes no liter from a village if it could come from one that ends over 5 L farther behind, though it judges an ask going up without that village's ask coming down. Feeding those two sums, and passing on their answers, is only tested.

These are proved too:
- A round's report has the right stops, stretches and directions, and the right liters pledged, received, bought and missing. The first screen is given just the open rounds, soonest first.
- Only a priest changes villages, rounds and coordinators (9), and no change breaks rules 7, 8, 10 or 13.
- A receipt, a plan or a round's status that's accepted is saved as it was sent, and nothing else about any round changes.
- An upgraded round keeps its plan, its status and the fuel that was received.
- Only two queries can look at a phone number, and neither reply depends on someone else's, unless a priest is asking (12).

The proofs take each person's role and village as they're saved. They trust Stet's libraries to store the rows, to say who is calling and to send the reply. They don't rule out a panic, which would end that request and save nothing. Rows that another release saved are checked against rules 2, 7, 10 and 13 when the server starts.

## What's only tested
`stet test --scripts` runs the tests, which need Node 22.15 or later, and Chromium.
- Nothing about the page is proved. Tests read back its figures, lists and charts, and draw random steps to check that a receipt keeps the priest's figures (16) and that two priests' routes aren't mixed (17).
- Where each village will stand after a round, which the asks go by, and who wins a tie are compared with a slow model.
- The other figures are checked by example, such as the fuel needed in all, the balances, and the lists of rounds and gifts. So is the rule that a priest's fair changes are accepted, and that each refusal gives its reason.
- Tests check that only a priest invites people and gives them roles, that visitors and disabled people see nothing, and that email addresses stay private (12).
- Stores and drafts that earlier releases wrote, with made-up people, open with the same figures (15). They're in test/.
- Simulations try lost replies, a day with no connection, screens that are out of date, people saving at once, crashes and restarts.

## Known limits
- An earlier round that the priest enters takes over everyone's first screen until he finishes it, so a coordinator may pledge to it by mistake. Only he is told that its dates have passed.
- A new round copies the one that was entered last, and not the one that leaves last.
- Skipping the farthest village keeps the fuel for going there, and changing "Starts and ends at" keeps the first and last stretches' liters. The priest has to correct those himself.
- An unsent receipt that's listed at the foot of the screen doesn't name its round.
- Inviting two people at one email address replaces the first invitation, with no warning.
- An invitation that the mail relay refuses looks as if it was sent. Only the server's log says otherwise.

## Reading the code
- share/ has what the server and the page both use. visit.stet says which stop is meant, and receipt.stet has a stop's fuel.
- src/plan.stet says which routes are allowed, and entered_plan.stet is a plan as its form has it.
- src/supply.stet follows the fuel, round.stet says which fuel counts, shares.stet works out the credit, and asks.stet chooses whom to ask. They're plain functions.
- src/state.stet has the saved data and its rules, and access.stet says who may do what. routes.stet lists the files that the page calls.
- src/report_spec.stet says what a report has to hold, by the model of the boat in what_if.stet. Those two, privacy.stet and the lemmas in src/proofs/ are only for proofs.
- site/src/ is the page, which starts in app.stet.
- Each file of tests is named for its subject. Most use the small parish in src/parish.tests, and the steps in screens.tests.

The page uses Stet's look, data tables, sortable list, dialogs, menus, toasts and icons. The fuel chart and the route are drawn by hand, since Stet has no chart, and the route is a picture of the river and not a table. It leaves out the combobox, since a plain select suits six villages, and tooltips, since most users have phones. Years are links and not tabs, so that each has an address.

## Putting it online
For a hosting service, run `stet release --verify --target x86_64-linux-gnu` and then `stet deploy docker`, which adds a Dockerfile and out/backup. Ship everything in out/, and give it these settings. `stet doc DEPLOY BACKUPS` has the rest.
- HOST=0.0.0.0 serves other machines, and PORT is 8080 by default. HOSTS lists the names that people call it by, separated by commas, such as fuel.example.com or a router's nas.lan or nas.fritz.box. The server refuses any other, apart from an address or a local name such as localhost.
- STET_BEHIND_PROXY=https says that a proxy in front of it handles TLS. With no proxy, as on a local network, set it to `none`. Passwords and cookies then travel unencrypted.
- DATA is the folder that it saves in, which has to be on a disk that lasts. After the first start, set DATA_THERE=1, so that it won't start empty if that disk is missing. Back it up with `out/backup --from FOLDER --to NEW_FOLDER`, and never with cp.
- ADMIN_EMAIL and ADMIN_PASSWORD add the first priest. Use an address that's yours, since its mail can reset the password. If no priest can sign in, a new address adds another.
- SMTP is the mail relay's HOST:PORT, and SMTP_LOGIN is user:password@HOST if it needs a login. MAIL_FROM is the sender's address, and SITE_URL is where a mail's links lead.

Take a backup before you upgrade. A new release reads the old data by itself, but an earlier one may not be able to read it afterward. Have people reload any page that was open. What they hadn't sent is back in its form, or else is listed for them to enter again.
