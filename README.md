# Fuel for the River Round

River villages pledge fuel for their priest's boat, and this app checks that it will be waiting early enough along the route.

The priest lists his stops, going up the river and coming down, and the liters for each stretch. Each village's coordinator pledges what it can give at each of its stops. The app follows the fuel from stop to stop, marks the first stretch where the boat would run short, and suggests whom to ask and for how much, by each village's giving over the year and its share by households. As he goes, the priest marks what he really received, and only that earns credit. Fuel that he buys at a stop is entered beside it, and counts for the boat but for no village. NOTES.md has the rules, the owner's decisions and any open question.

## Starting it

    stet build
    ADMIN_EMAIL=you@example.com ADMIN_PASSWORD=… SMTP=log tmp/main

Open http://127.0.0.1:8080 and sign in with those details, which make you the priest. Add the villages, invite their coordinators, and plan a round. With `SMTP=log`, each invitation's link is printed and not mailed. A priest can demote or disable any other priest.

`stet prove` and `stet test --scripts` check the code. The tests need Node 22.15 or later, and Chromium.

## What's proved
The numbers are those of the rules in NOTES.md. The proofs are about the server, so "entered" means what the page sent it. The boat has "passed" a stop once fuel is marked there or at a later stop, or the round is closed.

Of a round's report, which the server works out from the saved plan, pledges, and fuel received or bought:
- A stop's fuel counts only for the stretches after it, and never at the village's other stop (1). Once the boat has passed a stop, only what was received or bought there counts.
- The boat never loads more than it holds (2), or more than is waiting at a stop. After a short stretch, the figures go on as if just the missing liters had been found.
- The stretch that's marked is the first short one, and if none is marked, none is short (3). The report also has the first short one that's still ahead of the boat.
- Each stretch has the right ends and liters. Each stop has its own day, its own pledged, received and bought liters, the room in the boat, and how much won't fit. It has no bought figure if nothing was bought.
- The total received is just what the villages gave, in the list too, and the total bought is just what was bought. The total from the villages is what's loaded on the way, less what was bought.
- Every stop and stretch has its direction if the round has a stop coming down, and otherwise none has.
- Every liter that's asked for would fit without crowding out other fuel, and would make up a liter that's missing (11).
- No fuel is asked at a stop that the boat has passed, or that has pledged 0. The asks cover as much of what's missing as the other stops could, so no village could make up the rest.
- The first screen is given just the open rounds, soonest first. A round in the list has the same missing liters as in its report.

Of the year's giving:
- The page is given every village, credited with just what was received from it on that year's saved rounds, both ways together (6).
- Bought fuel changes no village's credit (14).

Of how the shares are worked out, and how the asks are divided among the villages:
- Each share goes by households, to the nearest liter, and bought fuel doesn't change it (14).
- No village is asked for a liter that could come from another that ends the round over 5 L farther behind its share. When an ask going up is judged, what the same village is asked for coming down isn't counted.
- No village is asked coming down for a liter that would help just as well going up.

Of every change that the server can make. These are also checked as each change is saved:
- Only a village's own coordinator changes its pledges (4), and only while the boat is still to come to that stop (5).
- Only a priest changes a village, its coordinators or a round (9), which includes marking fuel as received (6) or bought.
- All the fuel that's marked as received or bought fits in the boat, going by the plan's figures (2).
- Fuel is received or bought only at a stop that's on the route and goes that way, and a canceled round has none (7).
- The only change to a finished or canceled round is to reopen it, and no round is ever deleted (8).
- Every stop and every coordinator belongs to a village that exists (10).
- Every route goes up and then down, with a village at most once each way and never twice running (13).

Of particular changes:
- A coordinator's pledge is accepted if it's in time and her screen is up to date. It's saved as she entered it, and no other pledge changes.
- When fuel is marked or unmarked, just that stop's liters on that round change, and to what the priest entered. A blank for what was bought is saved as 0, and unmarking removes both figures.
- Planning, replanning, closing or reopening a round saves just that round's plan or status, as he entered it. No received or bought fuel is lost or added, and a new round has none.
- A round that was saved before there was a way down keeps its plan, its status and its received fuel, which counts as going up.
- A round that was saved before fuel could be bought keeps those too, and has nothing bought.

Of phone numbers (12):
- Only the list of contacts and a person's own profile can look at one. Neither query's reply depends on someone else's number, unless a priest is asking.

### Where the proofs stop
- Nothing about the page is proved: neither what it shows, nor that a form keeps and sends the right figures. So rules 16 and 17 are only tested.
- The three rules on shares and dividing the asks are proved of those sums alone. It's only tested that the sums are given the right households and standings, and that the page gets their answers unchanged.
- The proofs take each person's role and village as they're saved. It's only tested that just a priest can invite someone or make them a priest, and that a person gets the role and village that he chose.
- They trust Stet's libraries to store the rows, to say who is calling, and to send the reply.
- They don't rule out a panic, which would end that request and save nothing.
- Rows that another release saved are checked when the server starts, against rules 2, 7, 10 and 13.

## What's only tested
- The screens. Tests read back their figures, lists and charts, and check that the plan's form keeps each stretch's liters with its two ends. Each link in the navigation bar is pressed from every screen that has it.
- That a receipt keeps the priest's figures (16). One test draws his typing, failed saves and reloads, among new pledges and another priest's marks.
- That two priests' routes aren't mixed (17). One test draws their changes to a round that only goes up.
- A round's total of fuel needed, the balance beside each stop, the note and author shown with a pledge, and whether the page offers to pledge.
- That the list has every round, in order, and the Giving screen's total, balances and list of gifts.
- Where each village will stand after the round, which the asks go by, and who wins a tie. One test draws rounds that only go up, and checks the year's giving once every ask has been met. Another draws rounds that come back, with fuel bought on some, and compares the asks and the total from the villages with a slow model.
- That a whole store from before the way down, or from before fuel could be bought, opens with the same figures and pledges (15). test/one_way_data/ and test/gifts_only_data/ were written by those releases, with made-up people.
- That the priest's fair changes are accepted, that the other changes save what was entered, and that each refusal gives its reason.
- That visitors and disabled people see nothing, that a disabled person has no village, that coordinators can't learn each other's email addresses, and that no other reply tells them who has a phone number.
- Lost replies, a day with no connection, screens that are out of date, people saving at once, crashes and restarts.

## Reading the code
- share/visit.stet says which stop is meant: a village and a direction. src/plan.stet says which routes are allowed, and entered_plan.stet is a plan as its form has it.
- src/supply.stet follows the fuel, round.stet says which fuel counts, shares.stet works out the credit, and asks.stet chooses whom to ask. They're plain functions.
- src/state.stet has the saved data and its rules, and access.stet says who may do what. routes.stet lists the files that the page calls.
- src/report_spec.stet says what a report has to hold, by the model of the boat in what_if.stet. Those two, privacy.stet and the lemmas in src/proofs/ are only for proofs.
- site/src/ is the page, which starts in app.stet.
- src/parish.tests has the small parish that most tests use.

The page uses Stet's look, data tables, sortable list, dialogs, menus, toasts and icons. The fuel chart and the route are drawn by hand, since Stet has no chart, and the route is a picture of the river and not a table. It leaves out the combobox, since a plain select suits six villages, and tooltips, since most users have phones. Years are links and not tabs, so that each has an address.

## Putting it online
For a hosting service, run `stet release --verify --target x86_64-linux-gnu` and then `stet deploy docker`, which adds a Dockerfile and out/backup. Ship everything in out/, and give it these settings. `stet doc DEPLOY BACKUPS` has the rest.
- HOST=0.0.0.0 serves other machines, and PORT is 8080 by default. HOSTS lists the names that people call it by, separated by commas, such as fuel.example.com or a router's nas.lan or nas.fritz.box. The server refuses any other, apart from an address or a local name such as localhost.
- STET_BEHIND_PROXY=https says that a proxy in front of it handles TLS. With no proxy, as on a local network, set it to `none`. Passwords and cookies then travel unencrypted.
- DATA is the folder that it saves in, which has to be on a disk that lasts. After the first start, set DATA_THERE=1, so that it won't start empty if that disk is missing. Back it up with `out/backup --from FOLDER --to NEW_FOLDER`, and never with cp.
- ADMIN_EMAIL and ADMIN_PASSWORD add the first priest. Use an address that's yours, since its mail can reset the password. If no priest can sign in, a new address adds another.
- SMTP is the mail relay's HOST:PORT, and SMTP_LOGIN is user:password@HOST if it needs a login. MAIL_FROM is the sender's address, and SITE_URL is where a mail's links lead.

Data from before fuel could be bought is upgraded by this release, and an earlier release can't read it after that. So take a backup first. A page that was open has to be reloaded. Changes to a route that a priest had typed and not saved are then shown for him to enter again. A receipt that he hadn't sent is in its form, with just the figures that the earlier release had kept.
