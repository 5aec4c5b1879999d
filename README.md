# Fuel for the River Round

River villages pledge fuel for their priest's boat, and this app checks that it will be waiting early enough along the route.

The priest lists his stops and the liters for each stretch. Each village's coordinator pledges what it can give. The app follows the fuel from stop to stop, marks the first stretch where the boat would run short, and suggests whom to ask and for how much, by each village's giving over the year and its share by households. As he goes, the priest marks what he really received, and only that earns credit. NOTES.md has the rules, and the questions that the brief left open.

## Starting it

    stet build
    ADMIN_EMAIL=you@example.com ADMIN_PASSWORD=… SMTP=log tmp/main

Open http://127.0.0.1:8080 and sign in with those details, which make you the priest. Add the villages, invite their coordinators, and plan a round. With `SMTP=log`, each invitation's link is printed and not mailed. A priest can demote or disable any other priest.

`stet prove` and `stet test --scripts` check the code. The tests need Node 22.15 or later, and Chromium.

## What's proved
For any route and any pledges:
- A village's fuel counts only for the stretches after it, and fuel farther on makes no difference to an earlier stretch.
- The forecast never loads more than the boat holds, and never gets it anywhere on fuel that isn't there by then.
- The stretch that's picked to be marked is the first short one.
- A village's credit is just what was received from it on that year's rounds, and its share is right to the nearest liter.
- No fuel is asked of a village that the boat has passed, or that has said it can't give.

For every change that the server can make:
- Only a village's own coordinator changes its pledge, and only while the boat is still to come.
- Only a priest changes a village, its coordinators or a round, which includes marking fuel as received.
- All the fuel that's marked as received fits in the boat, going by the plan's figures.
- The only change to a finished or canceled round is to reopen it, and no round is ever deleted.

A saved phone number can be read only through one function, which gives it only to its owner or a priest.

## What's only tested
- Fetching the rows for those sums, and carrying the answers to the screens. Nothing about the page is proved. Tests read back its figures, lists and charts.
- That every liter asked for is needed, that asking in another way couldn't cover more, and that those behind their share are asked first.
- That a change saves what was entered, and that each refusal gives its reason.
- That a route has each village once, that fuel is received only where the boat goes, and that a village in use isn't removed. Every change is proved to pass those checks, but the checks themselves are only tested.
- That visitors and disabled people see nothing, and that coordinators can't learn each other's email addresses or phone numbers.
- Lost replies, a day with no connection, screens that are out of date, people saving at once, crashes and restarts.

## Reading the code
- src/supply.stet follows the fuel, round.stet says which fuel counts, shares.stet works out the credit, and asks.stet chooses whom to ask. They're plain functions.
- src/state.stet has the saved data and its rules, and access.stet says who may do what. routes.stet lists the files that the page calls.
- site/src/ is the page, which starts in app.stet.
- src/parish.tests has the small parish that most tests use.

The page uses Stet's look, data tables, sortable list, dialogs, menus, toasts and icons. The fuel chart and the route are drawn by hand, since Stet has no chart, and the route is a picture of the river and not a table. It leaves out the combobox, since a plain select suits six villages, and tooltips, since most users have phones. Years are links and not tabs, so that each has an address.

## Putting it online
For a hosting service, run `stet release --verify --target x86_64-linux-gnu` and then `stet deploy docker`, which adds a Dockerfile and out/backup. Ship everything in out/, and give it these settings. `stet doc DEPLOY BACKUPS` has the rest.
- HOST=0.0.0.0 serves other machines, and PORT is 8080 by default. HOSTS lists the names that people call it by, separated by commas, such as fuel.example.com or a router's nas.lan or nas.fritz.box. The server refuses any other, apart from an address or a local name such as localhost.
- STET_BEHIND_PROXY=https says that a proxy in front of it handles TLS. With no proxy, as on a local network, set it to `none`. Passwords and cookies then travel unencrypted.
- DATA is the folder that it saves in, which has to be on a disk that lasts. After the first start, set DATA_THERE=1, so that it won't start empty if that disk is missing. Back it up with `out/backup --from FOLDER --to NEW_FOLDER`, and never with cp.
- ADMIN_EMAIL and ADMIN_PASSWORD add the first priest. Use an address that's yours, since its mail can reset the password. If no priest can sign in, a new address adds another.
- SMTP is the mail relay's HOST:PORT, and SMTP_LOGIN is user:password@HOST if it needs a login. MAIL_FROM is the sender's address, and SITE_URL is where a mail's links lead.
