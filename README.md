# Leads of the Same Age

A trial-signup tracker for a fitness studio. It compares where customers come from at equal ages, so a new source isn't judged against one that has had months to ripen.

- **Compare** shows what share of each source's newcomers joined within the span, how much of that could be chance, and how soon they joined. Click a source to see the people behind its fraction.
- **Calls** lists the undecided people who are nearing the end of the span, and who has been called today.
- **Newcomers** and **Add** are where the front desk enters people and records their visits, joins and declines.
- **Settings** and **Team** are the owner's. Only an owner can correct a saved source, and the whole team can always see the correction.

NOTES.md has the exact rules, and the questions that the brief left open.

## Starting it

    ADMIN_EMAIL=you@example.com ADMIN_PASSWORD=a-long-password stet run --watch

Open http://127.0.0.1:8081 and sign in with those, as the owner. List your sources and choose your time zone in Settings, and invite the front desk from Team. Nobody can join without an invitation, which `stet run` prints in place of mailing. Any owner can demote or disable another. This and the tests need Node 22.15 or later.

    stet prove --thorough
    stet test --thorough --scripts

## What's proved and what's tested

**Proved for every change that the server can make,** and checked again before each is saved (src/state.stet, src/rules.stet):
- Only an owner can change the sources or the settings, correct a saved source, or set an entry aside.
- The source that was first entered and every correction stay saved. A correction has its real author and time.
- No newcomer or source is deleted. A newcomer's source is on the owner's list, and wasn't retired when they were entered.
- No visit, join or decline is before the first contact, and no date is entered later than the studio's today. Working out that day from the time zone is only tested.
- Every change to someone's dates adds a line to their history, and no line is rewritten. What the line says is only tested.

**Proved of the counting** (src/cohort.stet, src/call_list.stet):
- For any group of newcomers, the bottom of the fraction is exactly those who are at least as old as the span and aren't set aside. The top is exactly those of them who joined within it.
- Adding someone newer than the span changes neither number. Once a group is all counted, neither do later joins or the passing of time.
- Someone is due a call exactly when they're undecided, aren't set aside, and are in the span's last days.

**Only tested:** sorting people into sources and periods, the percentages, likely ranges and chart, the rest of the call list (its order, "Called today", and leaving out those who asked not to be called), refusing duplicates, search, the spreadsheet, keeping strangers out, and all that the page shows, including the corrections. The scenes in src/ read the figures back from the page, and try out-of-date screens, people acting at once, lost replies and restarts. test/many_newcomers.py enters 3,000 people into the built server and recounts them.

## Reading the code

Start with src/lead.stet (a saved newcomer), src/cohort.stet (the fraction) and src/access.stet (who may do what). Most other files in src/ export what a screen in site/src/ calls, and share/ has the types that both need. To see a studio with a year of newcomers:

    stet eval src/main.stet 'busy_studio().open_tab("/").screenshot("compare")'

The page uses Stet's look, data tables, dialogs, toasts, menus, combobox and icons. It leaves out tabs and tooltips, since each screen has an address and its explanations are written out, and shortcuts, since there are few commands. The call list is cards and not a data table, because its order is fixed and each row has notes and buttons. Stet has no part for charts, so that one is plain SVG.

## Putting it online
Stet's pages are experimental, and `stet doc KNOWN.pages` lists their known bugs.

For a hosting service, run `stet release --verify --target x86_64-linux-gnu` and then `stet deploy docker`, which adds a Dockerfile and out/backup. Ship everything in out/, and give it these settings. `stet doc DEPLOY BACKUPS` has the rest.
- HOST=0.0.0.0 serves other machines, and PORT is 8080 by default. HOSTS lists the names that people call it by, separated by commas, such as notes.example.com or a router's nas.lan or nas.fritz.box. The server refuses any other, apart from an address or a local name such as localhost.
- STET_BEHIND_PROXY=https says that a proxy in front of it handles TLS. With no proxy, as on a local network, set it to `none`. Passwords and cookies then travel unencrypted.
- DATA is the folder that it saves in, which has to be on a disk that lasts. After the first start, set DATA_THERE=1, so that it won't start empty if that disk is missing. Back it up with `out/backup --from FOLDER --to NEW_FOLDER`, and never with cp.
- ADMIN_EMAIL and ADMIN_PASSWORD add an owner. Use an address that's yours, since its mail can reset the password. If no owner can sign in, a new address adds another.
- SMTP is the mail relay's HOST:PORT, and SMTP_LOGIN is user:password@HOST if it needs a login. MAIL_FROM is the sender's address, and SITE_URL is where a mail's links lead.
