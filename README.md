# Leads of the Same Age

This is a web app for a fitness studio that wants to know which of its sources, such as a flyer or a radio advert, bring people who join. An old source has had months for its people to make up their minds, and a new one hasn't. So the app compares them at equal ages: it shows what share of each source's newcomers joined within the same span of their first contact, such as 30 days.

The front desk enters each newcomer on **Add**, finds them again on **Newcomers**, and records when they visit, join or decline. **Calls** lists the undecided people whose span is nearly over, and those who are due a call back. **Compare** shows the shares, and a click on a source shows the people behind its figure.

An owner also lists the sources and chooses the span in **Settings**, invites colleagues from **Team**, and records spending on **Costs**, which shows what a newcomer and a member cost. An invitation is the only way to get an account. Only an owner can correct a saved source or set a duplicate entry aside, and the whole team can always see a correction.

## Trying it
You need Stet, and Node 22.15 or later. Start the app from this folder:

    ADMIN_EMAIL=you@example.com ADMIN_PASSWORD=a-long-password stet run --watch

1. Open http://127.0.0.1:8081, and sign in with that address and password. You're now the owner.
2. Go to Settings. Type Flyer under "Sources" and press "Add source", and then do the same for Radio.
3. Go to Add, and enter each of these people with their name, source and first contact. "Save newcomer" opens their page. If they joined, press "Record join" there, and save the day.

| Name | Source | First contact | Joined |
|-|-|-|-|
| Ada | Flyer | January 6, 2025 | January 20, 2025 |
| Ben | Flyer | January 6, 2025 | March 3, 2025 |
| Cleo | Flyer | February 3, 2025 | |
| Dev | Radio | June 2, 2025 | June 9, 2025 |
| Eli | Radio | June 2, 2025 | |
| Fay | Radio | Today | Today |

Now go to Compare, which asks "Who joins within 30 days?" and shows this:

| Source | Joined in time | People | Likely range | Joined later | Too new |
|-|-|-|-|-|-|
| Radio | 50% | 1 of 2 | 9–91% | 0 | 1 |
| Flyer | 33% | 1 of 3 | 6–79% | 1 | 0 |

Each source brought three people, and two of them joined, but the shares differ. Ben joined late, on day 56, so he counts as not joining within the span. Fay is too new, so she's left out of both sides of Radio's fraction until she has had 30 days, even though she has joined. The likely range says how far chance alone could have moved a share. Both rows are marked "Few people", and the app won't rank the sources until two have 10 people counted.

For a real studio, also choose your time zone in Settings, and invite the front desk from Team. `stet run` prints each invitation in place of mailing it. NOTES.md has the exact rules.

## When two names are the same
A second entry with the same name and the same phone or email is refused. Names of newcomers and of sources are compared and searched without regard to case, spacing or unseen marks, and i, I, ı and İ are one letter. Just these marks count as the same, so any other that looks like them makes a different name:
- *Apostrophes:* ' (U+0027), ‘ (U+2018), ’ (U+2019), ʼ (U+02BC), ´ (U+00B4), \` (U+0060) and ′ (U+2032), and the Greek copies of ´ and \` (U+1FFD and U+1FEF).
- *Hyphens:* - (U+002D), ‐ (U+2010), ‑ (U+2011), the en dash – (U+2013) and the em dash — (U+2014).

## What's proved and what's tested
These are proved of the server:
- **Changes.** Only an owner can change the sources, the settings or the spending, correct a source, or set an entry aside. No newcomer, source or expense is deleted. No correction or line of history is rewritten, and each has its real author and time. No entry becomes a duplicate. None of a newcomer's dates is entered before it has come, and nobody visits, joins or declines before their first contact.
- **Compare.** Each person in the period who isn't set aside is in one row, that of their corrected source. Its fraction has on the bottom just those who are at least as old as the span, and on top just those of them who joined within it. The percentage and the likely range follow from that fraction.
- **Costs.** Only an owner is sent them. Each cent of an unvoided expense is in just one of counted, too new and outside the period. Each cost is the counted spending over the people whom Compare counts, or those of them who joined in time, leaving out any who came before all of the source's unvoided spending.
- **Calls.** The list has, once each, just those who are in their span's last days or whose day to call back has come. It leaves out anyone who has joined, declined, asked not to be called or been set aside.
- **Setting aside.** The entry that's kept takes the duplicate's request not to be called, its decline if it's undecided, and its join if it has none. It keeps its own source and first contact.
- **The record.** Every correction is sent to anyone on the team who asks for the corrections or for that newcomer's page, and so is every line of that newcomer's history.
- **Searches.** Add only leaves out someone with the very name if it suggests five others who have it. A search of Newcomers for a phone, with no letters or filter, matches everyone whose phone is the same for duplicates.

The proofs trust Stet's store and sign-in, and take today's date and who is an owner as given. They say nothing of a call that panics, and the rules on changes don't cover what an earlier release saved. They go by entries, and not by people. That only an owner can set a colleague's name is checked on every change, but isn't proved.

Everything that the page draws is only tested. So are working out today, managing the team and withdrawing invitations, which spellings are one name, picking the digits out of a phone, the rest of searching, reading an amount, the spreadsheet, and that outsiders learn nothing. So, for most changes, is that a valid one is accepted and saves what was typed. The tests play generated days against plain models, read the figures back from each screen, and put 3,000 people and 2,000 expenses through the built server.

    stet prove --thorough
    stet test --thorough --scripts
    stet test --browser src/chart.tests --only scale   # These two need Chromium's layout.
    stet test --browser src/newcomers.tests --only middle

## Limits
- **Some repeats get in.** A nickname or a missing accent makes a second person. So can a phone with an extension, a second number or a remark that has digits, or one of fewer than nine digits that's later given with its country or area code. Nothing lists likely duplicates, so they count twice until an owner sets one aside.
- **Add's suggestions are easy to miss.** They wait for three bytes of a name, so "Al" suggests nobody. Someone entered as "Bea" isn't suggested for "Bea Stone", and on a phone the suggestions are below the form.
- **A phone that has letters is found by its digits,** and not by its own text. For "555-010-2030 x12", search for 555-010-2030.
- **Keeping one of two entries can misplace a join.** The kept entry's own join stands, even if it was late and the duplicate's was in time. Bringing the duplicate back takes nothing away, so a join that was carried over then counts on both.
- **A promised call can be dropped with no warning.** A day to call back is saved but lists nobody who has joined, declined or asked not to be called, and a kept entry doesn't take its duplicate's day.
- **The front desk can put another person's name on an entry,** which in effect gives that person its source. Only that entry's history shows it.
- **Nobody is erased.** Contact details can be blanked, but the history keeps earlier names and the notes from calls.
- **An old bill is shared among everyone who came later,** so a source whose bills stop being recorded looks cheaper and cheaper.
- **The chart has 16 looks,** so with more lines than that, some repeat.
- **Owners need watching.** One who is disabled keeps any second account that they had invited and accepted, so check Team when one leaves. Every owner whom ADMIN_EMAIL adds is called "Owner" and can't be renamed, so a correction or a voiding doesn't say which of them made it.
- **New rules don't reach back.** What an earlier release saved stays, such as duplicates, which can still be edited or set aside, two sources with one name, a longer reason for voiding, or an invitation from an owner who had already gone. A request not to be called that it saved on a set-aside entry stops no calls to the kept one.

## Reading the code
Start with src/lead.stet (a saved newcomer), src/cohort.stet (the fraction), src/spending.stet (an expense's days), src/access.stet (who may do what) and src/rules.stet (what every change has to keep). Most other files in src/ serve a screen in site/src/, and their claims say exactly what's proved. share/ has what both sides need. To see a studio with a year of newcomers, run this:

    stet eval src/main.stet 'busy_studio().open_tab("/").screenshot("compare")'

The page uses Stet's look, data tables, dialogs, toasts, menus, combobox and icons. It leaves out tabs and tooltips, since each screen has an address and its explanations are written out, and shortcuts, since there are few commands. The call list is cards and not a data table, because its order is fixed and each row has notes and buttons. Stet has no part for charts, so that one is plain SVG.

## Putting it online
Stet's pages are experimental, and `stet doc KNOWN.pages` lists their known bugs.

For a hosting service, run `stet release --verify --target x86_64-linux-gnu` and then `stet deploy docker`, which adds a Dockerfile and out/backup. Ship everything in out/, and give it these settings. `stet doc DEPLOY BACKUPS` has the rest.
- HOST=0.0.0.0 serves other machines, and PORT is 8080 by default. HOSTS lists the names that people call it by, separated by commas, such as notes.example.com or a router's nas.lan or nas.fritz.box. The server refuses any other, apart from an address or a local name such as localhost.
- STET_BEHIND_PROXY=https says that a proxy in front of it handles TLS. With no proxy, as on a local network, set it to `none`. Passwords and cookies then travel unencrypted.
- DATA is the folder that it saves in, which has to be on a disk that lasts. After the first start, set DATA_THERE=1, so that it won't start empty if that disk is missing. Back it up with `out/backup --from FOLDER --to NEW_FOLDER`, and never with cp.
- ADMIN_EMAIL and ADMIN_PASSWORD add an owner. Use an address that's yours, since its mail can reset the password. If no owner can sign in, a new address adds another.
- SMTP is the mail relay's HOST:PORT, and SMTP_LOGIN is user:password@HOST if it needs a login. MAIL_FROM is the sender's address, and SITE_URL is where a mail's links lead.
