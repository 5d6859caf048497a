# Leads of the Same Age

A trial-signup tracker for a fitness studio. It compares where customers come from at equal ages, so a new source isn't judged against one that has had months to ripen.

- **Compare** shows what share of each source's newcomers joined within the span, how much of that could be chance, and how soon they joined. Click a source to see the people behind its fraction. The chart gives each of up to 16 lines a look of its own, and with more than that, some repeat. The period can run back from today, or between two dates.
- **Costs** is where an owner records what was spent on each source, and sees what a newcomer and a member cost. Spending is counted at the same age as people, so a running campaign isn't charged for those who are too new to count. A wrong expense is voided, and stays on the list.
- **Calls** lists the undecided people who are nearing the end of the span, and who has been called today. A call may give a day to call back. That person waits until then, and from that day is listed until the next call, even after their span.
- **Newcomers** and **Add** are where the front desk enters people and records their visits, joins and declines. As a name is typed, Add suggests who might be here already, with that very name first.
- **Settings** and **Team** are the owner's. Only an owner can correct a saved source, and the whole team can always see the correction.

A second entry with the same name and the same phone or email is refused, and phones are compared by their last nine digits. A nickname, a difference in accents or an extension isn't noticed. If someone has two entries, an owner can set one aside from its page and name the one to keep, which takes the other's join, decline or request not to be called.

Names of newcomers and of sources are compared and searched without regard to case, spacing or unseen marks, and i, I, ı and İ are one letter. Just these marks count as the same, so any other that looks like them makes a different name:
- *Apostrophes:* ' (U+0027), ‘ (U+2018), ’ (U+2019), ʼ (U+02BC), ´ (U+00B4), \` (U+0060) and ′ (U+2032), and the Greek copies of ´ and \` (U+1FFD and U+1FEF).
- *Hyphens:* - (U+002D), ‐ (U+2010), ‑ (U+2011), the en dash – (U+2013) and the em dash — (U+2014).

NOTES.md has the exact rules.

## Starting it

    ADMIN_EMAIL=you@example.com ADMIN_PASSWORD=a-long-password stet run --watch

Open http://127.0.0.1:8081 and sign in with those, as the owner. List your sources and choose your time zone in Settings, and invite the front desk from Team. Nobody can join without an invitation, which `stet run` prints in place of mailing. Any owner can demote or disable another, which withdraws every invitation that's waiting. `stet run` and the tests need Node 22.15 or later.

    stet prove --thorough
    stet test --thorough --scripts
    stet test --browser src/chart.tests --only scale   # These two need Chromium's layout.
    stet test --browser src/newcomers.tests --only middle

## What's proved and what's tested

**Proved for every change that the server can make,** and checked again before each is saved (src/state.stet, src/rules.stet):
- Only an owner can change the sources or the settings, correct a saved source, or set an entry aside. While it's set aside, its dates and source can't change, and no new request not to be called is saved on it.
- The source that was first entered and every correction stay saved. A correction has its real author and time.
- A source's former names are all those that it has had, in order.
- No newcomer or source is deleted. A newcomer is saved with their details. Their source is on the owner's list, and the one that they were entered with wasn't retired then.
- No entry becomes a duplicate of another, whether it's being entered, edited or brought back. Two phones count as the same just if their last nine digits are, or all their digits if either has fewer. Picking the digits out of a phone, and which spellings of a name count as the same, are only tested.
- No visit, join or decline is before the first contact, and none of a newcomer's dates is entered later than the studio's today. A join or a decline can be removed, but not overwritten.
- Every change to someone's dates or details adds a line to their history, and a change of name gives both names. Each line has its real author and time, and is never rewritten. What a line says about a date is only tested.
- Someone's day to call back is the one that their latest call gave, or none if it gave none. A new one is from tomorrow to 60 days after the studio's today.
- Only an owner can record or void an expense. None is edited, deleted or voided twice, and its recording and its voiding each have their real author and time. A voiding has a reason. An expense's source is on the list, and it ends at most 366 days after the day it's recorded.

**Proved of setting an entry aside** (src/corrections.stet, src/carry_over.stet):
- The kept entry takes the duplicate's request not to be called, its decline if the kept entry is undecided, and its join if it has none. Its source, first contact and other dates and details stay as they are, and so do everyone else's.
- So the kept entry is left off the call list if either entry had joined, declined or asked not to be called.
- An owner's choice of an entry to keep is refused in just two cases. One is that it's missing, is set aside or is the duplicate itself. The other is that it would take a date that can't be right: one before its first contact, before 2000 or after today, or a join before its decline.

**Proved of logging a call** (src/call_list.stet, src/cohort.stet):
- A call whose note fits in 500 characters is refused just if the entry is missing or set aside, or its day to call back isn't from tomorrow to 60 days ahead. Otherwise that day is saved. That the call's outcome and note reach the history is only tested.
- Neither a call nor its day to call back changes any figure on Compare or Costs.

**Proved of what the screens are sent:**
- *The comparison* (src/comparison.stet) is never refused to anyone on the team, except for dates that start before 2000 or end before they start. Each person in the period who isn't set aside is in exactly one row, that of their corrected source, and is judged at the span that's shown. Every source has one row, unless it's retired and has nobody in the period. Those with 10 or more people counted come first, and within each group the higher percentage does. A source's own page lists just the people in its row.
- *The fraction* (src/cohort.stet) has on the bottom exactly those who are at least as old as the span, and on top exactly those of them who joined within it. Adding someone newer than the span changes neither number. Once everyone in a group is counted, their fraction stays the same as time passes and more of them join. A join that's within the span, made on its last day or entered late, can still raise it.
- *The percentage* (src/shares.stet) is that fraction to the nearest whole percent, and rounding never puts a worse fraction above a better one, though it can tie them. The likely range is Wilson's 95% interval, rounded. It lies within 0–100% and includes the percentage.
- *"Clearly ahead"* (site/src/verdict.stet) is said of the first source, against just those whose likely range is wholly below its own, and only if both have enough people. Its fraction then really is the higher.
- *An expense's cents* (src/spending.stet) are each in exactly one of counted, too new and outside the period. Each day has an equal part, with the leftover cents on the earliest, and is counted just when Compare would count someone first contacted that day.
- *The costs* (src/costs.stet) are sent just to owners, for any period that Compare takes. Each source with unvoided spending in the period has one row, and no other has any. A row has all of that spending, and the people whom Compare counts, less those who came before all the source's unvoided expenses, whose number it gives. Each cost is the counted spending over those people, or over those who joined in time, to the nearest cent with halves up. The total adds up the rows and divides likewise. The rows are in the order that NOTES.md gives, though which source was added first is only tested.
- *The list of expenses* (src/expenses.stet) has each one once, with its amount and days, who recorded it and when, and who voided it, when and why. Only an owner can read an expense.
- *The call list* (src/call_list.stet) has everyone who is in the span's last days or whose day to call back has come, once each, and nobody else. It leaves out anyone who has joined, declined, asked not to be called or been set aside, even on their day to call back. Each of its two parts has the earliest first contact first, and each card has that person's own name, phone, email, days left and day to call back.
- *Who waits.* Someone on the call list who has a day to call back is under "Called or waiting" before that day, and among those to call from then on. Someone with no day only waits if a call to them was logged today. That such a call always makes them wait is only tested.
- *Add's suggestions* (src/directory.stet) only leave out someone with the very name that's typed if they show five others with that name, and then they say that there are more. Their order, the partial matches, the number of others and which spellings are the very name are only tested.
- *A search of Newcomers* (src/directory.stet) that has digits, and no letters or filter, matches everyone whose phone is the same for duplicates. Reading the query, sorting the matches into pages, leaving other people out, and the search for the entry to keep are only tested.
- *The corrections* (src/corrections.stet, src/profile.stet) each appear once on the newcomer's page and once in the log, whoever on the team is asking, with its reason, its time, the name that's saved for its author, and every name that its two sources have had. Nobody on the team is refused the corrections, a newcomer's page or the call list.
- *A newcomer's page* (src/profile.stet) has every line of their history and no other, and says that they count just as the comparison counts them. The order of those lines, which shows which call was the latest, is only tested.

**Where the proofs stop:**
- They end at the reply, and at the choice of sources for the verdict. The verdict's wording and all that the page draws are only tested.
- They take the studio's today, and who is an owner, as given. Working out today from the time zone is only tested, and so is who can make someone an owner.
- They go by entries, and not by people. So the front desk can still put another person's name on an entry. And someone with two entries can still be called after asking not to be, if that request was never carried over to the kept one. A duplicate's day to call back is never carried over.
- They trust Stet's store and sign-in, and say nothing of a call that panics.
- The rules about changes don't reach back to what an earlier release saved, so a duplicate that it let in is still counted, and a request not to be called that it saved on a set-aside entry stops no calls to the kept one. A new release only checks, as it starts, that each newcomer's details and sources, and each expense's source, are there.

**Checked on every change, but not proved:** only an owner can set a colleague's name.

**Also only tested:**
- *Saving:* that a valid change is accepted and saves what was typed, what a refusal says, and that both histories name the other entry when one is kept.
- *Screens:* the number beside Calls; the rest of a call's card, a newcomer's page and a source's page; the chart, the rest of the search, and the spreadsheet; and that chosen dates survive in the address.
- *Expenses:* reading and writing an amount; the limit on a reason for voiding; that an owner is never refused the list; and its order, sources and notes.
- *Names:* that a source can't be given another's name, and that a correction's author keeps theirs.
- *The team:* that only an owner manages it, and that waiting invitations are withdrawn just when an owner who can sign in is disabled or demoted.
- *Privacy:* that outsiders learn nothing of a newcomer, nor the front desk of a colleague's address or of whether there's an expense.

src/routes.tests plays generated days on the server and on a plain list, src/people.tests does so with changes to the team, and src/costs.tests with expenses. src/state.tests breaks each saved rule on purpose. The other scenes in src/ read the figures back from the page, and try out-of-date screens, people acting at once, lost replies and restarts. test/many_newcomers.py enters 3,000 people and 2,000 expenses into the built server, sets some duplicates aside, gives days to call back, recounts them, searches them and times the longest searches.

## Limits
- **Some repeats get in.** A nickname or a missing accent makes a second person. So can a phone with an extension, a second number or a remark that has digits, or one of fewer than nine digits that's later given with its country or area code. Nothing lists likely duplicates, so they count twice until an owner sets one aside.
- **Add's suggestions are easy to miss.** They wait for three bytes of a name, so "Al" suggests nobody. Someone entered as "Bea" isn't suggested for "Bea Stone", and on a phone the suggestions are below the form.
- **A phone that has letters is found by its digits,** and not by its own text. For "555-010-2030 x12", search for 555-010-2030.
- **Keeping one of two entries can misplace a join.** The kept entry's own join stands, even if it was late and the duplicate's was in time. Bringing the duplicate back takes nothing away, so a join that was carried over then counts on both.
- **A promised call can be dropped with no warning.** A day to call back is saved but lists nobody who has joined, declined or asked not to be called, and a kept entry doesn't take its duplicate's day.
- **The front desk can put another person's name on an entry,** which in effect gives that person its source. Only that entry's history shows it.
- **Nobody is erased.** Contact details can be blanked, but the history keeps earlier names and the notes from calls.
- **An old bill is shared among everyone who came later,** so a source whose bills stop being recorded looks cheaper and cheaper.
- **The chart has 16 looks,** so with more lines than that, some repeat.
- **Owners need watching.** One who is disabled keeps any second account that they had invited and accepted, so check Team when one leaves. Every owner whom ADMIN_EMAIL adds is called "Owner" and can't be renamed, so a correction or a voiding doesn't say which of them made it.
- **New rules don't reach back.** What an earlier release saved stays, such as duplicates, which can still be edited or set aside, two sources with one name, a longer reason for voiding, or an invitation from an owner who had already gone. A request not to be called that it saved on a set-aside entry stops no calls to the kept one.

## Reading the code

Start with src/lead.stet (a saved newcomer), src/cohort.stet (the fraction), src/spending.stet (an expense's days) and src/access.stet (who may do what). Most other files in src/ export what a screen in site/src/ calls, and share/ has the types that both need. To see a studio with a year of newcomers:

    stet eval src/main.stet 'busy_studio().open_tab("/").screenshot("compare")'

The page uses Stet's look, data tables, dialogs, toasts, menus, combobox and icons. It leaves out tabs and tooltips, since each screen has an address and its explanations are written out, and shortcuts, since there are few commands. The call list is cards and not a data table, because its order is fixed and each row has notes and buttons. Stet has no part for charts, so that one is plain SVG.

## Putting it online
Stet's pages are experimental, and `stet doc KNOWN.pages` lists their known bugs.

For a hosting service, run `stet release --verify --target x86_64-linux-gnu` and then `stet deploy docker`, which adds a Dockerfile and out/backup. Ship everything in out/, and give it these settings. `stet doc DEPLOY BACKUPS` has the rest.
- HOST=0.0.0.0 serves other machines, and PORT is 8080 by default. HOSTS lists the names that people call it by, separated by commas, such as notes.example.com or a router's nas.lan or nas.fritz.box. The server refuses any other, apart from an address or a local name such as localhost.
- STET_BEHIND_PROXY=https says that a proxy in front of it handles TLS. With no proxy, as on a local network, set it to `none`. Passwords and cookies then travel unencrypted.
- DATA is the folder that it saves in, which has to be on a disk that lasts. After the first start, set DATA_THERE=1, so that it won't start empty if that disk is missing. Back it up with `out/backup --from FOLDER --to NEW_FOLDER`, and never with cp.
- ADMIN_EMAIL and ADMIN_PASSWORD add an owner. Use an address that's yours, since its mail can reset the password. If no owner can sign in, a new address adds another.
- SMTP is the mail relay's HOST:PORT, and SMTP_LOGIN is user:password@HOST if it needs a login. MAIL_FROM is the sender's address, and SITE_URL is where a mail's links lead.
