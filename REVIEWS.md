# Reviews

The five bugs below have since been fixed, and so has the request for no calls that landed on the wrong entry. One part is still open: a phone that has letters in it isn't found by its own text.

## 2027-01-08, at 6a7adc4
I found three small bugs, none of them in the day to call back. I saw no lost data, panic or leak.

### What I tried
- **On the built server:** 6,000 people, and 2,500 calls from eight callers at once, with a kill partway and the unanswered calls sent again. Each was saved once. The call list and Compare matched a separate count at six choices of zone, span and notice, and the list took at most 12 ms.
- **Edges:** odd names, phones, searches, amounts, dates and pages; a stranger and the front desk on the owner's calls and screens; inviting or withdrawing an account that's in use; restarting with a disabled owner's ADMIN_EMAIL; and a data file cut short, which the server refuses.
- **In Chromium and in scenes:** a half-typed day to call back, Escape and reload in the dialog, Calls and Add left open overnight, a call saved across midnight and through an outage, a colleague's change under an open form, signing out of a shared browser, sorting and voiding, the verdict against ranges worked out separately, and the longest texts on a phone.

### Bugs, worst first
**1. Some names that differ only in case or in the apostrophe are let in twice.**
- *Input:* enter "Sean O'Brien", then "Sean O´Brien" (U+00B4) and "Sean O\`Brien", all with the phone 07700 900111. Enter "Işık Yılmaz", then the same in capitals, "IŞIK YILMAZ", both with 0532 111 22 33. Give all five the same source, and a first contact over 30 days ago.
- *Right answer:* the three repeats are refused, and two people are counted. NOTES.md says that names are the same if they differ only in case or in the style of an apostrophe or a hyphen, and that no entry becomes a duplicate.
- *What it did:* it saved all five with no refusal, and Compare counted five. It also took "Anne–Marie" (an en dash) beside "Anne-Marie", and the source "Friend´s post" beside "Friend's post". A search for "o'brien" found only the first spelling.

**2. After a source is renamed, the spreadsheet's "Source as entered" isn't what was entered.**
- *Input:* enter someone under Flyer, and correct them to Radio. Rename Flyer to X, Radio to Flyer, and X to Radio. Download the spreadsheet.
- *Right answer:* "Source as entered" says Flyer, as their history does, or gives the former names, as Corrections does. NOTES.md says that renaming a source can't quietly change where its people came from.
- *What it did:* "Source" was Flyer and "Source as entered" was Radio, so the correction reads backward, and nothing in the file mentions a rename. People who were entered under Flyer and never corrected were also shown as entered under Radio.

**3. The entry to keep isn't found by the duplicate's phone, if only that has a country code.**
- *Input:* enter Bea with 07700 900456 and Beatrice with +44 7700 900456. On Beatrice's page choose "Set aside…", and search for +44 7700 900456.
- *Right answer:* Bea is offered. NOTES.md says that the entry to keep is found by phone, and that for duplicates two phones are the same if their last nine digits are.
- *What it did:* it said "No matches". The search on Newcomers missed Bea too, and 07700 900123 didn't find someone saved with +44 7700 900123.

### For the owner to decide
README.md or NOTES.md names each of these gaps. I tried them, and they could hurt.
- **A promised call is dropped with no warning.** Bea has declined, and Ann logs a call with a day to call back. It's accepted, and her history says "to call back on Mar 3", but she isn't listed that day. The dialog doesn't say that she won't be.
- **So is a duplicate's.** Liz has a day to call back, and is set aside with Elizabeth kept. Neither is listed that day, and the form for setting aside doesn't mention it.
- **A request for no calls can land on the wrong entry.** Kit is set aside, with Katherine kept. Add still suggests Kit, with no mark, and Kit's page accepts "They've asked not to be called". Katherine is then put up to be called.
- **Merging can lose a join that was in time.** If the kept entry joined on day 61 and its duplicate on day 4, the person counts as joining late.
- **Undoing a merge can add a member.** If the kept entry took its duplicate's join, and the duplicate is brought back, both count as joined. When they're really two people, one never joined.
- **An extension or a missing accent makes a second person,** as with 555 010 2030 and 555 010 2030 x12, or Zoë and Zoe. Nothing lists likely duplicates.
- **The front desk can put another person's name on an entry,** which in effect gives that person its source. Only that entry's history shows it.
- **A disabled owner keeps any second account** that they had invited and accepted before they left. Check Team when an owner leaves.
- **One old bill is shared among everyone who came later.** Two days of Radio in January were divided among people who came in June and December, so a source whose bills stop being recorded looks cheaper and cheaper.

## 2027-01-08, at c919289
I looked where the review above didn't, and found two more small bugs, both in finding someone who has already been entered. I saw no lost data, panic or leak. The code hasn't changed, so the three bugs above still stand.

### What I tried
All of this was on the built server, with Chromium for the pages.
- **Saved data:** upgrading from 43be8b7 with a call half typed in an old tab, going back to that release (it refuses to start, and loses nothing), a second server on the same folder, a folder reached through a link, and a limit on file size, after which just the 1,776 accepted entries were there. I couldn't try a backup, since this toolchain doesn't make out/backup.
- **The team:** two owners demoting each other at once 150 times, disabling an owner with 1,200 invitations waiting, old links after a disabling or a second invitation, a mail relay that's down across a restart and then refuses one address, and the front desk signing in over an owner's open expense form. An open front desk page got no request or reply when an expense was recorded.
- **Pages:** sorting every table both ways with 60 sources, Back from each dialog on a newcomer's page, double clicks, Cancel during a slow save and an outage, a device in another time zone, bad addresses, nine tabs over plain HTTP, and a call list of 3,000 cards, which opened in about 3 seconds.
- **Text:** names in several scripts, and phones with slashes, remarks and two numbers, in the search, the links and the spreadsheet.

### Bugs, worst first
**1. Add can leave out the person with the very name that's typed.**
- *Input:* enter Ann Lee under Flyer, with a phone and a first contact 90 days ago. Enter Joanne Leeson, Hannah Lee, Anna Fleet, Leeanne Cole and Kathleen Mann, each with a later first contact. On Add, type "Ann Lee", give just an email, choose Radio and save.
- *Right answer:* "Could it be someone who's already here?" offers Ann Lee. It's the only warning when someone comes back with other details, and NOTES.md says that someone who comes back keeps their first contact and their source.
- *What it did:* it listed the five others, left out Ann Lee, and didn't say that there were more. She was then saved a second time, so she had an entry under each source.

**2. A phone with a slash isn't found by searching for it just as it's saved.**
- *Input:* enter Greta Vogel and Gretl Vogel, both with 0171/2345678, as German numbers are often written. Search Newcomers for 0171/2345678. Then on Gretl's page choose "Set aside…", and search for the same.
- *Right answer:* Newcomers lists both, and Greta is offered as the entry to keep. Add accepts that number, the screens show it that way, and NOTES.md says that the entry to keep is found by phone.
- *What it did:* it said "No results" and "No matches", though 0171-2345678 and 01712345678 did find them. "555-010-2030 x12", "07700900333 (mum)" and "07700 900111, 07700 900222" weren't found by their own text either. Unlike bug 3 above, no country code is involved.

### For the owner to decide
These follow the rules in NOTES.md, or no rule covers them. I tried them, and they could hurt.
- **The last nine digits miss some ordinary repeats.** With the same name, each of these pairs was saved as two people: 912 34 567 and +47 912 34 567 (so any country with eight-digit numbers), 555 0123 and (212) 555 0123, 07700 900111 and "07700 900111 (after 6pm)", and a mobile with and without a second number after it.
- **Add's suggestions are easy to miss.** On a phone they're below "Save newcomer", and off the screen while the name is typed. And someone who was entered as just "Bea" isn't suggested for "Bea Stone".
- **Every owner whom ADMIN_EMAIL adds is called "Owner",** and nothing can rename them. Corrections and voidings give only their author's name, so with two such owners they don't say which one it was.
