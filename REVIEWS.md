# Reviews

## 2027-01-08, at 6a7adc4
I found three small bugs, none of them in the day to call back. I saw no lost data, panic or leak.

### What I tried
- **On the built server:** 6,000 people, and 2,500 calls from eight callers at once, with a kill partway and the unanswered calls sent again. Each was saved once. The call list and Compare matched a separate count at six choices of zone, span and notice, and the list took at most 12 ms.
- **Edges:** odd names, phones, searches, amounts, dates and pages; a stranger and the front desk on the owner's calls and screens; inviting or withdrawing an account that's in use; restarting with a disabled owner's ADMIN_EMAIL; and a data file cut short, which the server refuses.
- **In Chromium and in scenes:** a half-typed day to call back, Escape and reload in the dialog, Calls and Add left open overnight, a call saved across midnight and through an outage, a colleague's change under an open form, signing out of a shared browser, sorting and voiding, the verdict against ranges worked out separately, and the longest texts on a phone.

### Bugs, worst first
**1. Some names that differ only in case or in the apostrophe are let in twice.**
- *Input:* enter "Sean O'Brien", then "Sean O´Brien" (U+00B4) and "Sean O\`Brien", all with the phone 07700 900111. Enter "Işık Yılmaz", then the same in capitals, "IŞIK YILMAZ", both with 0532 111 22 33. Give all five the same source, and a first contact over 30 days ago.
- *Right answer:* the three repeats are refused, and two people are counted. NOTES.md says that names are the same if they differ only in case or in the style of an apostrophe or a hyphen, and that no entry becomes a duplicate.
- *What it did:* it saved all five with no refusal, and Compare counted five. It also took "Anne–Marie" (an en dash) beside "Anne-Marie", and the source "Friend´s post" beside "Friend's post". A search for "o'brien" found only the first spelling.

**2. After a source is renamed, the spreadsheet's "Source as entered" isn't what was entered.**
- *Input:* enter someone under Flyer, and correct them to Radio. Rename Flyer to X, Radio to Flyer, and X to Radio. Download the spreadsheet.
- *Right answer:* "Source as entered" says Flyer, as their history does, or gives the former names, as Corrections does. NOTES.md says that renaming a source can't quietly change where its people came from.
- *What it did:* "Source" was Flyer and "Source as entered" was Radio, so the correction reads backward, and nothing in the file mentions a rename. People who were entered under Flyer and never corrected were also shown as entered under Radio.

**3. The entry to keep isn't found by the duplicate's phone, if only that has a country code.**
- *Input:* enter Bea with 07700 900456 and Beatrice with +44 7700 900456. On Beatrice's page choose "Set aside…", and search for +44 7700 900456.
- *Right answer:* Bea is offered. NOTES.md says that the entry to keep is found by phone, and that for duplicates two phones are the same if their last nine digits are.
- *What it did:* it said "No matches". The search on Newcomers missed Bea too, and 07700 900123 didn't find someone saved with +44 7700 900123.

### For the owner to decide
README.md or NOTES.md names each of these gaps. I tried them, and they could hurt.
- **A promised call is dropped with no warning.** Bea has declined, and Ann logs a call with a day to call back. It's accepted, and her history says "to call back on Mar 3", but she isn't listed that day. The dialog doesn't say that she won't be.
- **So is a duplicate's.** Liz has a day to call back, and is set aside with Elizabeth kept. Neither is listed that day, and the form for setting aside doesn't mention it.
- **A request for no calls can land on the wrong entry.** Kit is set aside, with Katherine kept. Add still suggests Kit, with no mark, and Kit's page accepts "They've asked not to be called". Katherine is then put up to be called.
- **Merging can lose a join that was in time.** If the kept entry joined on day 61 and its duplicate on day 4, the person counts as joining late.
- **Undoing a merge can add a member.** If the kept entry took its duplicate's join, and the duplicate is brought back, both count as joined. When they're really two people, one never joined.
- **An extension or a missing accent makes a second person,** as with 555 010 2030 and 555 010 2030 x12, or Zoë and Zoe. Nothing lists likely duplicates.
- **The front desk can put another person's name on an entry,** which in effect gives that person its source. Only that entry's history shows it.
- **A disabled owner keeps any second account** that they had invited and accepted before they left. Check Team when an owner leaves.
- **One old bill is shared among everyone who came later.** Two days of Radio in January were divided among people who came in June and December, so a source whose bills stop being recorded looks cheaper and cheaper.
