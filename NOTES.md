# Notes

No question about the spec is open. README.md lists the limits.

## Rules that must always hold
Who may see and do what:
- A stranger sees nothing and changes nothing. The only way in is an owner's invitation.
- No invitation that was waiting when an owner who could sign in was disabled or made front desk ever lets anyone in.
- The front desk sees every newcomer, the call list and the comparison. They enter newcomers, mend their details and dates, and log calls.
- An owner can do all of that too. Only an owner can manage the sources, choose the span and the other settings, correct a saved source, set an entry aside, download the spreadsheet and manage the team.
- Only an owner can see or change spending. What the front desk is sent doesn't depend on it.

The comparison:
- A source's share is those who joined within the span of their first contact, out of all its newcomers who are at least as old as the span.
- Each person in the period is in one row, under their corrected source, unless they're set aside.
- Someone newer than the span is left out of both sides of the fraction, even if they've already joined or declined.
- Joining after the span doesn't count within it. That person stays in the bottom of the fraction.
- The span's last day counts. First contact is day 0, so with a span of 30 days a join on day 30 counts, and one on day 31 doesn't. A person is counted from the morning of that last day, while they're still on the call list, so a share can rise during the day.

The costs:
- At any span and period, every cent of an unvoided expense is in exactly one of counted, too new and outside the period. A voided expense is in no figure.
- No cost includes spending or people newer than the span.

The call list:
- It has every undecided person who is nearing the end of the span, and nobody who has joined, declined or asked not to be called.
- Nobody is on it twice, whether on one part or on both.
- Naming a kept entry leaves it off the list if either entry had joined, declined or asked not to be called, and never changes its source or first contact.
- No new request not to be called is saved on an entry while it's set aside.
- A day to call back changes no figure on Compare or Costs.

The records:
- A correction stays visible for good: what the source was, what it became, who changed it, when and why.
- No newcomer or source is ever deleted, and a newcomer's history is never rewritten.
- Add never shows a partial match while leaving out someone with the very name that's typed.
- Searching Newcomers for a phone, with no letters or filter, finds everyone whose phone is the same for duplicates.
- No entry becomes a duplicate of another, whether it's being entered, edited or brought back.
- Each history line has its real author and time. A change to someone's dates or details adds one, and a change of name gives both names.
- A source keeps every name that it has had, so renaming it can't quietly change where its people came from.
- A newcomer is saved with their details, and is only ever given a source that's on the owner's list.
- Nobody visits, joins or declines before their first contact, and none of a newcomer's dates is entered before it has come.
- No expense is edited or deleted, or voided twice. Who recorded it and when stays visible for good, and so does who voided it, when and why.

## Other rules that a user would notice
The team and the settings:
- **Removing an owner.** Any owner can disable another or make them front desk. Doing that to one who can sign in withdraws every invitation that hasn't been accepted, whoever sent it, and undoing that restores none. No other change to an account withdraws anyone else's, even a change to an owner who is only invited or is already disabled. Team tells the owner who made the change whose were withdrawn, until they dismiss the notice or reload the page.
- **The span** is 30 days and the notice for calls is 7, until an owner chooses others from 1 to 365. A new span applies to everyone who has ever been entered. Anyone can try another span on Compare, which changes nothing for anyone else.
- **Today** is the date in the studio's time zone, which is UTC until an owner chooses one. Choosing one changes no saved date, so someone entered that evening may be on day -1.

Newcomers and sources:
- **Duplicates.** Two entries are duplicates if neither is set aside, and they have the same name, by README.md's rule, and the same phone or email. Both of those are optional. Two phones are the same if their last nine digits are, and one with fewer only matches the very same digits. To bring back an entry whose person has another, first set the other aside.
- **Searches** read their first 1,000 bytes, and look in names, phones and emails. One that has digits and no letters also finds each phone that's the same for duplicates, however either is punctuated. On Newcomers, the filters still apply.
- **Add suggests** up to five entries: those with the very name, and then the other matches, each with the latest first contact first. It marks any that's set aside, and says how many more there are, with a link to that search on Newcomers. It shows none while it waits for the answer.
- **Dates.** One before the year 2000 is refused as a typing mistake. A saved date is never overwritten: remove it and record the right one. A person has at most one visit a day, and someone who declined can still join later. Someone who comes back keeps their first contact and their source, so a join a year later is a late one.
- **A source** can't be given another's name. A retired one keeps its people, and isn't offered for new ones. A renamed one shows its former names, and a correction, the list of expenses and both of the spreadsheet's columns for sources give them all, as in "Leaflet (formerly Flyer)".
- **A correction** needs a reason, may choose a retired source, and moves the person's figures to their new source.

Setting an entry aside:
- **While it's aside,** an entry is left out of the comparison and the call list, and its dates and source can't be changed. An edit that ticks "They've asked not to be called" is refused whole, with what to do instead. Its other details can be edited, and a tick that's there can stay or be cleared.
- **The entry to keep** has to be another that isn't set aside. It's optional, and with none, nothing is carried over. The first 100 matches are offered, shortest name first, each with its phone, email, source, first contact, visits and status.
- **What it takes** is the duplicate's request not to be called, its decline if the kept entry is undecided, and its join if the kept entry has none, so it can take both a decline and a later join. Nothing else about it changes. If the rules for dates refuse one of those dates, as they do a join before the kept entry's decline, the whole step is refused, with that date and the reason. Both histories name the other entry, as it was called then, and link to it, and the kept one's has a line for each thing that it took.
- **That happens only as an entry is set aside.** For one that's already aside, bring it back and set it aside again, or record those things on the kept entry by hand.

Calls:
- **A day to call back** may be given by a call with any outcome, from tomorrow to 60 days after today. Any other day is refused with the reason, and the call isn't saved. The call's line in the history gives the day. Only the latest call counts, and it clears the day if it gives none. Nothing else does, so the day applies again if the entry is brought back, or if its join, decline or request not to be called is removed.
- **Who is to call.** From their day to call back until another call is logged, someone is among those to call and in the number beside Calls, wherever they are in their span, and even if a change of time zone puts the call on that same day. Everyone else is only listed from the notice to their span's last day. They're under "Called or waiting" before their day to call back, or with no day, from any call until midnight.
- **The screen.** Both parts have the earliest first contact first. A card gives the day to call back, and after the span's last day says "Span over" in place of the days left. With nobody to call, it says that everyone has been called only if someone on the second part has no day to call back.

Compare:
- **The order.** Shares are rounded to a whole percent, and the higher comes first, or on a tie the one with more people counted. Sources with fewer than 10 counted are marked "Few people", and come after the rest. The verdict only compares the first source with each of the others, and calls it clearly ahead only if their likely ranges (95%) don't meet.
- **The chart** dashes a line that has few people. The first 16 sources that were ever listed always keep their looks. A later one borrows a look that's spare, so its own can change as other lines come and go.
- **A period** picks people by first contact, so ages still run to today, and a join after its end can count. It's kept in the address. One that runs back from today has no end, so spending on future days is too new in it. One between two dates includes both, starts in 2000 or later, and may end in the future but not before it starts. It's the last calendar month until other dates are chosen.

Costs:
- **An expense** has a source, which may be retired, an amount, a first and a last day, and an optional note of up to 200 characters. It covers 1 to 366 days, none before 2000 or more than 366 days after today. Expenses that overlap add up. Costs lists every one, last recorded first, whatever the span and period.
- **An amount** is from 0.01 to 1,000,000.00, with at most two decimals and no sign. If it has commas, they separate all its thousands, so "1000,000" and "0,500" are refused. ".5" is 0.50, and spaces around an amount are ignored.
- **Voiding** needs a reason of up to 200 characters. An attempt on an expense that's already voided is refused, and says who did it.
- **Each day** of an expense gets an equal part, rounded down to the cent, and leftover cents go one each to its earliest days. A day in the period is counted just when someone first contacted that day would be, and is otherwise too new.
- **The rows.** Each source with at least a cent in the period has one, whether that's counted or too new. It counts people as Compare does, but leaves out anyone whose first contact is before the earliest day of all the source's unvoided expenses, in the period or not, and says how many of Compare's counted people that is. It links to the source's page, which counts as Compare does. A row that counts nobody is marked "Few people", though Compare doesn't mark such a row.
- **A cost** is counted spending divided by those counted, or by those who joined in time, to the nearest cent with halves up. With no counted spending it says so, and otherwise it says if there's nobody to divide by. The total adds up the rows' spending and people, and divides likewise.
- **The order.** Rows with a cost per member come first, cheapest as shown first, but those that count fewer than 10 people after the others. The rest follow, most counted spending first. Ties go to the source that was added first.
