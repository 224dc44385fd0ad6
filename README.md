# Up the Line

This page is for the operations lead of a payment network. It divides each fee among kiosk agents, their supervisors, regional partners and the company. It shows who gains or loses from a transfer before it's made, and gives everyone a monthly statement and payment. It runs in the browser, with no server.

Three ideas decide what everyone earns:

- A person's **branch volume** is the amount that they and everyone under them transacted in the calendar month. It isn't the fees, or the number of rows.
- Their **rate** is a percentage of a fee, and is set by the highest tier that their branch volume reaches. The page starts with made-up tiers, which pay 40% at first, 50% from ₦5m, 57.5% from ₦12m, 65% from ₦25m and 72.5% from ₦60m.
- A **gap** is a person's rate less the highest rate below them on the reporting line, and is never below zero. An agent earns their whole rate on their own fee, each person above them earns only their gap, and the company keeps the rest. If an agent has 40% and her supervisor 50%, a fee of ₦100 pays her ₦40, him ₦10 and the company ₦50.

## Try it

Run `stet run --watch` in this folder, and open http://127.0.0.1:8080. The page opens on a made-up network. It's written in Stet, whose pages are experimental, and has been tried only in Chromium.

**1. Nest the network.** Press "Start your own", and then "Paste an outline". Paste these lines, and press "Add them".

```
Chidi
  Bayo
    Ada
  Dayo
    Emeka
```

**2. Paste a month's activity.** Press "Paste activity", paste these rows, and press "Save activity". Each has a date, an agent, an amount and a fee, in naira.

```
5/3/2027,Ada,3000000,10000
10/3/2027,Emeka,4000000,8000
20/3/2027,Ada,1000000,4000
```

The page goes to March 2027, which has ₦22,000.00 in fees. The company keeps ₦11,000.00, and the outline shows these figures. Bayo and Dayo earn nothing, since they have no gap over their agents.

| Person | Branch volume | Rate | Earnings |
|-|-|-|-|
| Chidi | ₦8m | 50% | ₦2,200.00 |
| Bayo | ₦4m | 40% | ₦0.00 |
| Ada | ₦4m | 40% | ₦5,600.00 |
| Dayo | ₦4m | 40% | ₦0.00 |
| Emeka | ₦4m | 40% | ₦3,200.00 |

**3. Preview a transfer.** Set "Transfers start on" to 16 March 2027, and drag Ada onto Dayo. You can also select her and type his name. Her row of 20 March now counts for Dayo, whose branch reaches ₦5m and 50%. He takes the gap on that branch's fees, so the preview shows +₦1,200.00 for Dayo and −₦1,200.00 for Chidi. Every screen shows the preview until you confirm or discard it. Press "Confirm transfer".

**4. Close the month.** Go to Statements, and press "Close March 2027". The page says "It pays 4 people a total of ₦11,000.00." Press "Close the month", and then "Download the pay run", which gives this file:

```
Name,Earned,Corrections,Debt brought forward,Payment,Debt carried forward
Chidi,1000.00,0.00,0.00,1000.00,0.00
Bayo,0.00,0.00,0.00,0.00,0.00
Ada,5600.00,0.00,0.00,5600.00,0.00
Dayo,1200.00,0.00,0.00,1200.00,0.00
Emeka,3200.00,0.00,0.00,3200.00,0.00
The company,11000.00,0.00,,,
```

On Statements, press a name to read or print that person's statement, or download them all as CSV. On Activity, open a row to see its fee climb the line. On Rates, change the tiers and see who gains and loses. You can also add people one at a time, and edit someone who leaves to give their last month.

## What is proved, and what is only tested

`stet prove` proves the main rules for every input. The shares of a fee add up to the kobo, and none is negative. Each row is credited along the line of its date. A preview pays what it showed, a paste loses only the rows that you chose to lose, and a recorded pay run never changes. Each subject below says exactly which of its rules are proved.

The proofs are about the code that works out the figures, and not about the page. All that the page draws or does is only tested, which includes saving, Undo and every download, even the pay run that you pay from. So it's only tested that a screen gives the rules the chosen date, moves and choices, lists the right people, and saves the change that it previewed. The compiler refuses a screen that calls `payout.settle` itself, but not one that makes up a book and settles that. It's also only tested that a sound change is accepted, unless it's a transfer, a paste of activity or a closing. No proof covers a call that panics, as one would if a total passed 64 bits, which takes over 900,000 rows of the largest size.

The page checks these on every change, and when it reads a backup or saved data:

- Everyone's line reaches the company, with no loop. It's proved that this check covers every date, past and future, and finds a fault only where there is one.
- Every row belongs to someone in the network, every sum is in range, a person's transfers are in order, and tiers climb.
- Pay runs are for one month after another, and each brings just the debts that the last one left. Everyone with a sum in a pay run or a cleared month is in the network, and a month whose figures were kept is closed and has no rows.

`stet test` compares the rules with a plain model over generated changes, reads generated pastes, outlines, dates and searches, and checks each screen against figures that were worked out by hand. It also runs the example above, and tries older backups, failed saves, a second tab, widths from 320 to 1366 pixels, and 1,000 agents with 31,000 rows.

## The rules

### Fees and rates

These are proved:

- A fee's shares, with the company's, add up to it in kobo. Each is within a kobo of its owner's gap, and the company's is within a kobo of what the highest rate leaves. No share is negative, and someone whose rate is no higher than one below them gets exactly nothing.
- A month pays for each of its own rows once, and for no others, by the tiers that are in force for it. Each row is credited along the line in force on its date. Everyone's earnings, with the company's, add up to the month's fees.
- In a month that has its rows, a branch's volume is the sum of the rows that were credited through its head. The highest tier that it reaches sets the rate for the whole month, and more volume never lowers a rate.
- New rates hold from their month until the next change of rates, and every other month keeps its tiers.

These are only tested:

- The running total of a fee's shares is rounded down, so the company gets any odd kobo at the top.
- The form for tiers reads what's typed, and saves it from the month on screen.
- A role is only a title, and doesn't affect pay. The page adds up earnings by role.

### Transfers and previews

These are proved:

- A transfer is in force from its own date until that person's next one. Their transfers on other dates stay, and nobody else's details or supervisors change, though their pay may. It's refused only if it names a stranger, or would cut someone off from the company on some date.
- Neither a transfer nor new rates change a month before the one that they begin in.
- A preview of transfers or rates gives just what its month pays once they're saved. It lists just those whose rate or earnings change, with their true figures, apart from leavers with no volume or earnings either way. Its gains and losses, with the company's, come to nothing.

These are only tested:

- Volume follows a transfer only from its date. The agent keeps their whole month's volume, so they can outrank their new supervisor. Since one tier holds all month, a late transfer can change what was earned earlier in it.
- The transfers in a preview all start on the chosen date, and move with it, even into another month. One to whom the person reported the day before isn't recorded, and takes away any that they had on that date.
- A preview has figures for one month, with the greatest gain first. That of a transfer also names every later month that has activity, and that of rates says only how long they'll hold. Canceling a transfer, or correcting a first supervisor, has no preview.
- Rates that are tried while transfers are being previewed are shown with those transfers. Saving the rates doesn't save the transfers.
- Kiosk agents aren't offered as supervisors. A team is listed in the order its people were added, wherever they're dropped.

### People and names

These are proved:

- Someone who is added or edited in the form gets just the details that were given, and a name that nobody else has. The form saves nobody under the company's name, and no outline gives it to anyone.
- An edit keeps everyone's transfers, and changes nobody else's details. Canceling a transfer or removing a person also leaves everyone else's details and transfers alone.
- Nobody is removed who has a nonzero sum in a recorded pay run or a cleared month, even if that's only a branch volume.
- In "Find someone", or among the new supervisors on offer, typing a whole name puts someone with that name first.

These are only tested:

- Names, places and searches are compared without regard to case, or to the number or kind of spaces. That goes for the company's name too.
- Enter picks the first result of a search. After the whole name come names that differ only in accents, and then the other matches, up to 50 in all.
- Nobody can be removed who has activity, or a team on any date.
- A backup or saved data still opens if it has namesakes, but a paste that uses their name is refused until one is renamed.
- Older data with a person called "The company" still opens and pays them. Until they're renamed, the form won't save them, and that line of an outline is a problem.

### Pasting an outline

It's proved that, if an outline has no problems, each line with a new name adds one person, with that name and place, under the line that it's indented beneath. Each other line is beneath none, and heads a team that's added. Nobody else is added, and nobody is written over.

That proof begins once each line has been read as an indent, a name and a place. These are only tested, as is that a sound outline has no problems:

- A place follows a tab, or else a comma. Where a tab and a place follow a name, commas don't divide it. A tab that ends a line counts for nothing.
- If a line, or its start up to a comma, is the name of someone in the network, it names that person, even a leaver. The longest such name wins, and the rest is a place. "The company" names the company itself, which has no place.
- A line that names someone or the company is a problem if it's under another line, if no line is under it, or if it gives a place that isn't theirs, even when they have none. A newcomer's name can't be repeated.
- A newcomer with no team is a kiosk agent. One with a team is a supervisor, or a regional partner if they report to the company.
- A list from Word is refused, since its nesting can't be known. That's any line that has a marker and then a tab, after any indent. A marker is any single character, or a number or one letter followed by "." or ")". So a one-letter name needs a comma before its place, and "ii.", "1.1" and "(a)" are taken for names. A "-", "*" or "•" before a space is dropped.

### Pasting activity

These are proved, once the text has been split into rows:

- Every row is counted, as a sale or as a problem, unless it's blank or a header. A row that has a date or a sum is never taken for a header, and a name that two people share finds neither.
- No sale has a fee above its amount, unless the amount is 0, as for a balance enquiry.
- In a paste with no problems, every row has a success in each status column of the last header above it.
- Once a date, a time and a zone have been read, they give the day that holds that moment in Lagos, which is at UTC+1 all year. So a moment has the same day in whichever zone it's written.
- Each month of a paste that already has rows needs a choice, which is to replace them, add to them, or leave the month alone. A cleared month can only be left alone, and that has to be chosen too. The paste is refused until then.
- Each month gets just what was chosen, and other months keep their rows. No saved row is removed unless you chose to replace its month, and no pasted row is dropped unless you chose to leave its month alone.

Splitting the text, choosing the columns, and reading each date, name and sum are only tested, and so are these:

- A date has its day first, as in 31/12/2026, unless it begins with the year. A time such as 09:30 may follow it. Anything else is a problem, such as a run of days.
- If a time has Z, UTC, GMT or an offset, such as "GMT+1" or "UTC +01:00", its row gets its Lagos day, for its month and its reporting line alike. A time with WAT or with no zone keeps its written date. Before saving, the page says how many rows changed day, if any did. Saved rows have no times, and keep their dates.
- A time with a zone is a problem if its zones disagree, or if it's impossible. That includes 24:00, a 60th second, "13:30 PM", and an offset outside −12:00 to +14:00, as in "09:00-17:00". A time with no zone isn't checked.
- Sums are in naira. Negative ones are refused, since they would make negative shares, so for a reversal, remove the row that was reversed. Saved data and backups with a fee above its amount still open, and pay it.
- What's in brackets isn't part of a column's title. But a sum's column is passed over if the brackets hold anything but words for naira or VAT, as in "Fee (%)" or "Fee (kobo)". The header is a problem if that leaves no column for a sum, or if two columns could be the same thing, as "Volume" and "Value" could.
- A status column is titled "Status" or "Transaction status". A success is Success, Successful, Approved or Completed, ignoring case and surrounding spaces. A row with any other status, even a blank one, has to be taken out.
- A cell may have several lines, but one that may hide a row, as between two ditto marks, is a problem. That's one whose lines and separators divide it into four or more pieces, of which one is a date or a sum. Quotes that make no sense are one problem, and the rows after them aren't read until it's mended.
- Nothing is saved until every row can be read. The message counts the rows that were saved, and one Undo takes back the whole paste.
- Nothing is chosen at first. Changing the text, opening a file or closing the dialog clears the choices. If another tab changes a month, its figures catch up and its choice stays, unless it's now empty and needs none.

### Statements

It's proved that, in a month that has its rows, each row that was credited through a statement's owner is in exactly one item. An item gathers one agent's rows on which the same rate was already paid below. Its volume, fees and earnings are the sums of just those rows, and its dates are their first and last. The items add up to what the owner earned. The same goes for the company's statement.

It's only tested that a statement names the month's supervisors, and shows every name and sum whole. A long name wraps there, in the outline, and in the list of who gains and loses.

### Closing and correcting a month

These are proved:

- Months close in turn. The earliest with rows goes first, and then each calendar month, even an empty one.
- Closing records just the draft pay run. A person's payment is what they earned, plus corrections, less the debt that they brought forward. A shortfall is carried forward as their own debt, so no payment or debt is negative. A correction is what they now earn in a closed month, less what earlier pay runs counted for it.
- A recorded pay run keeps its figures through any paste, removal, transfer, edit of people, change of rates, clearing or later closing.
- Just after any closing, all of a person's payments, less the debt that they carry forward, equal all that they now earn in the closed months. The earnings and corrections in all pay runs, with the company's, add up to those months' fees, cleared ones included.
- The question before a change names just the closed months in which it would alter anyone's earnings, or the company's. It lists just those who gain or lose over those months together, each with the true sum.

These are only tested:

- Months before the first to close then count as closed, with nothing paid. The company has only earnings and corrections.
- Closing asks first, and counts as paid only those whose payment is above zero. Nothing closes while transfers are being previewed, and only Undo reopens a month.
- Closed months still take changes. One that alters their earnings asks first, even if what it does to two months cancels out. Outside the pay run, the screens and downloads show earnings as they now stand.
- Declining a question saves nothing, and keeps whatever was typed, chosen or dragged.
- A draft follows a preview, and its file is then named "draft-preview". A recorded pay run never does. "Download the pay run" and "Pay run (CSV)" give the same file.
- Renaming someone renames them in old pay runs too, and someone who is added later is listed in them with zeros.

### Clearing a month

It's proved that clearing a closed month removes just its rows, and takes no money back. It changes nobody's earnings in any month. The month keeps its fees, volumes and tiers, and pays for good just what it did then.

These are only tested:

- Clearing an open month asks nothing and keeps nothing. Clearing a closed one asks first, and keeps its saved figures and not a preview's. Corrections that haven't been counted still come.
- A cleared month keeps its rates. New ones can be saved from it, and reach only the later months.
- Its statements have no items, and still name supervisors by the transfers as they now stand. In "Every statement (CSV)", it has one row, marked "Items cleared", for each payee who had volume or earnings.

### Leavers

A person may have a last month. Up to and including it, they're listed like anyone else, and after it they're a leaver. These are proved:

- Setting, changing or emptying a last month changes no rate or earnings in any month. A transfer keeps it, and the form saves none before January 2000.
- A month's totals, its tiers and its pay run list everyone in the network's order, and leave out just the leavers whose rows would be empty. A pay run keeps a leaver who has earnings, corrections or a debt in it, and the other lists keep one who has branch volume or earnings. So no list hides any earnings, payment or debt.
- A day's outline has those who are in the totals, everyone above them that day, and nobody else.
- The new supervisors for a transfer are drawn from the supervisors and partners who aren't leavers.

These are only tested:

- Those lists are the ones in the outline, Rates, both tables on Statements, "Everyone’s total (CSV)" and "Pay run (CSV)". During a preview, the outline and "Earnings as they now stand" keep a leaver who has figures either with it or without it, so that their loss shows.
- "Find someone" still finds a leaver, their panel and statement give their last month, their name stays taken, and the rules on removing them are the same.
- Rows that are pasted for them are still taken, and a team that's left under them still earns them their share. With no volume, their rate follows the first tier's.
- Even while they have figures or a team, they aren't offered for a transfer, or as the supervisor of someone who is being added. Nor are they the example beside the outline. They can still be chosen to correct a first supervisor, since that reaches past months. A drag onto their row, or an outline that's pasted under their name, isn't refused.
- The form asks for a last month's year in four digits. Older data with one before 2000 still opens, and it has to be mended or emptied when that person is next edited.

### Saving and Undo

These are only tested:

- The data stays in the browser, and "Your data" downloads a backup. If a save fails, the page says so, and the browser asks before it's left.
- Undo goes back 30 changes. Undo, opening a backup and starting again each replace the whole book, pay runs and all. The keys for Undo and Redo do nothing behind a question about closing, correcting or clearing.
- A change is made only to the book that's on the screen. If another tab has just saved, or saves while a question is open, the screen catches up, and the change has to be confirmed again. A person's form has to be opened again if another tab has edited them.

## Limits

- The browser has about 5 MB of room, or roughly 70,000 rows, which is enough for now. A cleared month still takes about 40 KB for each 1,000 people, for its figures and its pay run.
- A paste lists only six problems at a time.
- A short row such as `1/3/2027,Ada,250,000` can't be told from a sound one, and is read as ₦250 with no fee. An unquoted comma can shift a short row's cells under a header too.
- No other titles or words for a status are known, so failed rows under "Result" are taken for sales.
- A zone or a date order in a header is ignored, and so is a Time column. "11:00-12:00" is taken for a time and its zone.
- "Fee (VAT)" can be taken for the fee, and the page doesn't say which column it read.
- An outline's third cell is part of the place.
- "Transfers start on" takes an unlikely year, such as 1027.
- Nothing says that a preview's date has moved, as it does when a paste opens another month, or when stepping through a shorter month turns the 31st into the 30th.
- If a previewed person is removed in another tab, their preview can pass to the next person who is added.
- Only Undo removes a change of rates. If you type the old rates back, an earlier month's change still ends at that month.
- Closing warns of neither unsaved rates nor an unfinished month.
- Undo reopens a month without asking, and an older backup drops the later pay runs after only a general warning. Either way, a month can be closed and paid again.
- "Clear the month" ignores filters, and Undo can't bring the rows back after a reload.
- Leavers who are paid aren't marked. No debt is written off, so one that's never made up keeps a leaver in every pay run.

## The code

In site/src, rules/ has the arithmetic and its claims. Begin there with split.stet and payout.stet, and then book.stet, which is all that's saved. harms.stet and pay_harms.stet say what must never happen to anyone's pay. text/ reads and writes what people paste, search for and download, and has the claims on that. state/ has the saved book and the preview, and views/ draws them. The tests' helpers are in testing/, and the plain model is rules/model.tests.

After changing a view, run `slow/plant_saved_figures.py`, which takes some minutes. It swaps the saved and the previewed figures at each of 37 places, and checks that the tests notice every one.

The page uses Stet's own parts, but not sortable, since the tree has its own dragging, or panes, since the page scrolls as a whole. The tiers, the gains and a payslip aren't in a data_table, since they have a fixed order.
