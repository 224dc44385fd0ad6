# Up the Line

A page for dividing payment fees among kiosk agents, their supervisors and regional partners, and for seeing who gains or loses from a transfer before it's made. It runs in the browser with no server, and opens on a made-up network. It's written in Stet, whose pages are experimental, and has been tried only in Chromium.

    stet run --watch    # serves it at http://127.0.0.1:8080
    stet prove
    stet test

## Using it

1. **Nest the network.** Press "Start your own", then paste an indented outline or add people one at a time.
2. **Paste a month's activity** as date, agent, amount and fee. Open any row to see its fee climb the line.
3. **Choose a date and drag someone** to a new supervisor, or select them and type the supervisor's name. Every screen now shows the preview. Slide the date to try another, drag more people, and then confirm or discard.
4. **Hand out statements.** Everyone has one, and so does the company. Print one, or download them all as CSV.
5. **Close the month** from Statements, and download its pay run. Whatever you correct afterwards goes through a later one.
6. **When someone leaves,** edit them and give their last month. Later months stop listing them.

The Rates screen changes the tiers, with the same view of who gains and loses. Undo goes back 30 changes.

## What the owner has settled

- **Volume is the amount transacted,** and not the fees or the number of rows. A branch's volume is its head's own, and all that was credited through them in the calendar month.
- **One tier holds for the whole month.** The tier that a branch reaches sets its rate for all of it, so a transfer late in a month can change what was earned early in it. The tiers that the page starts with are made up.
- **Volume follows a transfer only from its date.** The agent keeps their whole month's volume, which is how they can come to outrank their new supervisor.
- **Negative sums are refused,** since they would make negative shares. For a reversal, remove the row that was reversed.
- **A preview has figures for one month.** That of a transfer also names every later month that has activity, and that of rates says only how long they'll hold. Canceling a transfer, or correcting a first supervisor, has no preview.
- **Months close in turn.** The earliest with rows goes first, and then each calendar month, even an empty one. Months before the first then count as closed, with nothing paid. Nothing closes while transfers are being previewed, and only Undo reopens a month.
- **Closing records a pay run, which never changes.** A person's payment is what they earned, plus corrections, less the debt that they brought forward. It's never below zero, and any shortfall is carried forward as their own debt. A correction is what they now earn in a month that was already closed, less what earlier pay runs counted for it. The company has only earnings and corrections.
- **Closed months still take changes.** One that would alter anyone's earnings in a closed month, or the company's, asks first. It names the months, and lists who gains and loses over all of them. Outside the pay run, the screens and downloads show earnings as they now stand.
- **Clearing a closed month takes no money back.** Its rows go, and its earnings stay for good as they stand then. Corrections that haven't been counted still come, and rows that are pasted for it can only be dropped.
- **A leaver's empty rows go.** A person may have a last month, which changes nobody's rate or earnings. Up to and including it, they're listed like anyone else. After it, their empty rows are left out of the outline, Rates, both tables on Statements, "Everyone’s total (CSV)" and "Pay run (CSV)", and they aren't offered as a new supervisor. "Find someone" still finds them, their panel and statement give their last month, their name stays taken, and the rules on removing them are the same.
- **The browser's room is enough, for now.** The data stays there, in about 5 MB, or roughly 70,000 rows. If a save fails, the page says so, and the browser asks before it's left. "Your data" downloads a backup. A cleared month still takes about 40 KB for each 1,000 people, for its figures and its pay run. The largest test has 1,000 agents and 31,000 rows.
- **A backup with namesakes opens,** and so does saved data. A paste that uses their name is refused until one of them is renamed.

## The rules

### Proved

These hold for every input to the code that works out the figures. The screens, the downloads and saving are only tested, as "Where the proofs stop" explains. The claims are in site/src/rules, apart from those on reading a paste and on searching, which are in site/src/text.

- **A fee.** Its shares, with the company's, add up to it in kobo. No share is negative, and someone whose rate is no higher than one below them gets exactly nothing. Each share is within a kobo of the gap between its owner's rate and the highest rate below them, and the company's is within a kobo of what the highest rate leaves.
- **A month.** It pays for each of its own rows once, and for no others, by the tiers that are in force for it. Each row is credited along the line in force on its date. The earnings of the people in the network, with the company's, add up to its fees. A month that was cleared once it had closed has no rows, and pays just what it did then.
- **A rate.** A person's branch volume is the sum of the month's rows that were credited through them. Their rate is that of the highest tier it reaches, and more volume never lowers it.
- **A transfer.** It's in force from its own date until that person's next one. Their transfers on other dates stay, and nobody else's details or supervisors change, though their pay may. It's refused only if it names a stranger, or would cut someone off from the company on some date.
- **New rates.** They hold from their month until the next change, and every other month keeps its tiers.
- **Earlier months.** Neither a transfer nor new rates change anything in a month before the one that they begin in.
- **A preview.** A preview of transfers or rates gives just what that month pays once they're saved. The list of who gains and loses has just those whose rate or earnings changed, apart from leavers with no volume or earnings either way. It gives their true figures, and its gains and losses, with the company's, come to nothing.
- **A statement.** Each row that was credited through its owner is in exactly one item. An item gathers one agent's rows on which the same rate was already paid below. An item's volume, fees and earnings are the sums of just those rows, and its dates are their first and last. The items add up to what the owner earned. The same goes for the company's.
- **Pasted activity.** Every row is counted, either as a sale or as a problem, unless it's blank or a header. A row that has a date or a sum is never taken for a header, and a name that two people share finds neither. No sale has a fee above its amount, unless the amount is 0. In a paste with no problems, every row has a success in each status column of the last header above it.
- **A pasted outline.** If it has no problems, each line with a new name adds one person, with that name and place, under the line that it's indented beneath. Each other line is beneath none, and heads a team that's added. Nobody else is added, and nobody is written over.
- **A Lagos day.** Once a date, a time and a zone have been read, the day that they give is the one that holds that moment at UTC+1, and so is the same in whichever zone it's written. Reading them, and giving the row that day, are only tested.
- **Saving a paste.** It's refused while a month that it shares with the saved rows has no choice, or a cleared month isn't being left alone. Each of its months then gets just what was chosen, and the others keep their rows. No saved row is removed unless you chose to replace its month, and no pasted row is dropped unless you chose to leave its month alone.
- **People.** Someone who is added or edited in the form gets just the details that were given, and a name that nobody else has. The form saves nobody under the company's name, and no outline gives it to anyone. Everyone keeps their transfers, and nobody else's details change. Canceling a transfer or removing a person also leaves everyone else's details and transfers alone. Nobody is removed who has a sum in a pay run or a cleared month.
- **A last month.** Setting, changing or emptying it leaves every month paying just as it did, with the same rates and earnings. A transfer keeps it. The form saves none before January 2000.
- **A search.** In "Find someone" or for a new supervisor, if the whole name of anyone on offer is typed, someone with that name comes first.
- **Who is listed.** A month's totals, its tiers and its pay run list everyone, in the network's order. They leave out just those whose last month is past and who have no sum in that list. So the earnings that are listed, with the company's, still add up to the fees, and a pay run's rows still have all of its payments and debts. A day's outline has those who are in the totals, everyone above them that day, and nobody else. The new supervisors for a transfer are drawn from the supervisors and partners whose last month isn't past.
- **Closing.** The next month in turn can be closed, and no other. Its pay run is just the draft: the month's earnings, the debts that were left, and the corrections for closed months. No payment or debt is negative.
- **A recorded pay run** keeps its figures through any paste, removal, transfer, edit of people, change of rates, clearing or later closing.
- **Everyone is paid up.** Just after any closing, all of a person's payments, less the debt that they carry forward, equal all that they now earn in the closed months. The earnings and corrections in all pay runs, with the company's, add up to those months' fees, cleared ones included.
- **Clearing a closed month** removes just its rows. It changes nobody's earnings in any month, and keeps its fees, volumes and tiers.
- **A correction.** The question before a change names just the closed months in which it would alter anyone's earnings, or the company's. It lists just those who gain or lose over those months together, each with the true sum.

### Where the proofs stop

- They're about the rules, and not the page. That a screen hands them the chosen date, moves and choices, saves the same change that it previewed, and draws the answer rightly is only tested. So is every download, including the pay run that you pay from. The compiler refuses a screen that calls `payout.settle` itself, but not one that makes up a book and settles that.
- That the page asks before a correction, a closing or a clearing, saves nothing on a no, and closes nothing during a preview is only tested. Undo, opening a backup and starting again replace the whole book, pay runs and all.
- Rates that are tried while transfers are being previewed are shown with those transfers. Saving the rates doesn't save the transfers.
- What's proved of a rate and of a statement's items is about a month that has its rows. A cleared month has no items, and keeps the rates that it had.
- That each screen and download draws the right list of people for its month is only tested. So are the order of the outline, the rest of what a search finds, and just whom the page offers as a supervisor.
- Which names count as alike, or as the company's, is only tested. So is which titles mark a status column, and which words are a success.
- What's proved of an outline begins once each line has been read as an indent, a name and a place. That reading, with its choice of the longest name, is only tested. So are the check of a head's place, the roles, and that a sound outline has no problems.
- What's proved of pasted activity begins once its text has been split into rows, and doesn't say that a row is read rightly. The splitting, choosing the columns by their titles, noticing stray quotes, and reading each date, name and sum are only tested. If the quotes make no sense, that's one problem, and the rows after it aren't read until it's mended.
- A claim says nothing of a call that panics, as one would if a total passed 64 bits. That takes over 900,000 rows of the largest size.

### Checked as the page runs

These are checked on every change, and when a backup or saved data is read:

- Everyone's line reaches the company, with no loop. It's proved that the check covers every date, past and future, and finds a fault only where there is one.
- Every row belongs to someone in the network, every sum is in range, a person's transfers are in order, and tiers climb.
- Pay runs are for one month after another, and each brings just the debts that the last one left. Everyone with a sum in a pay run or a cleared month is in the network, and a month whose figures were kept is closed and has no rows.

### Only tested

Reading an outline's lines, reading the form for tiers, that a sound change other than a transfer, a paste or a closing is accepted, the order of who gains and loses, the supervisors that a statement names, the totals by role, the downloads, saving and Undo, and all that the page draws or does.

- A plain model, in site/src/rules/model.tests, follows generated transfers, cancellations, pastes, changes of tiers, last months, closings and clearings, in any order of dates over three months. After each, it checks every month's pay, every statement, every pay run, who is in each list, what would be asked about closed months, and the preview of a transfer or of rates.
- Generated pastes mix sales, bad rows, blank lines and headers, and have to give exactly the right entries and line numbers. Others have stray quotes or spare columns, and have to be read rightly or refused. Others have status columns in any place, under several headers, and have to give exactly the right sales.
- Generated outlines mix newcomers, the company and people whose names begin alike, and have to give exactly the right people or problems. Generated searches vary the case and the spaces, and have to offer exactly the right people in order.
- A backup with a partner called "The company" and a last month in the year 27 has to open, and pay what it did.
- Generated moments are written in every spelling of a zone, on 12-hour and 24-hour clocks, and have to give their Lagos day.
- Eight kinds of change are each tried just after another tab has saved. Undo, Redo and starting again are also tried after a save has failed.
- Six ways of correcting a closed month are each declined, accepted, undone and redone. A closing and a correction are also accepted just after another tab has saved.
- Leavers with a late row, a correction, a debt, branch volume or a team are each looked for in the page's lists and downloads.
- Page tests compare the figures on each screen with ones worked out by hand. One reads every screen during a preview, and again once it's confirmed.
- Statements, pay runs and questions with long names and sums of over ₦1 trillion are measured at eight widths from 320 to 1366 pixels, and nothing may be cut off.
- `slow/plant_saved_figures.py` swaps the saved and the previewed figures at each of 37 places in the views, and checks that the tests notice every one. It takes some minutes, so run it by hand after changing a view.

## Smaller rules

- The running total of a fee's shares is rounded down, so the company gets any odd kobo at the top.
- A role is only a title, and doesn't affect pay. Kiosk agents aren't offered as supervisors.
- Names have to differ, ignoring case and the number or kind of spaces, since pasted rows find people by name.
- Case and the number or kind of spaces never matter to a search. In "Find someone", and among the new supervisors on offer, whoever's whole name is typed comes first, and Enter picks them. Next come names that differ only in accents, and then the other matches, up to 50 in all.
- If a line of an outline, or its start up to a comma, is the name of someone in the network, it names that person, even a leaver. The longest such name wins, and the rest is a place. Where a tab and a place follow a name, commas don't divide it. A tab that ends a line counts for nothing.
- A line that names someone is a problem if it's under another line, if no line is under it, or if it gives a place that isn't theirs, even when they have none. Places are compared as names are.
- "The company", compared as names are, means the company itself in an outline. Its line follows the same rules, and has no place. The form saves nobody under that name. Older data with such a person still opens and pays them, and that line is a problem until they're renamed.
- A list from Word can't be pasted as an outline, since its nesting can't be known. A line is a problem if, after any indent, it has a list marker and then a tab. A marker is any single character, or a number or one letter followed by "." or ")". So a one-letter name needs a comma before its place, and other markers, such as "ii.", "1.1" and "(a)", are taken for names. "-", "*" or "•" followed by a space is dropped.
- A pasted date has its day first, as in 31/12/2026, unless it begins with the year. A time such as 09:30 may follow it. Anything else is a problem, such as a run of days.
- Days are Lagos days, at UTC+1 all year. If a time has Z, UTC, GMT or an offset, its row gets the date in Lagos at that moment, for its month and its reporting line alike. "GMT+1" and "UTC +01:00" are offsets. A time with WAT or with no zone keeps its written date. Before saving, the page says how many of the pasted rows changed day, if any did. Rows that are already saved have no times, and keep their dates.
- A time that has a zone is a problem if it's impossible, or if its zones disagree. 24:00, a 60th second and "13:30 PM" count as impossible, and so does an offset outside −12:00 to +14:00, as in "09:00-17:00". A time with no zone isn't checked.
- Pasted sums are in naira. A column is passed over if its title has anything in brackets but words for naira or VAT, as "Fee (%)" and "Fee (kobo)" do. If that leaves no column for a sum, or if two columns could be the same thing, as "Volume" and "Value" could, the header is a problem.
- Under a column titled "Status" or "Transaction status", a row is a sale only if that cell is Success, Successful, Approved or Completed, ignoring case and surrounding spaces. Any other status, even a blank one, is a problem, and the row has to be taken out. No other titles or words are known, so failed rows under "Result" are taken for sales. As in any title, what's in brackets is ignored. If there are two such columns, both have to be a success.
- A pasted fee above its amount is a problem, unless the amount is 0, as for a balance enquiry. Saved data and backups with such a fee still open, and pay it. There's a limit to what this notices: a short row such as `1/3/2027,Ada,250,000` can't be told from a sound one, and is read as ₦250 with no fee.
- A pasted cell may have several lines, but one that may hide a row, as between two ditto marks, is a problem. That's one whose lines and separators divide it into four or more pieces, of which one is a date or a sum.
- For each month of a paste that already has rows, you choose to replace them, add to them, or leave the month alone and drop its pasted rows. Nothing is saved until every row can be read and every such month has a choice. The message counts the rows that were saved, and one Undo takes back the whole paste.
- Nothing is chosen at first. Changing the text, opening a file or closing the dialog clears the choices. If another tab changes a month, its figures catch up and its choice stays, unless it's now empty and needs none.
- The transfers in a preview all start on the chosen date, and move with it, even into another month. A transfer lasts until that person's next one. One to whom they reported the day before isn't recorded, and takes away any that they had on that date.
- A statement shows every name and sum whole. A long name wraps there, in the outline, and in the list of who gains and loses.
- A team is listed in the order its people were added, wherever they're dropped.
- New rates hold from the month on screen until the next change of rates.
- Nobody can be removed who has activity, a team on any date, or a nonzero sum in a recorded pay run or a cleared month. A branch volume counts as a sum. Renaming someone renames them in old pay runs too, and someone who is added later is listed in them with zeros.
- Closing counts as paid only those whose payment is above zero. A draft follows a preview, and its file is then named "draft-preview". A recorded pay run never does. "Download the pay run" and "Pay run (CSV)" give the same file.
- A change asks even if what it does to two closed months cancels out. Declining keeps whatever was typed, chosen or dragged.
- Clearing an open month asks nothing and keeps nothing. Clearing a closed one keeps its saved figures, and not a preview's. Its statements still name supervisors by the transfers as they now stand.
- In "Every statement (CSV)", a cleared month has one row, marked "Items cleared", for each payee who had volume or earnings. New rates can be saved from a cleared month, and reach only the later ones.
- Dropping the pasted rows of a cleared month has to be chosen, like any other choice in a paste.
- The form refuses a last month before January 2000, and asks for the year in four digits. Older data with one still opens, and it has to be mended or emptied when that person is next edited.
- A leaver's row stays wherever it isn't empty, so no list hides money. In a pay run, that's while they have earnings, corrections or a debt in it, and a debt that's never made up keeps them in every one. In the other lists, it's in a month when they have branch volume or earnings. Rows that are pasted for them are still taken, and a team that's left under them still earns them their share.
- The outline also keeps a leaver on any day when someone in it is under them. During a preview, the outline and "Earnings as they now stand" keep one who has figures either with it or without it, so that their loss shows.
- On Rates, who gains and loses leaves out a leaver with no volume or earnings, though their rate follows the first tier's.
- After their last month, a leaver isn't offered for a transfer, or as the supervisor of someone who is being added, even while they have figures or a team. Nor are they the example beside the outline. They can still be chosen to correct a first supervisor, since that reaches past months. A drag onto their row, or an outline that's pasted under their name, isn't refused.
- A change is made only to the book that's on the screen. If another tab has just saved, or saves while a question is open, the screen catches up, and the change has to be confirmed again. The keys for Undo and Redo do nothing behind a question about closing, correcting or clearing. A person's form has to be opened again if another tab has edited them.

## Limits

- Leavers who are paid aren't marked, and no debt is written off.
- A zone or a date order in a header is ignored, as is a Time column.
- "Fee (VAT)" can be taken for the fee, and "11:00-12:00" for a zone.
- An outline's third cell is part of the place.
- Undo reopens a month without asking.
- Closing warns of neither unsaved rates nor an unfinished month.
- Only Undo removes a change of rates.
- "Clear the month" ignores filters.
- "Transfers start on" takes an unlikely year, such as 1027.
- A paste lists only six problems at a time.
- Removing a previewed person in another tab can pass their preview to the next person added.

## The code

In site/src, rules/ has the arithmetic and its claims, text/ reads and writes what people paste and download, state/ has the saved book and the preview, and views/ draws them. Begin with rules/split.stet and rules/payout.stet. rules/trial.stet ties a preview to what's paid, and rules/closing.stet makes a pay run. rules/listing.stet says who has a row in each list. rules/harms.stet and rules/pay_harms.stet say what must never happen to anyone's pay.

The outline is Stet's movable tree_view, and the tables are its data_table. The dialogs, tabs, menu, toasts, tooltips, shortcuts, comboboxes, file buttons and undo history are Stet's too. These parts were left out:

- sortable, since the tree has its own dragging and nothing else is put in order.
- panes, since the page scrolls as a whole, and the side panel becomes a sheet on a phone.
- data_table's grid for the tiers, which are a few fields that are previewed at each key and saved together.
- data_table for who gains and loses, which is a bar chart in a preview and a short list in a question, each in a fixed order.
- data_table for a statement's figures from the pay run, which are one person's and have nothing to sort.
