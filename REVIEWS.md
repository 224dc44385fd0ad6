# Reviews

## 9 January 2027, of 1c7ccd1

### What was tried

All of it was on the built page, in Chromium. Apart from the bugs below, the answers were right.

- About 190 random pastes, transfers, rates, last months, closings, clearings, Undos and reloads. After each, the outline, the totals and the pay run were compared with a separate model, and so was whether a change asked about closed months.
- 3,000 agents with 60,000 rows and 700 transfer dates, and 20 closings with 2,000 agents. The slowest step took about 2 seconds. Also a payment of ₦145 trillion, and printing a statement of 3,000 items.
- Two tabs that edit one person or close one month, full storage, a backup that's old or cut short, namesakes, double clicks, Ctrl+Z inside dialogs, and CSV files with odd encodings, columns and dates.

Each case below begins as TICKET.md's do: Chidi, Bayo, Ada, Dayo and Emeka, those four rows, March closed, and April 2027 on the screen.

### Bugs, worst first

**1. A pasted outline takes a newcomer for an existing person of the same name, and the pay goes to the wrong one.** Give Emeka the last month March 2027, so that April doesn't show him. Then paste this outline of three new kiosks, with no indents:

    Femi, Kano
    Emeka, Kaduna
    Gozie, Jos

- *Right:* line 2 is a problem. The ticket says that a leaver's name stays taken, and that adding another Emeka is refused. The form does refuse it, and so does an outline in which the line is indented. This line heads no team, so it can only be meant to add someone.
- *Seen:* no problem, and only "This adds 2 kiosk agents." Femi and Gozie are added, and the Kaduna line is dropped. Then add the new kiosk's row, `8/4/2027,Emeka,5000000,10000`. It's taken with no warning, and April's draft pay run pays ₦5,000.00 to the Emeka who left, and ₦200.00 to Chidi above him.
- The line is dropped for someone who hasn't left too, as in `Femi, Kano` and then `Ada, Kaduna`.

**2. A last month with a two-digit year is saved as the first century.** Edit Emeka. In "Last month", type `12`, Tab and `27`, and save.

- *Right:* it's December 2027, as 27 is in a pasted date, or else it's refused. Nobody last worked in the year 27.
- *Seen:* the field shows 0027, and it's saved. His panel says "Last month: December 27", which looks right. But he's gone from April 2027's outline and pay run, eight months early. No money is hidden.

**3. "Find someone" can miss a leaver whose whole name is typed.** Paste an outline that puts `Adeyemi 1` to `Adeyemi 50` under Bayo, and then `Ade`, with no place. With Ade's last month as March 2027, type `Ade` in April.

- *Right:* Ade is offered. The ticket says that "Find someone" finds a leaver in any month, and no list in April has him.
- *Seen:* just the 50 Adeyemis, with no sign that there are more. Enter opens Adeyemi 1. Typing a space after `Ade` does find him, but nothing says so.

### For the owner to decide

Each was seen, and may be as intended.

1. **Should an outline's first line join a person whose place is different?** `Ada, Kaduna` with `Hauwa, Zaria` indented under it puts Hauwa under the Ada who is Bayo's kiosk agent, and doesn't say so. With `8/4/2027,Hauwa,11000000,10000`, that Ada earns ₦1,900.00 in April and not ₦800.00. Beginning with a name is how a team is added to, but a new partner may just share it.
2. **Should anything warn that a leaver is being paid?** Rows that are dated after their last month are taken, and a drag onto their row is previewed like any other. With Dayo's last month as March, Ada dragged to him from 1 April, and `7/4/2027,Emeka,4000000,8000`, April's draft pays Dayo ₦1,000.00. The pay run doesn't mark him as a leaver.
3. **Can a leaver's debt be written off?** Give Emeka the last month March, and remove his March row. He then owes ₦3,200.00 in April's pay run and in May's, and nothing ends it.
4. **Should a paste heed a status column?** Under the header `Date,Agent,Amount,Fee,Status`, rows that are marked FAILED or REVERSED are read as sales, with no warning.
5. **Should a short row with an unquoted comma be questioned?** As README.md warns, `8/4/2027,Ada,250,000` is read as ₦250 with no fee. So is the amount in `8/4/2027,Ada,100,250,000` under `Date,Agent,Fee,Amount,Note`.
6. **Should hours that end by noon be refused?** `30/4/2027 11:00-12:00` is read as a time at UTC−12, and lands on 1 May. The page does say that a row changed day.
7. **Should reopening a month ask first?** One Ctrl+Z after a closing reopens it with no question or message, though its pay run may have gone to the bank. Opening an older backup also drops the later pay runs, after a general warning. Either way, the month can be closed and paid again.

## 9 January 2027, second review, of e8f268d

### What was tried

All of it was on the built page, in Chromium, and looked where the review above didn't. The code hasn't changed since, so that review's three bugs stand. Apart from what's below, the answers were right.

- Dragging by mouse, finger and keys, and dragging, finding and scrolling among 300 people with long names at three widths. A transfer that makes a loop only on a later date.
- Typing the date key by key, rows in the years 0 and 9999, filtering and sorting before removing a row, and backdating into a cleared month and then restoring its backup.
- Printed statements with long names, names that look like formulas in a download, and saved data that's cut short.
- 20,000 agents with a row each, and 9,000 with four, through a transfer, two closings, new rates and every download. The slowest step took about 5 seconds.
- Outlines laid out as spreadsheets and lists, and headers with remarks in brackets.

Each case begins as those above do. Where April already has rows, a paste adds to them.

### Bugs, worst first

**1. A team that's pasted under a name with a comma goes to someone else.** Add a second Bayo in the form. It's refused with "Add a town or a number to tell them apart", so call him `Bayo, Kano`, a supervisor under the company. Then paste this outline, and the rows `8/4/2027,Hauwa,3000000,10000` and `8/4/2027,Sani,3000000,10000`.

    Bayo, Kano
      Hauwa
      Sani

- *Right:* they join `Bayo, Kano`, who earns ₦2,000.00, or else the line is a problem. The dialog says "To add to a team, begin with its supervisor’s name", and that's his name exactly.
- *Seen:* only "This adds 2 kiosk agents." They join the other Bayo. April's draft pay run pays him ₦2,200.00, and `Bayo, Kano` nothing.
- It needs no namesake. With a supervisor called `Okafor, Ngozi`, a team under that name goes to a new regional partner called Okafor.

**2. An outline that's headed "The company" makes the company a person, whom the pay run pays.** Paste this outline, and the rows `8/4/2027,Femi,3000000,10000` and `8/4/2027,Gozie,3000000,10000`.

    The company
      Femi
      Gozie

- *Right:* they report to the company, or else line 1 is a problem. "The company" is the page's own name for that supervisor, in the form and on a panel. April pays 3 people ₦8,800.00, and the company earns ₦13,200.00.
- *Seen:* "This adds 1 regional partner and 2 kiosk agents." April's draft pays 4 people ₦10,800.00, and the company earns ₦11,200.00. The download has two rows called "The company", and the first has a payment of ₦2,000.00.

**3. "Find someone" misses a name that was saved with two spaces in it.** Paste an outline that puts `Ngozi  Eze`, with two spaces, under Dayo. Give her the last month March 2027, and type `Ngozi Eze`, with one, in April.

- *Right:* she's offered. That's how the page shows her name, README.md says that the number of spaces doesn't tell names apart, and the ticket says that a leaver is found in any month.
- *Seen:* "Nobody matches", though adding `Ngozi Eze` is refused as taken. Typing `Ngozi` alone does find her.

**4. A preview comes back for someone who was never dragged.** Add Femi by an outline, and drag him to Dayo without confirming. In a second tab, remove Femi. The first tab's preview closes. There, paste the outline `Gozie`.

- *Right:* Gozie is under the company, and there's no preview.
- *Seen:* he's drawn under Dayo, with the preview "Gozie leaves the company for Dayo." Confirming saves it. It's marked as a preview, so nothing is paid wrongly unless it's confirmed.

### For the owner to decide

Each was seen, and may be as intended.

1. **Should a zone count if it's in the header, or in a column of its own?** Under `Date (UTC),Agent,Amount,Fee`, the row `30/4/2027 23:30,Ada,4000000,10000` stays in April with no warning, though it's 1 May in Lagos. So does one with `23:30 UTC` in a Time column. Ada then earns ₦6,000.00 in April, where the same moment in one cell leaves her ₦800.00. `Date (MM/DD/YYYY)` is ignored too, so `04/05/2027` is 4 May.
2. **Should "Fee (VAT)" be taken for the fee?** Under `Date,Agent,Amount,Total Fee,Fee (VAT)`, the row `8/4/2027,Emeka,100000,1075,75` pays Emeka ₦30.00, which is 40% of the tax. The page doesn't say which column it read.
3. **Should an outline refuse a line of three cells?** A spreadsheet with columns for partner, supervisor and agent gives `Femi`, `Gozie` and `Hauwa` on one line, with tabs between. That adds only Femi, whose place is "Gozie Hauwa". An agent in the third column of the next line goes straight under Femi, so Gozie has no share.
4. **Should a preview keep its date?** Drag Ada to Dayo from 1 April, and then paste May's rows. The preview is now from 15 May. One from 31 March is from 30 March after "Next month" and "Previous month". The panel shows the new date, but nothing says that it moved.
5. **Can a change of rates be canceled?** Save 45% for the first tier from May, and then put it back to 40%. A later 42% from April ends with April, and May pays 40%. The form does say "until the rates for May 2027", but only Undo removes them.
6. **Should closing warn of unsaved rates, or of a month that isn't over?** Type 45% for the first tier on Rates without saving, and close April. It closes at 40%, and the question doesn't mention them, though previewed transfers do stop a closing. June 2027 also closed on 9 January 2027 with the usual question.
7. **Should "Clear the month" ask while a filter is on?** With an open month's Activity filtered to one supervisor, one click removes every supervisor's rows. Undo brings them back, but not after a reload.
