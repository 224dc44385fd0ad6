# Reviews

## 9 January 2027, of 1c7ccd1

### What was tried

All of it was on the built page, in Chromium. Apart from the bugs below, the answers were right.

- About 190 random pastes, transfers, rates, last months, closings, clearings, Undos and reloads. After each, the outline, the totals and the pay run were compared with a separate model, and so was whether a change asked about closed months.
- 3,000 agents with 60,000 rows and 700 transfer dates, and 20 closings with 2,000 agents. The slowest step took about 2 seconds. Also a payment of ₦145 trillion, and printing a statement of 3,000 items.
- Two tabs that edit one person or close one month, full storage, a backup that's old or cut short, namesakes, double clicks, Ctrl+Z inside dialogs, and CSV files with odd encodings, columns and dates.

Each case below begins as TICKET.md's do: Chidi, Bayo, Ada, Dayo and Emeka, those four rows, March closed, and April 2027 on the screen.

### Bugs, worst first

**1. A pasted outline takes a newcomer for an existing person of the same name, and the pay goes to the wrong one.** Give Emeka the last month March 2027, so that April doesn't show him. Then paste this outline of three new kiosks, with no indents:

    Femi, Kano
    Emeka, Kaduna
    Gozie, Jos

- *Right:* line 2 is a problem. The ticket says that a leaver's name stays taken, and that adding another Emeka is refused. The form does refuse it, and so does an outline in which the line is indented. This line heads no team, so it can only be meant to add someone.
- *Seen:* no problem, and only "This adds 2 kiosk agents." Femi and Gozie are added, and the Kaduna line is dropped. Then add the new kiosk's row, `8/4/2027,Emeka,5000000,10000`. It's taken with no warning, and April's draft pay run pays ₦5,000.00 to the Emeka who left, and ₦200.00 to Chidi above him.
- The line is dropped for someone who hasn't left too, as in `Femi, Kano` and then `Ada, Kaduna`.

**2. A last month with a two-digit year is saved as the first century.** Edit Emeka. In "Last month", type `12`, Tab and `27`, and save.

- *Right:* it's December 2027, as 27 is in a pasted date, or else it's refused. Nobody last worked in the year 27.
- *Seen:* the field shows 0027, and it's saved. His panel says "Last month: December 27", which looks right. But he's gone from April 2027's outline and pay run, eight months early. No money is hidden.

**3. "Find someone" can miss a leaver whose whole name is typed.** Paste an outline that puts `Adeyemi 1` to `Adeyemi 50` under Bayo, and then `Ade`, with no place. With Ade's last month as March 2027, type `Ade` in April.

- *Right:* Ade is offered. The ticket says that "Find someone" finds a leaver in any month, and no list in April has him.
- *Seen:* just the 50 Adeyemis, with no sign that there are more. Enter opens Adeyemi 1. Typing a space after `Ade` does find him, but nothing says so.

### For the owner to decide

Each was seen, and may be as intended.

1. **Should an outline's first line join a person whose place is different?** `Ada, Kaduna` with `Hauwa, Zaria` indented under it puts Hauwa under the Ada who is Bayo's kiosk agent, and doesn't say so. With `8/4/2027,Hauwa,11000000,10000`, that Ada earns ₦1,900.00 in April and not ₦800.00. Beginning with a name is how a team is added to, but a new partner may just share it.
2. **Should anything warn that a leaver is being paid?** Rows that are dated after their last month are taken, and a drag onto their row is previewed like any other. With Dayo's last month as March, Ada dragged to him from 1 April, and `7/4/2027,Emeka,4000000,8000`, April's draft pays Dayo ₦1,000.00. The pay run doesn't mark him as a leaver.
3. **Can a leaver's debt be written off?** Give Emeka the last month March, and remove his March row. He then owes ₦3,200.00 in April's pay run and in May's, and nothing ends it.
4. **Should a paste heed a status column?** Under the header `Date,Agent,Amount,Fee,Status`, rows that are marked FAILED or REVERSED are read as sales, with no warning.
5. **Should a short row with an unquoted comma be questioned?** As README.md warns, `8/4/2027,Ada,250,000` is read as ₦250 with no fee. So is the amount in `8/4/2027,Ada,100,250,000` under `Date,Agent,Fee,Amount,Note`.
6. **Should hours that end by noon be refused?** `30/4/2027 11:00-12:00` is read as a time at UTC−12, and lands on 1 May. The page does say that a row changed day.
7. **Should reopening a month ask first?** One Ctrl+Z after a closing reopens it with no question or message, though its pay run may have gone to the bank. Opening an older backup also drops the later pay runs, after a general warning. Either way, the month can be closed and paid again.
