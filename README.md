# Up the Line

A page for dividing payment fees among kiosk agents, their supervisors and regional partners, and for seeing who gains or loses from a transfer before it's made. It runs in the browser with no server, and opens on a made-up network. It's written in Stet, whose pages are experimental, and has been tried only in Chromium.

    stet run --watch    # serves it at http://127.0.0.1:8080
    stet prove
    stet test

## Using it

1. **Nest the network.** Press "Start your own", then paste an indented outline or add people one at a time.
2. **Paste a month's activity** as date, agent, amount and fee. Open any row to see its fee climb the line.
3. **Choose a date and drag someone** to a new supervisor, or select them and type the supervisor's name. Every screen now shows the preview. Slide the date to try another, drag more people, and then confirm or discard.
4. **Hand out statements.** Everyone has one, and so does the company. Print one, or download them all as CSV.

The Rates screen changes the tiers, with the same view of who gains and loses. Undo goes back 30 changes.

## Questions that the brief leaves open

- **What is volume?** Here it's the amount transacted, and not the fees or the number of rows. A branch's volume is its head's own, and all that was credited through them in the calendar month.
- **Is a rate marginal?** No. The tier that a branch reaches sets its rate for the whole month, so a transfer late in a month can change what was earned early in it. The tiers that the page starts with are made up.
- **Does volume follow a transfer?** Only from its date. The agent keeps their whole month's volume, which is how they can come to outrank their new supervisor.
- **What about reversals?** Negative sums are refused, since they would make negative shares. Remove the row that was reversed.
- **Is a month ever closed?** No. A backdated transfer changes past statements, and the preview names any later months with activity that it reaches.

## The rules

**Proved** for every input, in site/src/rules:

- The shares of each fee, with the company's, add up to that fee in kobo. A month's earnings, with the company's, add up to its fees.
- No share is negative. Someone whose rate is no higher than one below them gets exactly nothing from that fee.
- Each share is within a kobo of the gap between its owner's rate and the highest rate below them.
- Each row is credited once, along the line in force on its date. A transfer is in force from its own date, and changes nobody's supervisor before it.
- A person's branch volume is the sum of the rows credited through them. Their rate is that of the highest tier it reaches, and more volume never lowers it.
- A statement's items add up to what its owner earned.
- The list of who gains and loses leaves out nobody whose rate or earnings changed.

**Checked on every change,** and when a backup or saved data is read: everyone's line reaches the company, with no loop. It's proved that the check covers every date, past and future, and finds a fault only where there is one.

**Only tested:** reading pasted text, picking a month's rows and tiers, that a sound change is accepted, how a statement groups its items, the totals by role and by day, the downloads, saving and Undo, and all that the page draws or does. Page tests compare the figures on each screen with ones worked out by hand, and a plain model checks the payout on generated transfers.

## Smaller rules

- The running total of a fee's shares is rounded down, so the company gets any odd kobo at the top.
- A role is only a title, and doesn't affect pay. Kiosk agents aren't offered as supervisors.
- Names have to differ, ignoring case and extra spaces, since pasted rows find people by name.
- A pasted date has its day first, as in 31/12/2026, unless it begins with the year.
- A paste replaces each month that it has rows for, unless you keep the old rows. Nothing is saved until every row can be read.
- The transfers in a preview all start on the chosen date, and move with it, even into another month. A transfer lasts until that person's next one.
- A team is listed in the order its people were added, wherever they're dropped.
- New rates hold from the month on screen until the next change of rates.
- Nobody can be removed who has activity, or a team on any date.
- The data stays in the browser, which has room for about 5 MB, or roughly 70,000 rows. The page says if a save fails, and "Your data" downloads a backup. The largest test has 1,000 agents and 31,000 rows.

## The code

In site/src, rules/ has the arithmetic and its claims, text/ reads and writes what people paste and download, state/ has the saved book and the preview, and views/ draws them. Begin with rules/split.stet and rules/payout.stet.

The outline is Stet's movable tree_view, and the tables are its data_table. The dialogs, tabs, menu, toasts, tooltips, shortcuts, comboboxes, file buttons and undo history are Stet's too. These parts were left out:

- sortable, since the tree has its own dragging and nothing else is put in order.
- panes, since the page scrolls as a whole, and the side panel becomes a sheet on a phone.
- data_table's grid for the tiers, which are a few fields that are previewed at each key and saved together.
- data_table for who gains and loses, which is a bar chart in a fixed order.
