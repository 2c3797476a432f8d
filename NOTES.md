# Notes

## Open questions
None.

## Rules that always hold

Who may do what:
- A visitor, or someone who has signed up and hasn't been let in, sees no sherd, report or vessel, and changes none.
- Students, conservators and leads see every sherd, report, ruling and vessel, and may report a trial fit.
- Only a lead registers, corrects or removes a sherd.
- Only a lead rules on a pair, withdraws a ruling, or accepts or reopens a vessel.
- Only a lead lets people in, gives roles, or sees email addresses.
- Nobody reports, rules or withdraws a ruling in someone else's name, or withdraws someone else's report.
- Nobody takes a name that's like someone else's, whether they sign up, are invited or change it.

Sherds, reports and rulings:
- No two sherds have the same number, and a sherd carries from 0% to 100% of a rim.
- A pasted list is registered as it was meant, or is refused whole. README.md gives the limits of what can be told.
- A correction changes only what the lead changed.
- A report is about two different sherds that are both registered. 12 with 47 is the same pair as 47 with 12.
- No report or ruling is ever erased or reworded, so a failed trial stays visible. A withdrawn report is still shown, struck out. So is a withdrawn ruling, with who withdrew it, when and why.
- A ruling is saved only for the pair that the lead was looking at, whatever anyone else does meanwhile.
- A withdrawn ruling decides nothing, and withdrawing it changes no report. The ruling in force is the latest one that hasn't been withdrawn.
- "Only failed trials" lists every pair that's failed or has a standing "doesn't join", whatever has been ruled, each with its true status.
- A pair that's reported both ways is disputed for as long as no ruling is in force. Neither more reports nor a report's withdrawal can settle it.

Clusters:
- Each sherd belongs to exactly one cluster, which may be that sherd alone.
- Two sherds are in the same cluster exactly when a chain of joins connects them. A disputed, doubtful or failed pair links nothing.
- A cluster's rim is the sum of its sherds' rims. It's flagged if that's more than 100%, and exactly 100% is fine. It's also flagged if it holds sherds of two or more vessels.
- A flagged cluster gets no suggested additions, and no suggestion would make a flagged cluster. So none would bring two vessels together.
- Every sherd's number and rim share can be read in every drawing. No line or mark covers one, and each join is drawn between its own two sherds.
- Only doubtful pairs are suggested, so a failed trial never is. The first suggestion unites the most pieces.

Vessels:
- A vessel's sherds and joins change only when a lead accepts or reopens it. Its name and address never change, and its history is never erased.
- A standing vessel's sherds are all in one cluster, carry no more than a whole rim, and are in no other vessel. So a correction that would overfill its own rim is refused, naming the vessel.
- Each of a standing vessel's joins has a ruling in force that it joins. So until the vessel is reopened, a ruling against one is refused, naming the vessel. So is withdrawing its ruling, unless the one that would be in force again also says that they join.
- No two vessels have the same name, ignoring case and outer spaces.

## Other rules

The team:
- The server holds one collection, which the whole team shares.
- The team is trusted, so there's no quota on reports or rulings. A disabled member's reports still count.
- A report shows the role that its author had at the time, and the name that they have now.
- Names are alike if they differ only in case, spacing, styled letters, l or 1 for i, 0 for o, or the Cyrillic and Greek look-alikes that src/likeness.stet lists. So "Lan" is refused beside "Ian", while "cora." and "Eνa" with a Greek ν are accepted beside "cora" and "Eva". Two people who already have names that are alike keep them until one changes.
- A name with hidden characters is refused. Someone whose name is taken is asked to add a surname or an initial. Anyone who signs up can hold a name, or find out that it's in use, and disabling an account doesn't free its name.
- A lead who's added by ADMIN_EMAIL is called "Lead conservator", with a number after it if that's taken.

The register:
- A sherd's number is a whole number from 1 to 999,999, and can't be changed. Its rim is given to a tenth of a percent.
- A number can be typed or searched for as 1234, 001234 or 1,234. The Trials log finds a pair as `12 + 47`, `47+12` or `12 47`, with each number written its own way, along with any whose numbers contain those digits.
- The form for one sherd suggests the number after the highest. That moves on when its own lead saves, and not when another does.
- In the form that corrects a sherd, each text keeps its lines. Enter saves, and Shift+Enter starts a new line.
- A sherd can be removed only if it has never been in a report, even a withdrawn one.

Pasted and typed lists:
- A blank rim means 0%, and a first row whose first two cells are words with no digits is taken for a heading.
- Any kind of space around a typed cell, such as a no-break one, counts as a plain one does, even around a quoted cell. Spaces inside a cell are kept as typed.
- A typed row that has spaces after its commas is refused if a comma is inside its number or rim, as in `101, 12,5`.
- Only straight double quotation marks hold a typed cell together, and a list is refused, naming the row, if any mark would run cells together or split one:
  - A straight double mark that stands alone as a cell is a ditto mark, and is refused. So a quoted cell can't begin or end with a comma, or in a row with no spaces, do both.
  - Outside a quoted cell, any of “ ” „ ‘ ’ ‚ « » ‹ › and ' closes an open quotation if no letter or digit comes straight after it. Otherwise it opens one, if none comes straight before it. Quotations can nest, and one that closes in a later cell is refused.

Reports:
- A student's report counts as much as a conservator's, so one "joins" from either links two sherds.
- Only "joins" against "doesn't join" is a dispute. A "might join" gives way to either.
- Nobody has the same finding standing twice on one pair. Someone who reports both ways makes a dispute, as two people would.
- A failed trial may be withdrawn by its author, like any other report. It then no longer counts, so the pair is suggested in its usual place if someone thinks that it might join. Wherever it's suggested, the app says whose failed trial was withdrawn. Of several, it names the one that was reported last. It doesn't warn of a withdrawn ruling.
- A person can withdraw ten reports on one pair, which keeps its record small. They can still report on it after that, and a lead's ruling puts right a further mistake.
- The Trials log names the ruling in force, or else the report that explains the status.

Rulings:
- A lead may rule on any pair that has a report, disputed or not, and may rule again. That's how a wrong join is undone.
- A report that contradicts the ruling in force is saved, and the ruling stands. While that report stands too, the pair is back on Disputes. The Trials log, both sherds' screens and their clusters' screens mark it "In question", with the author, finding and note of the latest such report.
- On a pair's screen, any lead may withdraw the ruling in force, whoever made it. That takes a reason of up to 500 characters, and can't be undone except by ruling again.
- The ruling before it is then in force again, and any standing report that came after that one and contradicts it puts it in question. With no ruling left, the standing reports decide. A report that was withdrawn in the meantime stays withdrawn, so an old dispute may not come back.

Screens that change while they're read:
- A ruling, or its withdrawal, is refused once if the pair's record has changed since the lead read it. A withdrawn ruling is such a change.
- Accepting is refused once if the cluster's sherds or joins, or the vessel that it holds, have changed since the lead read them. So is a reopening, if the vessel has been accepted or reopened since.
- Disputes and People follow the team's changes, and any change to either list can move its buttons. So the lead's next press there is stopped once, on whichever row, and the message names that pair or address. A typed reason stays with its pair.
- A first dispute in an empty list stops nothing. Nor does the lead's own change, unless they've pointed at another row while it was being saved.

Clusters and suggestions:
- A cluster is named after its lowest sherd number, so its name can change when it grows or splits.
- The pieces that a join would unite are the sherds in the cluster that it would make, so 6 + 1 comes before 3 + 3. Among suggestions that unite as many, more rim comes first, and then lower numbers.
- A doubtful pair within one cluster is held back, since it would unite nothing. So is one that involves a flagged cluster, would make more than a whole rim, or would bring two vessels together. Each is listed with the first of those reasons that applies.
- A flagged cluster's suspects are the joins whose undoing alone would leave neither part flagged. A standing vessel's joins are never among them, and none are looked for in a cluster of more than 500 joins.
- A cluster's screen says which sherd gives each share of its rim. If it holds a vessel, its table gives each sherd's vessel, or says that it awaits acceptance.
- On that screen, the drawing marks a suspect join with "!", a join in question with "?", and a sherd that awaits acceptance with "+". Its key explains each.
- When a cluster's rim sherds join one another in a single chain or ring, its drawing has them in one row, in that order, with its other sherds below.
- A drawing doesn't shrink until it can't be read. A broad one gets a wider card, and one that still doesn't fit scrolls. On a cluster's own screen it's shown whole, and can be zoomed.

Vessels:
- A lead accepts a cluster as a vessel, under a name of up to 60 characters, whose outer spaces are dropped. Each of its joins that has no ruling in force gets that lead's, with a reason that names the vessel.
- Accepting is refused for a loose sherd, while a pair between two of the cluster's own sherds is disputed or in question, or if the name is blank or another standing vessel's. It's also refused for a flagged cluster, whose screen has no button for it.
- Sherds in a vessel's cluster that are in no vessel await acceptance. If the cluster holds several vessels, they're counted for each.
- Accepting again takes in those sherds and any new joins, and is refused if there are none.
- Reopening takes a reason, of up to 500 characters like any note. The vessel then has no sherds and protects nothing, and its rulings stay.
- Accepting a cluster that holds no vessel under a reopened vessel's name makes that vessel stand again, whichever sherds it had before.
- Vessels are listed by name without regard to case, with "Jar 2" before "Jar 10". Reopened ones are listed apart, and aren't in the download.
- A vessel's places leave out blanks, and count as one those that differ only in case or outer spaces.
- The Sherds table and its download name a vessel only for its own sherds, and not for those that await acceptance.
- While a vessel stands, a search of Sherds for its whole name doesn't match other vessels' names, so "Jar A" doesn't find Jar B.
