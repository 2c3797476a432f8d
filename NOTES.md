# Notes

## Open questions
None.

## Rules that always hold

Who may do what:
- A visitor, or someone who has signed up and hasn't been let in, sees no sherd and no report, and changes none.
- Students, conservators and leads see every sherd, report and ruling, and may report a trial fit.
- Only a lead registers, corrects or removes a sherd.
- Only a lead rules on a pair.
- Only a lead lets people in, gives roles, or sees email addresses.
- Nobody reports or rules in someone else's name, or withdraws someone else's report.
- Nobody takes a name that's like someone else's, whether they sign up, are invited or change it.

Sherds and reports:
- No two sherds have the same number, and a sherd carries from 0% to 100% of a rim.
- A pasted list is registered as it was meant, or is refused whole. README.md gives the limits of what can be told.
- A report is about two different sherds that are both registered. 12 with 47 is the same pair as 47 with 12.
- No report or ruling is ever erased or reworded, so a failed trial stays visible. A withdrawn report is still shown, struck out.
- A pair with a standing failed trial is always under "Only failed trials", whatever has been ruled.
- A pair that's reported both ways stays disputed until a lead rules on it. Neither more reports nor a withdrawal can settle it.

Clusters:
- Each sherd belongs to exactly one cluster, which may be that sherd alone.
- Two sherds are in the same cluster exactly when a chain of joins connects them. A disputed, doubtful or failed pair links nothing.
- A cluster's rim is the sum of its sherds' rims. It's flagged if that's more than 100%, and exactly 100% is fine.
- A flagged cluster gets no suggested additions, and no suggestion would make a flagged cluster.
- Every sherd's number and rim share can be read in every drawing. No line covers one, and each join is drawn between its own two sherds.
- Only doubtful pairs are suggested, so a failed trial never is. The first suggestion unites the most pieces.

## Other rules
- The server holds one collection, which the whole team shares.
- A sherd's number is a whole number from 1 to 999,999, and can't be changed. Its rim is given to a tenth of a percent.
- The form for one sherd suggests the number after the highest. That moves on when its own lead saves, and not when another does.
- A number can be typed or searched for as 1234, 001234 or 1,234. The Trials log finds a pair as `12 + 47`, `47+12` or `12 47`, along with any whose numbers contain those digits.
- A cluster is named after its lowest sherd number, so its name can change when it grows or splits.
- When a cluster's rim sherds join one another in a single chain or ring, its drawing has them in one row, in that order, with its other sherds below.
- A drawing doesn't shrink until it can't be read. A broad one gets a wider card, and one that still doesn't fit scrolls. On a cluster's own screen it's shown whole, and can be zoomed.
- A sherd can be removed only if it has never been in a report, even a withdrawn one.
- A student's report counts as much as a conservator's, so one "joins" from either links two sherds.
- Only "joins" against "doesn't join" is a dispute. A "might join" gives way to either.
- Nobody has the same finding standing twice on one pair. Someone who reports both ways makes a dispute, as two people would.
- A failed trial may be withdrawn by its author, like any other report. It then no longer counts, so the pair is suggested again if someone thinks that it might join.
- Such a pair keeps its place among the suggestions, but wherever it's suggested, the app says whose failed trial was withdrawn. Of several, it names the one that was reported last.
- A person can withdraw ten reports on one pair, which keeps its record small. They can still report on it after that, and a lead's ruling puts right a further mistake.
- A lead may rule on any pair that has a report, disputed or not, and may rule again. That's how a wrong join is undone.
- A report that comes after a ruling is saved, and the ruling stands. If it contradicts the ruling, the pair goes back on the lead's list.
- While such a report stands and the lead hasn't ruled again, the Trials log, both sherds' screens and their clusters' screens mark the pair "In question", with the author, finding and note of the latest one.
- "Only failed trials" lists every pair that's failed or has a standing "doesn't join", each with its true status.
- A ruling is refused once if the pair's record has changed since the lead read it.
- The team is trusted, so there's no quota on reports or rulings. A disabled member's reports still count.
- The pieces that a join would unite are the sherds in the cluster that it would make, so 6 + 1 comes before 3 + 3.
- Among suggestions that unite as many pieces, more rim comes first, and then lower numbers.
- A doubtful pair within one cluster is held back, since it would unite nothing. So is one that would make more than a whole rim. Each is listed with its reason.
- A cluster's screen says which sherd gives each share of its rim.
- On a flagged cluster's screen, the drawing marks each suspect join with an exclamation mark, which its key explains.
- Suspect joins aren't looked for in a flagged cluster of more than 500 joins.
- A blank rim in a pasted list means 0%, and a first row whose first two cells are words with no digits is taken for a heading.
- In a typed row, straight quotation marks go around a cell that has a comma, and spaces before or after them are ignored. Curly ones around a comma are refused.
- A quotation mark that stands alone as a cell in a typed row is a ditto mark, and is refused. So a quoted cell can't begin or end with a comma, or in a row with no spaces, do both.
- A pasted list is refused if a quotation mark or ditto mark would run cells together, or if a typed row has a comma inside its number or rim, as in `101, 12,5`. A row with no spaces after its commas is read as CSV, so `101,12,5` is 12%, found in 5.
- A report shows the role that its author had at the time, and the name that they have now.
- Names are alike if they differ only in case, spacing, styled letters, l or 1 for i, 0 for o, or the Cyrillic and Greek look-alikes that src/likeness.stet lists. A name with hidden characters is refused. Two people whose names were saved alike before this rule keep them until one changes.
- That check only makes it harder to pass for someone else. "cora." and "Eνa" with a Greek ν are accepted beside "cora" and "Eva", while "Lan" is refused beside "Ian".
- Someone whose name is taken is asked to add a surname or an initial. Anyone who signs up can hold a name, or find out that it's in use, and disabling an account doesn't free its name.
- A lead who's added by ADMIN_EMAIL is called "Lead conservator", with a number after it if that's taken.
