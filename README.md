# Which Sherds Belong Together

This is a web app for a pottery lab that is piecing vessels together from their fragments, which are called sherds. A lead conservator registers each sherd, with the share of a full rim that it carries. Conservators and students report that two sherds join, might join or don't.

The app draws the joined sherds as clusters, says which doubtful join to try next, and warns before a failed pair's fragile edges are tried again. It flags a cluster that can't be right, because it has more than a whole rim or holds two vessels. A join that's reported both ways links nothing until a lead rules on it.

A lead accepts a finished cluster as a named vessel. Later reports can't split that or add to it, until a lead accepts it again or reopens it. The Vessels screen is the catalog, and each vessel's own screen has its history. NOTES.md has the detailed rules.

## Trying it
Build the server, and start it with an empty collection, which it will keep in tmp/example:

    stet build
    DATA=tmp/example ADMIN_EMAIL=lead@example.com ADMIN_PASSWORD='a long password' SMTP=log tmp/main

1. Open http://127.0.0.1:8080, and sign in with that address and password. You are the first lead.
2. Press "Register the first sherds". Paste these rows under "A whole list", and press "Register them all". Each row has a sherd's number, its percentage of a rim and where it was found.

       1, 40, Pit 4
       2, 35, Pit 4
       3, 0, Pit 4
       4, 60, Ditch 2
       5, 55, Ditch 2

3. Press "Report a fit". Enter 1 as the first sherd and 2 as the second, choose "Joins", and press "Save report".
4. In the same way, report "Might join" for 2 and 3, and "Joins" for 4 and 5.
5. Press "Bench". It suggests that "2 + 3 would unite 3 sherds". Cluster 1 has 75% of a rim, while cluster 4 has 115% and is flagged "More than a whole rim".
6. Press cluster 4. Its screen says "This can't be one vessel", and tells you to look first at the join 4 + 5.

Ctrl+C stops the server, and deleting tmp/example starts the example afresh.

To bring in a team, invite them from the People screen, or have them sign up and let them in there. `SMTP=log` prints their mail in place of sending it. Any lead can demote or disable another.

## Known limits
- Searching Sherds for a reopened vessel's name can list other vessels' sherds. Once Jar A is reopened, a search for it finds Jar B's.
- The invitations that a lead has sent still work after that lead is disabled. You can delete them on People.
- The Vessels screen doesn't show that a vessel's cluster is flagged. The bench does.
- A pasted list's heading is skipped unread, so its columns have to be in the order that the form gives.
- Where more than five long links pass between the same two rows of a drawing, some may lie on one another. The marks of two long joins can overlap too.
- The Sherds, Trials and Vessels tables fetch all their rows, which suits some thousands.

A typed list of sherds has three more limits, where nothing can tell what was meant:
- A row with no spaces after its commas is read as CSV, so `101,12,5` is 12%, found in 5. For 12.5%, write `101,12.5`.
- A comma among words starts a new cell unless it's between straight double quotation marks, and then it never does. So `"Samian, wide 5"` is one cell, even if the last mark stood for inches.
- A row is refused if other quotation marks go around a comma, but an apostrophe can be mistaken for one of those. So `Trench '98, potters’ tray` is refused though it's right, while `“potters’ field, north”` seems to close at its apostrophe, and is split at its comma. An inner quotation that begins with a space or a bracket also seems to close the outer one. Straight double marks around the cell put each of these right.

## What's proved
`stet prove` shows that everything in this section holds for every input. The proofs are about the server, and stop where its answer leaves for the page. They cover calls that return, so they don't rule out a panic. They take Stet's store and sign-in on trust, along with the code that says which names are alike and which reasons are blank.

### No change can break these rules
They're in src/rules.stet, and are also checked whenever a change runs.
- Only a lead changes the register, rules on a pair, withdraws a ruling, changes a vessel or sets someone else's name. Only someone who has been let in reports.
- Nobody takes a name that's like someone else's.
- A report is about registered sherds, and a sherd that has reports isn't removed.
- A report or ruling is saved under its author's account, with the time, and is never erased or reworded. A report has the role that its author had then, and only its author withdraws it.
- Nobody has the same finding standing twice on one pair, or withdraws more than ten reports there. So one person adds at most 13 reports to its record.
- A ruling is placed after all the reports that the pair had by then, and only a ruling ends a dispute.
- Only the ruling in force can be withdrawn, and that changes no report. The withdrawal is saved with that lead's account, the time and a reason, and is never erased or reworded.
- A vessel keeps its name and address. Each change adds an entry to its history, with its sherds, that lead's account and the time. No entry is ever erased or reworded.
- A vessel's joins connect all of its sherds, and each has a ruling in force that it joins.
- No acceptance or correction leaves a vessel's own sherds with more than a whole rim.

### Each change does what was asked
These are about the functions in src/changes/. Only the last point is about the requests that lead to them.
- Registering, correcting or removing one sherd is accepted exactly when NOTES.md allows it, and saves what it was given. So is adding or withdrawing a report or a ruling.
- An acceptance saves just the sherds and joins that the lead read, and changes no other vessel and no pair's status. It's refused if a pair between two of those sherds is disputed or in question.
- A reopening is accepted exactly when a lead gives a reason and the vessel stands as they read it. It leaves that vessel no sherds or joins, saves the reason, and changes no ruling.
- A request to report, to rule or to withdraw a ruling is saved unaltered if it's accepted. The last two are refused if the pair's record has changed since the lead read it.

### Pairs, clusters and suggestions are worked out rightly
These are about src/evidence.stet, assembly.stet, survey.stet and advice.stet.
- The ruling in force is the latest one that hasn't been withdrawn, and it decides the pair. With none in force, a pair is disputed exactly when it's reported both ways.
- A ruling is in question exactly when a later, standing report contradicts it.
- A pair is among the failed trials exactly when it's failed or has a standing "doesn't join".
- A withdrawn ruling counts for nothing in any of that, or in a suggestion's warning.
- Clusters are made from every saved sherd and pair, and each sherd is in exactly one. Joined sherds are together, and nothing but joins puts two together.
- A cluster has just its own sherds and joins, and its rim is the sum of theirs. It's flagged exactly when that's over 100% or it has sherds of two vessels.
- If a cluster holds a vessel, the sherds that await acceptance are exactly those in no vessel.
- The suggestions are exactly the doubtful pairs that would unite two clusters into no more than a whole rim and no more than one vessel, with the most pieces first. So none involves a flagged cluster. Any other doubtful pair is held back, for a true reason.

### The screens are sent these things
- Try next and a cluster's screen are sent only doubtful pairs as suggestions, and a flagged cluster's screen is sent none.
- Try next is sent every doubtful pair, as suggested or held back. The one that it's to draw unites the most pieces among its suggestions, adds to no flagged cluster, and doesn't bring two vessels together.
- A suggestion for the bench, Try next or a cluster's screen has a warning exactly when a failed trial of it was withdrawn. The warning is about the one that was reported last.
- The Trials log is sent every saved pair with its true status, and a cluster's screen every pair that involves one of the sherds it shows.
- The report form is sent the pair's true status, and Disputes every disputed pair.
- Each pair in the Trials log, or on a sherd's or a cluster's screen, says truly whether it's among the failed trials and whether it's in question. One in question comes with the finding and note of the latest report against the ruling.
- Someone who's waiting to be let in gets the same refusal for every request that src/privacy.stet lists, whatever is saved. Today that's every request about the collection. The proof says nothing of timing.

## What's checked as it runs
Three rules aren't proved, but a change that would break one is refused. No sherd is in two vessels, no two vessels have one name, and a vessel's joins are between its own sherds.

The proofs don't cover the rows that an earlier release saved. Of those, a start checks just that their sherds are registered, that no finding stands twice, that each pair has a report and each ruling follows one, and the rules on a vessel's joins, rim, sherds and name.

## What's only tested
Everything else rests on tests. These are the main things.
- **The page.** All of it is only tested, including its drawings, "Only failed trials", and that a correction changes only what the lead changed. So is that a click on Disputes or People acts on the row that it was aimed at, or saves nothing.
- **The rest of each answer.** The tests check that clusters, rims, flags and suggestions reach a screen whole and unaltered. They cover the bench's counts and its choice of a join, the register, the catalog, a vessel's screen, a pair's record, and every name that's shown. They also check that Disputes has every ruling in question, and that a sherd's screen has all of its pairs.
- **Ties and suspects.** The order of equal suggestions is only tested, and so is which joins are suspect.
- **Typed text.** The tests check that a pasted list is registered as it was meant or is refused, and that a number or a pair is found however it's written. They cover which names are alike, that a free name is accepted, and which reasons are blank.
- **The rest of accepting a vessel.** The name that it saves is only tested, as are its other refusals and that it accepts what it should.
- **The way from a request to its change.** The tests check that the other requests are passed on unaltered, and that nothing more is refused than an unknown sherd or an out-of-date screen.
- **Access.** The tests check that visitors learn nothing of the collection, that only leads see email addresses or manage accounts, and that a new role applies from the next request.
- **Failures and size.** The tests check that a report, an acceptance or a ruling's withdrawal is saved once, through races, lost replies and crashes. The longest search, list, note or name has to be answered or refused within seconds.

src/model.tests compares the server with a plain model after each generated step, and test/large_collection.py does so for the built server on 10,000 sherds and 5,000 pairs, with 600 vessels.

## Finding your way
`stet run --watch` serves the app while you work, and `.ci/run` runs every proof and test. Those need Node 22.15 or later, Python 3 and Chromium.

The server is in src/.
- Start at state.stet, which has the saved tables. Those are private to it and its parts: access.stet says who may do what, changes/ makes the changes, and rules.stet lists the rules, whose conditions are in rules/. Both folders have a file each for names, the register, pairs and vessels.
- evidence.stet and saved_vessel.stet have what's saved of a pair and of a vessel.
- survey.stet turns the rows into clusters, with assembly.stet. advice.stet ranks the doubtful pairs and finds the suspect joins.
- pasted_list.stet reads a list of sherds, and typed_row.stet cuts a typed row into cells.
- routes.stet lists the files of exports that the page calls, such as sherds.stet, clusters.stet and vessels.stet.

The page is in site/src/, with a file for each screen, such as pair_screen.stet. mosaic.stet, outline.stet and arches.stet lay out the drawings. moving_rows.stet says when a press on a list that has changed is stopped. share/ has the types that both sides use, and the ways to write a sherd's number.

Each .tests file is named for the code, the screen or the subject that it tests. The scenes, which drive the page against the server, are in src/. They get their people and sample collections from lab.tests, and their shared steps in a tab from tabs.tests. first_steps.tests follows the example above.

The page uses Stet's look, data_table, zoomable, combobox, dialog, toasts, avatars and icons. It leaves out menus, since no row has more than five actions and they fit as buttons, and tree_view, since joins make rings and not a tree.

## Putting it online
For a hosting service, run `stet release --verify --target x86_64-linux-gnu` and then `stet deploy docker`, which adds a Dockerfile and out/backup. Ship everything in out/, and give it these settings. `stet doc DEPLOY BACKUPS` has the rest.
- HOST=0.0.0.0 serves other machines, and PORT is 8080 by default. HOSTS lists the names that people call it by, separated by commas, such as notes.example.com or a router's nas.lan or nas.fritz.box. The server refuses any other, apart from an address or a local name such as localhost.
- STET_BEHIND_PROXY=https says that a proxy in front of it handles TLS. With no proxy, as on a local network, set it to `none`. Passwords and cookies then travel unencrypted.
- DATA is the folder that it saves in, which has to be on a disk that lasts. After the first start, set DATA_THERE=1, so that it won't start empty if that disk is missing. Back it up with `out/backup --from FOLDER --to NEW_FOLDER`, and never with cp. Do that before upgrading from a release that has no vessels or can't withdraw a ruling, since going back to one takes a backup.
- ADMIN_EMAIL and ADMIN_PASSWORD add a lead. Use an address that's yours, since its mail can reset the password. If no lead can sign in, a new address adds another.
- SMTP is the mail relay's HOST:PORT, and SMTP_LOGIN is user:password@HOST if it needs a login. MAIL_FROM is the sender's address, and SITE_URL is where a mail's links lead.
