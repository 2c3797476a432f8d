# Which Sherds Belong Together

A web app for a pottery lab. The lead conservator registers numbered sherds, with the share of a rim that each carries. Conservators and students report that two sherds join, might join or don't. The app draws the clusters and adds up their rims, says which doubtful join to try next, warns before a failed pair is tried again, and holds a disputed join until the lead rules. Any lead can withdraw a ruling that was a mistake, and it stays on record. A cluster with more than a whole rim is flagged, along with any one join whose undoing would put it right.

The lead accepts a finished cluster as a named vessel. Later reports can't split it or add to it, until a lead accepts it again or reopens it. The Vessels screen is the catalog, and each vessel has a lasting address with its history. A cluster that holds two vessels is flagged too.

    stet build
    ADMIN_EMAIL=you@example.com ADMIN_PASSWORD=… SMTP=log tmp/main    # then open http://127.0.0.1:8080

That account is the first lead. Others are invited from the People screen, or sign up and wait there to be let in. `SMTP=log` prints their mail in place of sending it. Any lead can demote or disable another. NOTES.md has the rules.

`stet run --watch` serves it while you work, and `.ci/run` runs every proof and test. Those need Node 22.15 or later, Python 3 and Chromium.

A typed list of sherds has three limits, where nothing can tell what was meant:
- A row with no spaces after its commas is read as CSV, so `101,12,5` is 12%, found in 5. For 12.5%, write `101,12.5`.
- A comma among words starts a new cell unless it's between straight double quotation marks, and then it never does. So `"Samian, wide 5"` is one cell, even if the last mark stood for inches.
- A row is refused if other quotation marks go around a comma, but an apostrophe can be mistaken for one of those. So `Trench '98, potters’ tray` is refused though it's right, while `“potters’ field, north”` seems to close at its apostrophe, and is split at its comma. An inner quotation that begins with a space or a bracket also seems to close the outer one. Straight double marks around the cell put each of these right.

## What's proved
**Rules that no saved change can break** (src/rules.stet). Each is also checked when a change runs.
- Only a lead changes the register, rules on a pair, withdraws a ruling or sets someone else's name. Only someone who has been let in reports.
- A report or ruling is saved under its author's account, with the time, and is never erased or reworded. A report has the role that its author had then, and only its author withdraws it.
- A ruling is placed after all the reports that the pair had by then.
- Only the ruling in force can be withdrawn, and that changes no report. The withdrawal is saved with that lead's account, the time and a reason, and is never erased or reworded.
- Nobody has the same finding standing twice on one pair, or withdraws more than ten reports there. So one person adds at most 13 reports to its record.
- Only a ruling ends a dispute. Withdrawing that ruling may not bring the dispute back, since a report can be withdrawn in between.
- A report is about registered sherds, and a sherd that has reports isn't removed.
- Nobody takes a name that's like someone else's. Which names count as alike is only tested.
- Only a lead changes a vessel, and it keeps its name and address. Each change adds an entry to its history, with its sherds, that lead's account and the time. No entry is ever erased or reworded.
- A vessel stays in one cluster: its joins connect all of its sherds, and each has a ruling in force that it joins.
- No acceptance or correction leaves a vessel's own sherds with more than a whole rim.

Three more rules aren't proved, but are checked on every change: no sherd is in two vessels, no two vessels have one name, and a vessel's joins are between its own sherds.

**What each change does** (src/changes/, src/pairs.stet).
- Registering, correcting or removing one sherd is accepted exactly when NOTES.md allows it, and saves what it was given. So is adding or withdrawing a report or a ruling. Pasting a list of sherds is only tested.
- Ruling on a pair, or withdrawing a ruling, is refused if the pair's record has changed since the lead read it. The rulings that an acceptance adds to a vessel's joins don't have that check.
- An acceptance saves just the sherds and joins that the lead read, and changes no other vessel and no pair's status. It's refused if a pair between two of those sherds is disputed or in question. The name that it saves, its other refusals and that it accepts what it should are only tested.
- A reopening is accepted exactly when a lead gives a reason and the vessel stands as they read it. It leaves that vessel no sherds or joins, saves the reason, and changes no ruling.

A request passes through a little more code on its way to these changes. That code is proved to pass on a new report, a new ruling and a ruling's withdrawal unaltered. The rest of it is only tested: that it passes on the other requests, and that it refuses just an unknown sherd or an out-of-date screen. What counts as a blank reason is only tested too.

**How pairs, clusters and suggestions are worked out** (src/evidence.stet, assembly.stet, survey.stet, advice.stet).
- The ruling in force is the latest one that hasn't been withdrawn, and it decides the pair. With none in force, a pair is disputed exactly when it's reported both ways.
- A ruling is in question exactly when a later, standing report contradicts it.
- A pair is among the failed trials exactly when it's failed or has a standing "doesn't join".
- A withdrawn ruling counts for nothing in any of that, or in a suggestion's warning.
- Clusters are made from every saved sherd and pair. Each sherd is in exactly one. Joined sherds are together, and nothing but joins puts two together.
- A cluster has just its own sherds and joins, and its rim is the sum of theirs. It's flagged exactly when that's over 100% or it has sherds of two vessels.
- The suggestions are exactly the doubtful pairs that would unite two clusters into no more than a whole rim and no more than one vessel, with the most pieces first. So none involves a flagged cluster. Any other doubtful pair is held back, for a true reason.
- If a cluster holds a vessel, the sherds that await acceptance are exactly those in no vessel.

**What each screen is sent.** That the clusters, rims, flags and suggestions above reach a screen whole and unaltered is only tested, apart from what's listed here. So the bench's choice of a join to try next is only tested.
- Try next and a cluster's screen suggest only doubtful pairs, and a flagged cluster's screen suggests none.
- Try next lists every doubtful pair, as suggested or held back. The one that it draws unites the most pieces among its suggestions, adds to no flagged cluster, and doesn't bring two vessels together.
- The Trials log has every saved pair with its true status. A cluster's screen has every pair that involves one of the sherds it shows.
- The report form has the pair's true status, and Disputes has every disputed pair. That Disputes also has every ruling in question is only tested.
- In the Trials log and on a sherd's or a cluster's screen, each pair says truly whether it's among the failed trials and whether it's in question. One in question comes with the author, finding and note of the latest report against the ruling. That a sherd's screen has all of its pairs is only tested.
- A suggestion on the bench, Try next or a cluster's screen has a warning exactly when a failed trial of it was withdrawn. That names the author of the one reported last, though looking up their name is only tested.
- Someone who's waiting to be let in gets the same refusal for every request about the collection, whatever is saved. That covers the requests that src/privacy.stet lists, which is all of them today, and says nothing of timing.

The proofs are about calls that return, so they don't rule out a panic. They take Stet's store and sign-in on trust, and stop where the server's answer leaves for the page. Of the rows that an earlier release saved, a start checks just that their sherds are registered, that no finding stands twice, that each pair has a report and each ruling follows one, and the rules on a vessel's joins, rim, sherds and name.

## What's only tested
- That a report, an acceptance or a ruling's withdrawal is saved once, through races, lost replies and crashes, and that a new role applies from the next request.
- The rest of each answer, such as the bench's counts and pages, the register, the catalog, a vessel's screen, the vessel names that are shown, a cluster's number, whose report or ruling the Trials log names, and the names, roles, notes and withdrawals in a pair's record. src/model.tests compares the clusters, suggestions, vessels and lists with a plain model after each generated step, and test/large_collection.py does so for the built server on 10,000 sherds and 5,000 pairs, with 600 vessels.
- That visitors learn nothing of the collection, and that only leads see email addresses or manage accounts.
- That a free name is accepted. The look-alike letters are a short list, so a rarer one can get past it. A report also shows its author's role, which they can't choose.
- How ties are broken, and which joins are suspect (up to the limit of 500 and past it).
- That a pasted list is registered as it was meant or is refused, and that a number or a pair is found however it's written.
- That a click on Disputes or People acts on the pair or the person that it was aimed at, or saves nothing. src/aimed_rulings.tests and aimed_roles.tests hold the pointer still in a browser while the list changes.
- That the form for a correction changes only what the lead changed.
- That the longest search, list, note or name is answered or refused within seconds.
- All of the page, including its drawings and "Only failed trials". src/failures.tests reads its warnings back for generated records. site/src/drawing.tests checks on generated clusters that a rim is one row and that no line or mark covers a number or a share, and src/pots.tests measures whole pots in a browser. Where more than five long links pass between the same two rows, some may lie on one another, and the marks of two long joins can overlap.

## Finding your way
- src/ is the server. Start at state.stet, whose tables are private to it, access.stet and changes/. survey.stet turns the rows into clusters for the queries. saved_vessel.stet has what's saved of a vessel, and vessels.stet its exports. The export `clusters.vessel` is older than those, and is for any cluster's screen.
- site/src/ is the page, with a file for each screen or two. mosaic.stet, outline.stet and arches.stet lay out the drawings.
- share/ has the types that both use and the ways to write a sherd's number, and the .tests files are the tests. src/lab.tests has their sample collection.

The page uses Stet's look, data_table, zoomable, combobox, dialog, toasts, avatars and icons. It leaves out menus, since no row has more than five actions and they fit as buttons, and tree_view, since joins make rings and not a tree. The Sherds, Trials and Vessels tables fetch all their rows, which suits some thousands. Far more would need data_table's paging on the server.

## Putting it online
For a hosting service, run `stet release --verify --target x86_64-linux-gnu` and then `stet deploy docker`, which adds a Dockerfile and out/backup. Ship everything in out/, and give it these settings. `stet doc DEPLOY BACKUPS` has the rest.
- HOST=0.0.0.0 serves other machines, and PORT is 8080 by default. HOSTS lists the names that people call it by, separated by commas, such as notes.example.com or a router's nas.lan or nas.fritz.box. The server refuses any other, apart from an address or a local name such as localhost.
- STET_BEHIND_PROXY=https says that a proxy in front of it handles TLS. With no proxy, as on a local network, set it to `none`. Passwords and cookies then travel unencrypted.
- DATA is the folder that it saves in, which has to be on a disk that lasts. After the first start, set DATA_THERE=1, so that it won't start empty if that disk is missing. Back it up with `out/backup --from FOLDER --to NEW_FOLDER`, and never with cp. Do that before upgrading from a release that has no vessels or can't withdraw a ruling, since going back to one takes a backup.
- ADMIN_EMAIL and ADMIN_PASSWORD add a lead. Use an address that's yours, since its mail can reset the password. If no lead can sign in, a new address adds another.
- SMTP is the mail relay's HOST:PORT, and SMTP_LOGIN is user:password@HOST if it needs a login. MAIL_FROM is the sender's address, and SITE_URL is where a mail's links lead.
