# Which Sherds Belong Together

A web app for a pottery lab. The lead conservator registers numbered sherds, with the share of a rim that each carries. Conservators and students report that two sherds join, might join or don't. The app draws the clusters and adds up their rims, says which doubtful join to try next, warns before a failed pair is tried again, and holds a disputed join until the lead rules. Any lead can withdraw a ruling that was a mistake, and it stays on record. A cluster with more than a whole rim is flagged, along with any one join whose undoing would put it right.

The lead accepts a finished cluster as a named vessel. Later reports can't split it or add to it, until a lead accepts it again or reopens it. The Vessels screen is the catalog, and each vessel has a lasting address with its history. A cluster that holds two vessels is flagged too.

    stet build
    ADMIN_EMAIL=you@example.com ADMIN_PASSWORD=… SMTP=log tmp/main    # then open http://127.0.0.1:8080

That account is the first lead. Others are invited from the People screen, or sign up and wait there to be let in. `SMTP=log` prints their mail in place of sending it. Any lead can demote or disable another. NOTES.md has the rules.

`stet run --watch` serves it while you work, and `.ci/run` runs every proof and test. Those need Node 22.15 or later, Python 3 and Chromium.

A typed list of sherds has two limits, where nothing can tell what was meant:
- A row with no spaces after its commas is read as CSV, so `101,12,5` is 12%, found in 5. For 12.5%, write `101,12.5`.
- A comma among words starts a new cell unless it's between quotation marks, and then it never does. So `"Samian, wide 5"` is one cell, even if the last mark stood for inches.

## What's proved
Of every change that the server can save (src/state.stet). Each of these is also checked when a change runs.
- Only a lead changes the register, rules on a pair, withdraws a ruling or sets someone else's name, and only someone who has been let in reports.
- A report or ruling is saved under its author's account, with the time, and is never erased or reworded. A report has the role that its author had then, and only its author withdraws it.
- A ruling is placed after all the reports that the pair had by then.
- Only the ruling in force is withdrawn, and that changes none of the pair's reports. The withdrawal is saved with that lead's account, the time and a reason, and is never erased or reworded.
- Nobody has the same finding standing twice on one pair, or withdraws more than ten reports there. So one person adds at most 13 reports to its record.
- A disputed pair stays disputed until a ruling is in force.
- A report is about registered sherds, and a sherd that has reports isn't removed.
- Nobody takes a name that's like someone else's. Which names count as alike is only tested.
- Only a lead changes a vessel, and it keeps its name and address. Each change adds an entry to its history, with its sherds, that lead's account and the time. No entry is ever erased or reworded.
- A vessel's joins connect all of its sherds, and each has a ruling in force that it joins for as long as the vessel has it. That's what keeps it in one cluster.
- No acceptance or correction leaves a vessel's own sherds with more than a whole rim.

Three more rules aren't proved, but are checked on every change: no sherd is in two vessels, no two vessels have one name, and a vessel's joins are between its own sherds.

Of each change (src/changes.stet, src/pairs.stet):
- Registering, correcting or removing one sherd, and adding or withdrawing a report or a ruling, is accepted exactly when NOTES.md allows it, and saves what it was given. The exports that call these also refuse an unknown sherd or a stale screen. That they refuse nothing more is only tested, and so is that those for sherds and for withdrawing a report pass on their arguments.
- A ruling is saved or withdrawn only if the lead sent the pair's current revision, and every change to a pair's record raises that.
- An acceptance saves just the sherds and joins that the lead read, and changes no other vessel and no pair's status. It's refused if a pair between two of those sherds is disputed or in question. Its other refusals are only tested, and so is that it accepts what it should.
- A reopening is accepted exactly when a lead gives a reason and the vessel stands as they read it. It leaves that vessel no sherds or joins, saves the reason, and changes no ruling. What counts as a blank reason, here or for withdrawing a ruling, is only tested.

Of what's worked out from the saved rows:
- A pair is disputed exactly when it's reported both ways and has no ruling in force. The ruling in force is the latest one that hasn't been withdrawn, and it decides. A ruling is in question exactly when a later, standing report contradicts it. A pair is among the failed trials exactly when it's failed or has a standing "doesn't join" (src/evidence.stet).
- A pair's status, whether it's in question or among the failed trials, and a suggestion's warning are just what they'd be if a withdrawn ruling had never been made. Whose report or ruling the Trials log names is only tested.
- Clusters are made from every saved sherd, once each and with the vessel that it's in, and every saved pair with its true status (src/survey.stet).
- Each sherd is in exactly one cluster. Joined sherds are together, and nothing but joins puts two together (src/assembly.stet).
- A cluster's sketch, which the page draws, has just its own sherds and joins. Its rim is the sum of theirs, and it's flagged exactly when that's over 100% or it has sherds of two vessels (src/survey.stet).
- The suggestions are exactly the doubtful pairs that would unite two clusters into no more than a whole rim and no more than one vessel, with the most pieces first. None involves a flagged cluster or has a vessel's sherds on both sides, and a pair is held back for its true reason (src/advice.stet).
- The sherds that await acceptance in a cluster are exactly those in no vessel, if it holds one (src/assembly.stet).

Of what the queries answer:
- Try next and a cluster's screen suggest only pairs that are saved as doubtful, and a flagged cluster's screen suggests none. Try next lists every doubtful pair, as suggested or held back, and draws the one of its suggestions that unites the most pieces. That it and a cluster's screen leave out no pair that's worth trying is only tested.
- The Trials log has every saved pair with its true status, and a cluster's screen is sent every one that involves one of its sherds. The report form is given the pair's true status, and Disputes has every disputed pair.
- Each pair that the Trials log, a sherd's screen or a cluster's screen is sent says truly whether it's among the failed trials and whether it's in question. If it's in question, it comes with the author, finding and note of the latest report against the ruling. That a sherd's screen is sent all of its pairs is only tested, and so is the page's "Only failed trials".
- Each suggestion that the bench, Try next or a cluster's screen is sent names an author exactly when a failed trial of it was withdrawn, and that's the author of the one reported last. Looking up a person's name is only tested.
- Someone who's waiting to be let in gets the same refusal from each export about the collection, whatever is saved. That covers the exports that src/privacy.stet lists, which is all of them today, and says nothing of timing.

The proofs are about calls that return, so they don't rule out a panic. They take Stet's store and sign-in on trust, and stop at what an export returns. Of the rows that an earlier release saved, a start checks just that their sherds are registered, that no finding stands twice, that each pair has a report and each ruling follows one, and the rules on a vessel's joins, rim, sherds and name.

## What's only tested
- That a report, an acceptance or a ruling's withdrawal is saved once, through races, lost replies and crashes, and that a new role applies from the next request.
- The rest of each answer, such as the bench's counts and pages, the register, the catalog, a vessel's screen, the vessel names that are shown, a cluster's number, and the names, roles, notes and withdrawals in a pair's record. src/model.tests compares the clusters, suggestions, vessels and lists with a plain model after each generated step, and test/large_collection.py does so for the built server on 10,000 sherds and 5,000 pairs, with 600 vessels.
- That visitors learn nothing of the collection, and that only leads see email addresses or manage accounts.
- That a free name is accepted. The look-alike letters are a short list, so a rarer one can get past it. A report also shows its author's role, which they can't choose.
- How ties are broken, and which joins are suspect (up to the limit of 500 and past it).
- That a pasted list is registered as it was meant or is refused, and that a number or a pair is found however it's written.
- That the longest search, list, note or name is answered or refused within seconds.
- All of the page. src/failures.tests reads its warnings back for generated records. site/src/drawing.tests checks on generated clusters that a rim is one row and that no line or mark covers a number or a share, and src/pots.tests measures whole pots in a browser. Where more than five long links pass between the same two rows, some may lie on one another, and the marks of two long joins can overlap.

## Finding your way
- src/ is the server. Start at state.stet, whose tables are private to it, access.stet and changes.stet. survey.stet turns the rows into clusters for the queries. catalog.stet has what's saved of a vessel, and vessels.stet its exports. The export `clusters.vessel` is older than those, and is for any cluster's screen.
- site/src/ is the page, with a file for each screen or two. mosaic.stet, outline.stet and arches.stet lay out the drawings.
- share/ has the types that both use and the ways to write a sherd's number, and the .tests files are the tests. src/lab.tests has their sample collection.

The page uses Stet's look, data_table, zoomable, combobox, dialog, toasts, avatars and icons. It leaves out menus, since no row has more than five actions and they fit as buttons, and tree_view, since joins make rings and not a tree. The Sherds, Trials and Vessels tables fetch all their rows, which suits some thousands. Far more would need data_table's paging on the server.

## Putting it online
For a hosting service, run `stet release --verify --target x86_64-linux-gnu` and then `stet deploy docker`, which adds a Dockerfile and out/backup. Ship everything in out/, and give it these settings. `stet doc DEPLOY BACKUPS` has the rest.
- HOST=0.0.0.0 serves other machines, and PORT is 8080 by default. HOSTS lists the names that people call it by, separated by commas, such as notes.example.com or a router's nas.lan or nas.fritz.box. The server refuses any other, apart from an address or a local name such as localhost.
- STET_BEHIND_PROXY=https says that a proxy in front of it handles TLS. With no proxy, as on a local network, set it to `none`. Passwords and cookies then travel unencrypted.
- DATA is the folder that it saves in, which has to be on a disk that lasts. After the first start, set DATA_THERE=1, so that it won't start empty if that disk is missing. Back it up with `out/backup --from FOLDER --to NEW_FOLDER`, and never with cp. Do that before upgrading from a release that has no vessels or can't withdraw a ruling, since going back to one takes a backup.
- ADMIN_EMAIL and ADMIN_PASSWORD add a lead. Use an address that's yours, since its mail can reset the password. If no lead can sign in, a new address adds another.
- SMTP is the mail relay's HOST:PORT, and SMTP_LOGIN is user:password@HOST if it needs a login. MAIL_FROM is the sender's address, and SITE_URL is where a mail's links lead.
