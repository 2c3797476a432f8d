# Which Sherds Belong Together

A web app for a pottery lab. The lead conservator registers numbered sherds, with the share of a rim that each carries. Conservators and students report that two sherds join, might join or don't. The app draws the clusters and adds up their rims, says which doubtful join to try next, warns before a failed pair is tried again, and holds a disputed join until the lead rules. A cluster with more than a whole rim is flagged, along with any one join whose undoing would put it right.

    stet build
    ADMIN_EMAIL=you@example.com ADMIN_PASSWORD=… SMTP=log tmp/main    # then open http://127.0.0.1:8080

That account is the first lead. Others are invited from the People screen, or sign up and wait there to be let in. `SMTP=log` prints their mail in place of sending it. Any lead can demote or disable another. NOTES.md has the rules, and the questions that the brief leaves open.

`stet run --watch` serves it while you work, and `.ci/run` runs every proof and test. Those need Node 22.15 or later, Python 3 and Chromium.

## What's proved
Of every change that the server can save (src/state.stet):
- Only a lead changes the register or rules on a pair, and only someone who has been let in reports.
- A report or ruling is saved in its author's name, and is never erased or reworded. Only its author withdraws a report.
- A disputed pair stays disputed until it has a ruling.
- A report is about registered sherds, and a sherd that has reports isn't removed.

Of the functions that work things out, for any input that they return on:
- A pair is disputed exactly when it's reported both ways and has no ruling, and the latest ruling decides (src/evidence.stet).
- Each sherd is in exactly one cluster. Joined sherds are together, and nothing but joins puts two together. A cluster's rim is the sum of its sherds', and it's flagged exactly when that's over 100% (src/assembly.stet).
- The suggestions are exactly the doubtful pairs that would unite two clusters into no more than a whole rim, with the most pieces first. None involves a flagged cluster (src/advice.stet).

The proofs take Stet's store and sign-in on trust.

## What's only tested
- That a valid report or ruling is accepted and saved as it was given, once, through races, lost replies and crashes.
- That the queries give those functions the saved rows, and pass on their answers. test/large_collection.py compares the built server with a plain model on 10,000 sherds and 5,000 pairs.
- That visitors and newcomers learn nothing of the collection, and that only leads see email addresses or manage accounts.
- How ties are broken, why a pair is held back, which joins are suspect, which rulings need another look, and reading a pasted list.
- All of the page, including the drawings.

## Finding your way
- src/ is the server. Start at state.stet, whose tables are private to it, access.stet and changes.stet. survey.stet turns the rows into clusters for the queries.
- site/src/ is the page, with a file for each screen or two. mosaic.stet and outline.stet lay out the drawings.
- share/ has the types that both use, and the .tests files are the tests. src/lab.tests has their sample collection.

The page uses Stet's look, data_table, zoomable, combobox, dialog, toasts, avatars and icons. It leaves out menus, since no row has more than five actions and they fit as buttons, and tree_view, since joins make rings and not a tree. The Sherds and Trials tables fetch all their rows, which suits some thousands. Far more would need data_table's paging on the server.

## Putting it online
For a hosting service, run `stet release --verify --target x86_64-linux-gnu` and then `stet deploy docker`, which adds a Dockerfile and out/backup. Ship everything in out/, and give it these settings. `stet doc DEPLOY BACKUPS` has the rest.
- HOST=0.0.0.0 serves other machines, and PORT is 8080 by default. HOSTS lists the names that people call it by, separated by commas, such as notes.example.com or a router's nas.lan or nas.fritz.box. The server refuses any other, apart from an address or a local name such as localhost.
- STET_BEHIND_PROXY=https says that a proxy in front of it handles TLS. With no proxy, as on a local network, set it to `none`. Passwords and cookies then travel unencrypted.
- DATA is the folder that it saves in, which has to be on a disk that lasts. After the first start, set DATA_THERE=1, so that it won't start empty if that disk is missing. Back it up with `out/backup --from FOLDER --to NEW_FOLDER`, and never with cp.
- ADMIN_EMAIL and ADMIN_PASSWORD add a lead. Use an address that's yours, since its mail can reset the password. If no lead can sign in, a new address adds another.
- SMTP is the mail relay's HOST:PORT, and SMTP_LOGIN is user:password@HOST if it needs a login. MAIL_FROM is the sender's address, and SITE_URL is where a mail's links lead.
