# Reviews

The first review's three bugs and the second's first two have been fixed. The other points stand.

## 2027-01-09, at b2294ef

Three bugs, all in how typed text is read. I found none in clusters, suggestions, rulings, vessels or who may do what.

### What I tried
- On the built server, 6,000 random steps on 14 sherds, eight at a time, by two leads, a conservator and a student. They reported, ruled, withdrew, accepted and reopened. After every hundred, the statuses, clusters and flags matched a separate model, and each vessel was in one cluster. A kill and a restart changed no answer.
- A visitor, two leads demoting each other at once, inviting or deleting someone who has an account, and a restart with ADMIN_EMAIL naming a demoted lead or a student. Nobody gained anything.
- About 40 odd pasted lists, odd names for people and vessels, and 200,000 sherds, where the bench's query took 0.1 s. With its data file cut short, the server logs a warning, sets the torn part aside and starts with what came before.
- On the page: ways to write a number or a rim, searches, both downloads, the report form offline, and tables that lose a page or a column while they're open. Also eleven screens at 1,280 and 360 pixels wide, a drawing of 81 sherds, and 1,800 random steps.

### Bugs
1. **Most curly quotation marks around a comma put a typed row's cells in the wrong columns, with no warning.**
   - Input: register the list `101, 10, ‘Pit 4, layer 2’, Tray A`.
   - Right answer: a refusal, as `“Pit 4, layer 2”` gets. NOTES.md says "Curly ones around a comma are refused", and that a list is registered as it was meant or refused whole. README.md says that a comma between quotation marks never starts a new cell.
   - What it did: registered sherd 101 as found in `‘Pit 4` and kept in `layer 2’`, with the description `Tray A`. The same happens with `„Pit 4, layer 2“`, `”Pit 4, layer 2”`, `«Pit 4, layer 2»`, `Pit “4, layer 2”` and the straight `'Pit 4, layer 2'`.

2. **Correcting a description of several lines runs its words together.**
   - Input: paste a spreadsheet's row whose last cell has two lines, `1⇥10⇥Pit 4⇥Tray A⇥"Red slip⏎burnished"`, where ⇥ is a tab and ⏎ a line break. Sherd 1's screen reads "Red slip burnished". Press Correct, add a full stop at the end of Description, and save.
   - Right answer: the two words are still apart, since the lead only added a full stop.
   - What it did: showed `Red slipburnished` in the form, and saved `Red slipburnished.` A sherd keeps no history, so the earlier text is gone. Correcting only the rim leaves the description as it was.

3. **The Trials log misses a pair when only one of its numbers has leading zeros.**
   - Input: report that 7 + 12 and 1234 + 5678 don't join. Search Trials for `007+12`, or for `001234+5678`.
   - Right answer: that failed pair. NOTES.md says that a number can be searched for with leading zeros, and a pair as `47+12`. README.md says that a pair is found however it's written.
   - What it did: listed no pair, as if those edges had never been tried. `12+007`, `007 + 12` and `007+012` do find it.

### For the owner to decide
Each of these follows README.md or NOTES.md, and I saw each happen.
- **A mistaken ruling can end a dispute for good.** Cora reports that 1 + 2 joins and Sam that it doesn't. The lead rules by mistake that it joins, Sam withdraws his report, and the lead withdraws the ruling. The pair is now joined with no ruling in force, and isn't under "Only failed trials". Sam couldn't have withdrawn it during the dispute.
- **A second failed trial can't be reported.** Sam reports that 5 + 6 doesn't join, and the lead rules that it does. If Sam tries again and fails, he's told "You've already reported that", and the pair doesn't go on Disputes. Nothing tells him that he could withdraw the first report and make another.
- **Reopening a vessel leaves its joins ruled.** After that, a "doesn't join" only puts a join in question, and the sherds stay linked. To undo a mistaken acceptance in full, a lead has to withdraw a ruling on each pair's screen.
- **A reopened vessel's name gives its address and history to any cluster.** With Jar A (1 and 2) reopened, accepting 3 and 4 as "jar a" made them Jar A. The form has a general hint, but doesn't say that this name is such a one.
- **Two vessels can have names that read alike.** "Jar A" stood beside the same with two spaces, with a no-break space, and with a zero-width space after it. People's names are compared more strictly, though "Lead conservator." is accepted beside "Lead conservator".
- **A pasted list's heading is skipped unread.** Under the headings Sherd, Weight and Rim, the row 101, 45, 10 is registered with 45% of a rim, found in 10.
- **A row with no spaces can register the wrong sherd.** `1,001,12.5,Pit 4` is sherd 1 with 1% of a rim, found in 12.5. README.md's example of this limit only has a wrong rim.

## 2027-01-09, second review, at 2e66b20

Three more bugs, none of which loses saved data. This review looked where the one above didn't, mostly by driving the built server from Chromium.

### What I tried
- Screens that change while they're in use: Disputes, a correction and an acceptance. Also Back with a dialog open and after signing out, double clicks and taps, a held Enter key, ten tabs, and typing ahead on a slow network, which warns of what it drops.
- Upgrades from three earlier releases, each killed with a ruling half typed in an open tab. The trials, the vessel and the typed reason all survived. Going back, a second server on the same data, and DATA_THERE with no data are each refused.
- Invitations that are sent again, disabled or met by a sign-up, names in other scripts, and an invitation made while the mail relay was down, which was sent after a kill and a restart.
- Numbers typed in German, French and Arabic browsers, 20 more odd lists, filters on places with punctuation, and 13 odd addresses.
- 24 random clusters, with long numbers, marks and failed trials, measured in the browser. No line or mark covered a number or a share.
- The page with 10,000 sherds, about 9,000 pairs, 500 disputes and clusters of 600 and 800 sherds. The slowest screen was Disputes, at 1.3 s.
- I couldn't try out/backup, since `stet deploy docker` needs a tool that wasn't installed.

### Bugs
1. **On Disputes, a ruling can land on a pair that the lead hasn't read.**
   - Input: 20 + 21 is disputed, and 11 + 12 is reported as joining. The lead opens Disputes, doesn't scroll, types a reason for 20 + 21 and points at "Rule that they join". A student reports that 11 + 12 doesn't join. The lead clicks a moment later (I tried 0.15 s to 1 s) without moving the pointer.
   - Right answer: the click rules on 20 + 21, or is stopped once. NOTES.md has a ruling refused once if the record has changed since the lead read it, and this lead never read 11 + 12's.
   - What it did: put 11 + 12 exactly where 20 + 21 had been, and saved a ruling that 11 + 12 joins, with no reason. 20 + 21 stayed disputed. The message afterward does name 11 + 12. If a second lead rules on the top pair, the click likewise rules on the one that was below it.

2. **A comma inside a rim or a number isn't caught if the row's spaces are no-break ones.** Text that's copied from a web page or a mail often has those.
   - Input: register the list `103,␣12,5,␣Pit 4`, where ␣ is U+00A0.
   - Right answer: a refusal, as `101, 12,5` gets with a plain space. NOTES.md says that a list is registered as it was meant or refused whole, and excuses only a row with no spaces after its commas.
   - What it did: registered sherd 103 with 12% of a rim, found in `5` and kept in `Pit 4`, with no warning. `777,010,␣12.5` became sherd 777 with 10%, found in `12.5`. U+202F and the ideographic space U+3000 also get `12,5` through.

3. **Searching Sherds for a reopened vessel's name lists other vessels' sherds.**
   - Input: accept 11 + 12 as Jar A, 13 + 14 as Jar B, and 15 + 16 as Jar 1. Reopen Jar A, and search Sherds for `Jar A`.
   - Right answer: no sherds, since Jar A has none. NOTES.md says that a search for a vessel's whole name doesn't match other vessels' names, "so "Jar A" doesn't find Jar B".
   - What it did: listed 13, 14, 15 and 16. Before the reopening, it rightly listed just 11 and 12.

### For the owner to decide
None of these breaks a written rule, and I saw each happen.
- **A disabled lead's invitations still work.** A lead invited a second address as a lead, and was then disabled. The link still gave that address a lead's account. People lists the invitation, but doesn't say who sent it.
- **The catalog doesn't show a flag.** With Jar A and Jar B joined into one cluster of 160%, Vessels lists each at 80% with nothing awaiting acceptance, and Jar A's screen has no warning.
- **The report form doesn't warn of a cluster that's flagged for holding two vessels.** For one of its sherds and a loose one, it says only what the join would make. It does warn of too much rim.
- **The Trials log doesn't mark a withdrawn report.** After Cora withdraws her only report on a pair, its row reads "Untried", with her name and her note "Locks perfectly" as if that stood.
- **A withdrawn failed trial leaves "Nobody has tried these two together."** The report form says that above the struck-out report, even if its note says that the edge crumbled.
