# Quarterly Gas Probe Report

This is an editor for the report that a landfill technician writes each quarter on her methane probes. Her sentences cite the readings behind them. When she corrects a reading, the prose, the tables and the charts all follow, and each sentence that leaned on it is marked for rereading, since "well under the limit" may now be false. A reading over its limit opens a passage that awaits the action taken and a recheck. The report says Draft until all of that is done.

It's a web page with no server, written in Stet, whose pages are experimental. It has only been tried in Chromium.

## Running it

    stet run --watch    # serves it at http://127.0.0.1:8080
    stet prove          # proves the claims
    stet test           # runs the tests, some of them in Chromium
    stet release        # writes the site to site/dist

The page opens on an invented site. These steps take a report of your own from its readings to Final, and readme.tests follows them too.

1. **Start.** Open the menu at the top, which says "Q4 2026", and choose **Start a blank report, or open a copy…**. Name the site "Crow Hill", keep Q4 and 2026, and press **Start**.
2. **Paste readings.** Press **Paste readings**, paste these lines, and press **Enter readings**.

       GP-1 10/14 0.4
       GP-2 10/14 1.2
       GP-1 11/12 flooded
       GP-2 11/12 2.6

3. **Cite one.** Under Summary, type `GP-2 ended at [GP-2, Nov 12], well under the limit.` A `[` lists all that you can cite. The report prints "GP-2 ended at 2.6%, well under the limit."
4. **Correct it.** Under Readings, type 6.2 over GP-2's 2.6. The sentence is highlighted, and the toolbar says Draft, with "One sentence to reread, one high reading to answer".
5. **Reread.** The sentence's card says "GP-2, Nov 12: 2.6% → 6.2%". Press **Rewrite**, change "well under" to "over", and press **Still true**.
6. **Answer the high reading.** Under Follow-up, give "We raised the vacuum." as the action taken, and a recheck of 3.1 on November 19, 2026. The toolbar now says Final, and **Print** gives just the report.

## What must always hold

- The report says Draft exactly while a marked sentence or an unanswered high reading remains.
- The prose, the tables and the charts agree. No reading or recheck that the report prints for a day in its quarter is above its highest.
- A flooded or skipped reading or recheck never counts as zero, and never closes a high reading.
- No high reading is dropped. In a Final report each is closed or says that it's carried forward, and Start next quarter brings along each that isn't closed.
- No report shows as Final while last quarter's, in this browser, has an open high reading that it lacks.
- Catching up changes no words, readings or rechecks that were entered in that report, and a change in the new report never alters the old one.
- A passage is removed only after a yes. Removing one changes no other passage's action or rechecks, and nothing in any other report.
- Saved reports and copies still open, and lose no mark.

## The rules

### Readings

- The limits start at 5.0% at the boundary and 1.25% in buildings. A reading is *high* if it's over its limit, and one exactly at the limit isn't.
- In a reading's cell, F is flooded, S is skipped, and Escape takes back what was typed.
- No two probes have the same name, and no two visits have the same date.
- A margin chart draws every point, and its highest keeps its number. If it has more than four points, the only others that get numbers are those over the limit. A number with no room is left out. A higher one gets its room first, and the earlier in a tie.

### Pasting readings

- You can paste lines of probe, date and reading, a table with dates across the top, or a meter's export. Bare numbers can be pasted into a cell. Dates put the month first, and one with no year is in the report's year. A blank cell changes nothing.
- You see a preview first, and one bad line holds back the whole paste.
- An export's columns are found by their headings. The probe's is Probe, Probe ID, Probe Name, Well, Well ID, ID or Point. The date's begins with "Date". The reading's has "CH4" or "methane" in it, and not "LEL", "limit", "ppm" or "ppb". If several headings fit, the plainly named one is taken, such as "CH4" over "Peak CH4", or else you're asked to rename one. A heading that doesn't fit is ignored without a question, even if it's the right column.
- A plain line that ends with "recheck" goes to that probe's latest high reading on or before its date, counting carried ones, as the readings will stand after the paste. It replaces that reading's recheck of the same date, may fall after the quarter, and never adds a visit or a probe. If the word has a column of its own, other lines may leave that blank.
- Such a line is bad if there's no such reading, if its date hasn't come, or if another line gives a different recheck for that reading and date.

### Citations

A citation names a reading or a figure, such as `[highest at GP-3]` or `[GP-3, Nov 12, recheck on Nov 19]`. `[GP-3, Nov 12, recheck]` gives the latest recheck that has a number. Point at a figure in the report to see its readings, or click a sentence to edit it.

A sentence is marked when what one of its citations prints or leans on changes. Leaning on a reading includes its probe's name, its date and its limit.

| Citation | Leans on |
|-|-|
| A reading | Itself |
| A recheck | Its level, its date and the reading that it follows |
| Highest, where highest, when highest, lowest | Each reading that ties for it, or if nothing was read, each unread one |
| Highest, where highest, when highest | Each high reading that it covers as well, but only its number and its limit |
| Average | Each reading taken |
| Readings over limit, readings missed | Each reading that it counts |
| Readings taken, and the rest | Just what it prints |
| Any figure for one visit | That visit's date as well |

- A recheck that's dated within the quarter counts as a reading toward highest, where highest and when highest, for the quarter and for its probe. The probes' table and the summary's chart follow. Every other figure leaves rechecks out.
- A citation has nothing to print if its reading was removed, or its recheck was removed or doesn't count. Its sentence is then marked, and can't be passed as true.
- A typed number or a broken citation is pointed out, and doesn't make a draft. Brackets that are typed before their reading exists stay as words until the passage is next edited. Then they become a citation, and are marked.

### Marks

- A marked sentence has a card that says what changed, and **Still true** clears it.
- Editing doesn't clear a mark that a citation caused, unless the citation is taken out. Putting the number back does, unless the sentence was reworded in between.
- A stale or pasted citation that's taken out and put back is marked again, even if the whole sentence was typed over. One that was taken out in an earlier quarter is marked even if its figure is the same, unless that quarter's prose still had it.
- If it's unclear which sentence an edit came from, the mark is kept. So if a passage has the same sentence twice and one is marked, an edit there marks both. Sentences that were read with different numbers and then joined stay marked until they're reread.
- A mark goes along with moved text by its words, which are a whole sentence, or a citation with two words on one side.
- A sentence is marked "Pasted in" when one paste brings it both a citation and other words. Only **Still true**, or taking the citation out, clears that. This report's own text is exempt, unless it would lose its mark on the way. That's any text that's found, letter for letter, in one of its sentences or in one that was cut from it. So another report's text passes if this one has the same words, and this report's is marked if its source was reworded after it was copied.
- The words on both sides of a doubtful full stop are marked together, on one card. A stop is doubtful after a single letter, as in "a.m." or "U.S.", and after these, in capitals or not: Jan, Feb, Mar, Apr, May, Jun, Jul, Aug, Sep, Sept, Oct, Nov, Dec, Rd, Ave, Hwy, Co, Inc, approx, Bldg, Dr, Fig, Mr, Mrs, Ms, No, St and vs. After any other word, such as "Blvd.", a stop ends the sentence unless a small letter follows. Curly closing quotes and no-break spaces count as plain ones.

### Answering a high reading

- A high reading is answered when it has its action, and is closed or carried forward. It's *closed* when its latest recheck with a number is within the limit, and *open* until then. A later visit doesn't close it.
- If that recheck is over, the editor says "Still over the limit" and offers **Carry forward**, which can be turned off again. It stays on if a later recheck closes the reading and is then removed.
- A reading takes any number of rechecks, at most one for each date. Each is a number, flooded or skipped, and counts only once it has that and a date that's no earlier than its reading's. One that doesn't count is pointed out in the editor, and doesn't make a draft by itself.
- A recheck can't be dated later than today, by this computer's clock and time zone, even in a copy or an old save. The editor says why, and the recheck doesn't count until a good date is given, even if the refused day has come by then.
- An answer needs **It still applies** when its reading's number, limit or visit date changes, and the editor says what it was written for. Putting that back removes the need, unless the action was reworded in between. Correcting a recheck needs no confirmation.
- If a reading is no longer high, its passage is hidden and kept, and its rechecks count nowhere.

### The next quarter

- **Start next quarter**, in the menu, carries over the site and the prose. Citations find the new visits in the order in which those are added.
- Every sentence is then marked until it's reread or reworded, though rewording doesn't clear a stale citation. At a doubtful stop each side has to be reworded, unless a small letter follows the stop.
- Each open reading comes along with its rechecks, as a *carried passage*. It needs a new action, and must be closed or carried again by the new report's limits, even if those are now above it. The passage gives the limit that it was over, and adds "The limit is now…" if that has changed. The old reading can't be edited there, makes no visit, and counts in no figure.

### Catching up

*Last quarter's report* is any in this browser with the same site name and that quarter.

- A report catches up with last quarter's whenever it's turned to, loaded, started blank, opened from a copy or given that site's name. Earlier quarters catch up first. What a name brings goes again if more of the name is typed before the field is left.
- It gains only the passages that it lacks, as it does if Start next quarter is chosen again. A reading that has its passage gets no other, whichever probe now has the name.
- A new passage finds its probe by name, or else as the same probe renamed. If there's none, the probe is added. It's added as "SH-1 (2)" if SH-1's passage for that date is another reading's.
- A passage whose reading is still open there takes its present number, and the limit that this is over. That's a correction like any other, so its action needs **It still applies**, and the sentences that cite it are marked. It keeps its own date and rechecks.
- If a visit is redated, and the probe then has a new high reading for the old date, the passage goes to that one, and the redated reading gets its own.
- If two reports could be last quarter's, it takes from both, and the higher number wins. A new passage takes its rechecks from the one that it's started from, or else from the first in the menu.
- Catching up removes nothing, so a passage whose reading is no longer open there stays until it's removed.

### Removing

- **Remove**, under Follow-up, takes a passage that was carried in by mistake, with its action, its rechecks and its Carry forward. It asks first and names the reading, and Undo brings it all back. This quarter's own passages have no such button.
- It refuses while the reading is open in last quarter's report, even if it's closed here, and says to correct, close or remove it there first. So a mistake that was carried twice is removed from the earlier report first. Without last quarter's report, only a closed passage can be removed.
- It also refuses while the passage has a high recheck that's dated in this quarter or later, and names that recheck.
- Removing a probe is refused whenever Remove would be for one of its carried passages. Otherwise its question names each one that goes. A probe or a visit also takes this quarter's own passages with it, which the question doesn't name.
- If a removed passage's reading is open again in last quarter's report, catching up brings it back afresh. A citation of the reading prints again, and one of a removed recheck by its date doesn't.

### Saving

- Reports are saved in this browser only, and every tab shows the same one. The menu downloads a copy, and opens one. A field is saved at every key, except a visit's date, which is saved when you leave it.
- A quarter of 30 probes at 12 visits, with a new summary pasted over the old, adds under 200,000 characters to the save, however many came before. But each different average that a report remembers takes about 45,000 at that size, as when a sentence goes unread for several quarters. If a save fails, the page says to download a copy and delete an old report.
- A save or a copy isn't opened if it has a repeated id or a visit outside its quarter. Nor is a copy with a repeated name or date, or with its visits out of order.
- An older save or copy opens under today's rules, with its rechecks. Its sentences are divided afresh, and a recheck that's still over makes it a draft again. If it's from before a highest leaned on high readings, it asks once about each sentence that cites one.

## Known limits

- An export can be read from the wrong column, with only the preview to show it. "Date Calibrated" is taken over "Reading Date", "Peak CH4" over "CH₄ %", and a row's "ID" over "Probe No.". A column headed "CH4 (% L.E.L.)" or "CH4 %LFL" is read as percent by volume.
- Under an export's headings, a column that says "recheck" is ignored. The line is an ordinary reading, and may replace the high one.
- Any text that isn't blank counts as an action, even a lone ".".
- A high recheck whose date is mistyped into the future doesn't count, so the report can stay Final. Only the Follow-up editor warns of it.
- A high recheck just after the quarter's end counts toward neither report's highest if a later one closes the reading, since that isn't carried.
- Opening the page once with the clock set too early takes the dates off the open report's later rechecks, and each has to be given again.
- Any report with the right site name and quarter passes for last quarter's, even a blank one, which lets an open passage be removed. The menu doesn't tell two reports of one title apart.
- A removed visit's citations move to the next visit that's added. They're marked, but **Still true** can then be pressed.
- A downloaded copy can hold sentences that were deleted, for anyone who reads the file.
- A chart's number can be printed into the word "unread", so that 1.35 reads as 1.3.
- A large site's printout opens on two nearly empty sheets, as it did with 76 probes.

## What's proved, and what's only tested

The proofs are about the values that the page draws from. They don't cover what's drawn or rule out a panic, and they ignore a recheck that doesn't count. These things are proved:

- **Draft.** The function that decides it follows its rule, and looks at just the four sections, each probe's note and each action. A Final report has answered each high or carried reading, for its present number, limit and date.
- **Passages.** Each high or carried reading has one, with its own action and rechecks, and no other reading has any. Given today's date, the check on rechecks takes away each later date, and no other.
- **Figures.** Each comes from just the readings and rechecks that the rules give it, with none unread taken as zero, and a citation prints it digit for digit. The tables' highest and average come from the same function. Nothing in the quarter that's in a table or a passage, or can be cited, is above its highest. No change repeats a probe's name or a visit's date.
- **Charts.** Points, limits and bars are to scale, and an unread probe gets no point. The highest point has its number, the spaces for two numbers never overlap, and one that's due is left out only if it has no room.
- **Pasted readings.** No line is passed over, and a paste with any problem changes nothing. One with none puts each reading and recheck where it belongs, and changes none that it doesn't list for the preview, nor any limit or existing probe.
- **Marks.** The table under Citations holds, and a sentence with no mark has each figure and reading as it was last read. Rereading touches one sentence, and clears it unless it cites something that's gone. Only **Still true** rereads, and only **It still applies** confirms an answer again.
- **One edit of prose.** A sentence that's kept, reworded, split or joined stays marked while it cites what changed, and remembers a citation that's taken out. A carried one stays marked while it has its old text, or one whole side of a doubtful stop. Given what a paste brought to a sentence, it's marked if that has a citation and words and isn't found in the report.
- **The next quarter.** It has the probes, the limits and the prose, all marked, and no readings or actions. Each open reading has a passage on its own probe, with its number, date and rechecks.
- **Catching up.** Each open reading gets a passage, with the highest number that's open for it, and no report loses what was entered. No two readings of one report share a passage, and none is added if each has its own. A new one goes on a probe that shares a present or first name with its reading's, or that an older save recorded for it.
- **Removing.** A carried passage, a probe, a visit or a report goes only after a yes, and takes no unrelated prose and no other report. Removing a carried passage takes just what the rules say. No edit takes one that Remove must refuse, and no other is refused unless an open reading looks like its own.

These things are only tested:

- Page tests read back the prose, the tables, the stamp, the charts' coordinates, the preview, and the wording of passages, questions and refusals. They check in Chromium, with one font, that a chart's numbers fit.
- Tests cover making out what's typed or pasted: headings, columns, dates, numbers, blank actions, sentences, their sides and their citations, and what a paste brought to each.
- Tests cover marks through whole runs of keys, against a model. They also cover text that's moved, respaced or typed back, a carried sentence that's split or joined, brackets that later name something, and that an edit adds no needless mark.
- Tests cover finding last quarter's report, and knowing a reading there after a renaming or a redating, in two reports, or from an older save. They also cover choosing among the probes that fit, the limit that a passage gives, and which points are due a number.
- Tests cover the page's own part: finding today's date, checking rechecks and catching up whenever it should, with earlier quarters first, and voiding a yes if another tab has changed the report.
- Tests cover saving and Undo, including a save's size and the marks in an older one.

## The code

It's all in site/src. desk.stet and attention.stet hold the state, and app.stet leads to the views. The rules are plain functions, which are best read in this order:

1. survey.stet is a quarter's table of readings, made of spots.stet and cells.stet. Its parts, survey_*.stet, add rechecks, carried readings and their origins.
2. citations.stet says what a citation leans on, sentences.stet says when a sentence is marked, and marking.stet proves that.
3. manuscript.stet holds the prose, and packing.stet saves it. revision.stet carries marks across an edit, keeping.stet says what that has to keep, and provenance.stet marks what's pasted.
4. report.stet decides Draft, and binder.stet holds all of the reports.
5. carrying.stet brings open readings into the next quarter. pairing.stet finds the passage that one already has, with older_saves.stet for old reports. catching_up.stet updates its number, and removal.stet says when it may go.

The page tests share steps.tests, and the tests of the rules share fixtures.tests.

The page uses Stet's look, data_table, panes, undo, uploads, icons, combobox, dialog, menus, shortcuts, tabs, toasts and tooltips. These parts were left:

- data_table's grid edits a record's fields, and the columns here are visits, which come and go. So the table of readings has a field in each cell. Rechecks are rows of fields, as visits are, since each may have a warning under it.
- diff_view compares words, and a sentence can be marked with none changed, as when a limit moves.
- sortable isn't used, since visits go by date and probes stay in the order that they were added.
