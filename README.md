# Quarterly Gas Probe Report

A report editor for landfill technicians. It ties sentences to the readings behind them, and marks what needs rereading when a number changes. It's a web page with no server, written in Stet, whose pages are experimental. It has only been tried in Chromium.

    stet run --watch    # serves it at http://127.0.0.1:8080
    stet prove          # proves the claims
    stet test           # runs the tests, some of them in Chromium
    stet release        # writes the site to site/dist

## The owner's rules

1. **Prose that's pasted from elsewhere is marked.** When one paste brings a sentence a citation together with other words, its card says "Pasted in", and only **Still true**, or taking the citation out, clears it. Typing, picking a citation, and pasting just a citation or just words add no such mark. Nor does this report's own text, which is any that's found, letter for letter, in one of its sentences or in one that was cut from it. The limit of that rule is that another report's text passes if this one has the same words, and this report's is marked if its source was reworded after the copy.
2. **Highest, where highest and when highest lean on each over-limit reading that they cover.** The sentence is marked when such a reading goes over its limit or comes back within it, or its number or limit changes while it's over. The card names the reading. Its probe's name and its visit's date count only if it's the highest itself.
3. **An answer needs It still applies when its reading's number, limit or visit date changes.** The editor says what it was written for. Putting that back removes the need, unless the action was reworded in between. Correcting a recheck needs no confirmation.
4. **A recheck can't be dated later than today,** by this computer's clock and time zone. Such a date is refused even in a copy or an old save. The editor says why, and the reading awaits a recheck until a good date is given, even if the refused day has come by then.
5. **A high reading is answered when it has its action, and is closed or carried forward.** It's closed when its latest recheck with a number is within the limit, and a later visit doesn't close it. If that recheck is over, the editor says "Still over the limit" and offers **Carry forward**, which can be turned off again.
6. **A recheck that's dated within the quarter counts toward highest, where highest and when highest,** for the quarter and for its probe, and they lean on it as on a reading. The probes' table and the summary's chart follow. Figures for one visit, the average, the lowest and the counts leave rechecks out. A hidden passage's rechecks are kept, and count nowhere.
7. Any rewording clears a carried sentence that has no stale citation, except as rule 15 says.
8. A typed number or a broken citation is pointed out, and doesn't make a draft.
9. **A high reading takes any number of rechecks, at most one for each date.** Each is a number, flooded or skipped, and counts only once it has that and a good date. Each can be cited, and `[GP-3, Nov 12, recheck]` gives the latest that has a number.
10. **Start next quarter brings along every high reading that isn't closed,** with its rechecks. There it needs a new action, and must be closed or carried again, by the new report's limits. The old reading can't be edited there, makes no visit, and counts in no figure. A report that was already started gains only the passages that it lacks, so a reading that has its passage gets no other, whichever probe now has the name. A change in the new report never alters the old one.
11. **A pasted line that ends with "recheck"** goes to that probe's latest high reading on or before its date, counting carried ones, as the readings will stand after the paste. It replaces that reading's recheck of the same date, and never adds a visit or a probe. It may fall after the quarter, but a date with no year is in the report's year. If there's no such reading, or the date hasn't come, it's a bad line. This is only for a plain line of probe, date and reading. In a meter's export, a column that says "recheck" is ignored, and the line is an ordinary reading.
12. **A passage that was carried in by mistake can be removed** in the Follow-up editor, which asks first and names the reading. Its action, its rechecks and its Carry forward go with it, and Undo brings them back. Its probe and this quarter's readings stay. The highest is worked out again, and a sentence that cites the reading or one of its rechecks has nothing to print, and is marked. A passage for one of this quarter's own readings has no such button. Remove refuses while the reading is still open in last quarter's report, and says to correct, close or remove it there first. If that report isn't in this browser under the same site name, only a closed passage can be removed. It also refuses while the passage has an over-limit recheck that's dated in this quarter or later, and names that recheck. **Removing a probe** is refused whenever Remove would be for one of its carried passages. Otherwise its question names each one that goes.
13. **A margin chart draws every point, and leaves out a number that has no room.** Its highest point keeps its number.
14. **A report catches up with last quarter's whenever it's turned to or loaded,** as if Start next quarter had been chosen again. Earlier quarters catch up first. A passage whose reading is still open there also takes its present number, as a correction: its action needs **It still applies**, and the sentences that cite it are marked. Its date and its rechecks stay. If two reports could be last quarter's, it takes from both, and the higher number wins. Catching up removes nothing, so a passage whose reading is no longer open there stays as it was, until it's removed.
15. **The words on both sides of a doubtful full stop are marked together, on one card.** Unless a small letter follows the stop, carried words stay marked until they're reread or each side is reworded. Curly closing quotes and no-break spaces count as plain ones. Saved reports and copies are divided by the same rule as they're opened. A stop is doubtful after a single letter, as in "a.m." or "U.S.", and after these, in capitals or not: Jan, Feb, Mar, Apr, May, Jun, Jul, Aug, Sep, Sept, Oct, Nov, Dec, Rd, Ave, Hwy, Co, Inc, approx, Bldg, Dr, Fig, Mr, Mrs, Ms, No, St and vs. The limit of that rule is the list: after any other abbreviation, such as "Blvd.", a stop ends the sentence unless a small letter follows.
16. **A quarter of 30 probes at 12 visits, with a new summary pasted over the old, adds under 200,000 characters to the save,** however many came before. If a save does fail, the page says to download a copy and delete an old report. The limit of that rule is that each different average that a report remembers takes about 45,000 characters at that size, as when a sentence goes unread for several quarters.

These must always hold:

- No high reading is dropped. In a Final report each is closed or says that it's carried forward, and Start next quarter brings along each that isn't closed.
- No report shows as Final while last quarter's, in this browser, has an open high reading that it lacks.
- Catching up changes no words, readings or rechecks that were entered in that report.
- No reading or recheck that the report prints for a day in its quarter is above its highest.
- A flooded or skipped recheck never counts as zero, and never closes a reading.
- Saved reports and copies still open, and lose no mark.
- A passage is removed only after a yes.
- Removing one changes no other passage's action or rechecks, and nothing in any other report.

An older save or copy keeps its rechecks and its marks. One from before rule 2 asks once about each sentence that cites a highest, and one whose recheck is still over its limit is a draft again.

## Using it

It opens on an invented site, with one sentence to reread and one high reading to answer.

- **Correct a reading** by typing over it. F is flooded, S is skipped, and Escape puts it back.
- **Paste readings** as lines of probe, date and reading, as a table with dates across the top, or as a meter's export with Probe, Date and CH4 columns. If two columns could be the same thing, the plainly named one is taken ("CH4" over "Peak CH4"), or else you're asked to rename one. Bare numbers can be pasted into a cell, and a line with no headings above it is a recheck if it ends with "recheck". You see a preview first, and one bad line holds back the whole paste. Dates put the month first, and a blank cell changes nothing.
- **Cite** by typing `[` in any passage, and picking a reading or a figure such as `[highest at GP-3]` or `[GP-3, Nov 12, recheck on Nov 19]`. Point at a figure in the report to see its readings, or click a sentence to edit it.
- **Reread** each highlighted sentence. Its card says what changed, and **Still true** clears it.
- **Answer** each high reading under Follow-up, with the action taken and its rechecks. Add rechecks until one is within the limit, or turn on **Carry forward**.
- **Remove** a passage that was carried in by mistake, once its reading is corrected or closed in last quarter's report, and it has no high recheck since.
- **Start next quarter** from the menu at the top. The site, the prose and each high reading that isn't closed carry over, and every sentence is marked until it's reread or reworded. Citations find the new visits in the order in which those are added. If you find a high reading in the old report afterward, it comes along when you turn to the new one. The same menu starts a blank report, and downloads or opens a copy.

Reports are saved in this browser only, and every tab shows the same one. A field is saved at every key, except a visit's date, which is saved when you leave it. Print gives just the report.

## The rules, and what's proved

The proofs are about the values that the page draws from. None covers what's drawn, so page tests read back the prose, the tables, the stamp and the charts' coordinates. Nor do they rule out a panic, and a guard that isn't proved is checked at run time. A recheck without a good date and a reading doesn't count in any rule below, however high its number. REVIEWS.md lists the known bugs.

**A correction marks every sentence that leaned on it.** A citation remembers the readings behind it when it was last read. It's proved that in a sentence with no mark, each figure is as it's remembered, and so is each of those readings, with its probe's name, its date and its limit. What each citation leans on is proved too:

| Citation | Leans on |
|-|-|
| A reading | Itself |
| A recheck | Its level, its date and the reading that it follows |
| Highest, where highest, when highest, lowest | Each reading that ties for it, or if nothing was read, each unread one |
| Highest, where highest, when highest | Each over-limit reading that it covers as well, but only its number and its limit |
| The same three, for the quarter or a probe | Each recheck in the quarter, as if it were a reading |
| Average | Each reading taken |
| Readings over limit, readings missed | Each reading that it counts |
| Readings taken, and the rest | Just what it prints |
| Any figure for one visit | That visit's date as well |

Rereading is proved to touch one sentence, and to clear it unless it cites something that's gone. The compiler checks that only **Still true** rereads, and that only **It still applies** confirms an answer again.

**Editing doesn't clear a mark.**
- Proved, of any one edit to a passage: a sentence that's kept, reworded, split or joined stays marked as long as it cites the figure that changed. If the edit takes that citation out or breaks it, putting it back brings the mark back. A carried sentence stays marked while it has its old text, or all of one side of a doubtful stop. A reworded sentence is also marked if a number changes from what it was at the rewording.
- Only tested: finding the sentences, their sides and the citations in the text, whole runs of keys (against a model), a mark's going along with what's cut or copied, a carried sentence that's respaced, split, joined, or changed and typed back, brackets that later come to name something, and that an edit adds no needless mark.

**Prose that's pasted from elsewhere is marked.**
- Proved: given what a paste brought to a sentence, it's marked if that has a citation and words and isn't found in the report, and gets no such mark if it lacks either. An edit to the sentence keeps the mark as long as it makes the citation, whatever the numbers become.
- Only tested: finding what a paste brought to each sentence, that the report's own text moves with just the mark that it had, and that a second paste doesn't make text the report's own.

**An unread probe never counts as zero.**
- Proved: the quarter, a probe and a visit each have all their own readings, once each, and no others. The highest, the lowest and the average are those of the readings taken, and print as "unread" if there are none. Only the quarter's and a probe's highest include rechecks, and no figure includes a carried reading. A flooded or skipped recheck has no part in whether a reading is closed. The counts are right. An unread probe prints as unread and gets no point in its chart, and one that was never read gets no bar.
- Only tested: reading what's typed in a cell, and the "Probes read" column.

**A reading over its limit opens a passage.** It's proved that there's one follow-up for each carried reading, then one for each of the quarter's that's over its limit, and none for any other. Each has its own action, and just its own rechecks that count, in date order and one to a date. Its wording is only tested.

**Nothing that's printed for the quarter is above its highest.** That's proved of the quarter's highest and each probe's, for every reading and recheck that's in the table, in a passage or can be cited. So is when a table adds "(recheck)". That the page prints no other reading is only tested, and a number that's typed as words isn't covered.

**The report says Draft exactly while a marked sentence or an unanswered high reading remains.**
- Proved: that's true of the function that decides it, which looks at the four sections, each probe's note, each high reading's action, and nothing else. A report that isn't a draft has an action for every high reading, carried ones included, and a recheck with a number that's no earlier than the reading. The latest of those is within the limit, or else Carry forward is on. Each of those actions was written or confirmed for its reading's present number, limit and date, and hasn't been reworded for any other since.
- Proved: given today's date, the check on rechecks takes away each later date, and no other.
- Only tested: that the page finds her today, and runs that check on whatever it saves or opens. Also that the stamp follows the Draft function, that the report prints those same passages and says which are carried forward, and that blank text isn't an action.

**Prose, tables and charts agree.** Each reading is kept once, and all three are drawn from it.
- Proved: a citation's text gives its figure as it is now, digit for digit, and the tables' highest and average come from the same function. The heights of points and limits, and the lengths of bars, are to scale. In one chart a higher reading is always higher or longer, and passes its limit's line just when it's over the limit.
- Proved: a margin chart's highest point has its number, and the spaces for two numbers never overlap. Any other number that's due is left out only if it would cover a number or the middle of a point. Nothing keeps a number clear of the word "unread" (bug 3 in REVIEWS.md).
- Only tested: which points are due a number, and that each fits its space and clears the limit's label, in Chromium with one font. Also the wording of dates, quarters and lists of names, the capital on a figure that opens a sentence, which readings a view gives to a probe's chart or a table's cell, and turning heights into coordinates.

**One bad line holds back a whole paste.**
- Proved: each line is blank, a heading, read or reported. A paste with any problem changes nothing. One with none does what its preview says, which puts each reading at its probe and date, and each recheck with its probe's latest high reading on or before its date. It changes no reading or recheck that it doesn't list for the preview, and no limit, carried reading or existing probe.
- Only tested: making out the headings, columns, dates and numbers, and so which lines are good. Also that the preview shows all that's listed.

**Next quarter starts with every sentence marked.** That's proved of a new report, as is that the probes, the limits and every sentence except the actions carry over, and that the table of readings starts empty.

**Start next quarter drops no high reading, and copies none twice.**
- Proved: the next report has a passage for each reading that isn't closed. Each passage that it gains has such a reading's number, date and rechecks. In a new report each is on its reading's own probe, and none has an action or Carry forward. A report that was already started keeps its prose, limits, probes, visits, readings and rechecks.
- Proved, of bringing one report's readings into one that was already started: no two of them share a passage, and if each already has its own, none is added, whatever the new report's probes are called.
- Only tested: that a reading is still known after the old report renames its probe or redates its visit, or when it's in two reports or an older save. Also the old limit that a passage gives, finding a report that has already been started, and finding the probe there.

**A report catches up with last quarter's.**
- Proved: afterward the open report has a passage for each reading that's open in any of last quarter's, with the highest of the numbers that are open for that passage. Every report keeps its words, answers, limits, probes, visits, readings and rechecks, and each passage with its date.
- Only tested: that the page catches up however a report comes to be open, that earlier quarters go first, that doing it again changes nothing, and the limit that comes with a new number.

**A save stays small, and an older one loses no mark.** That's only tested, as is the advice when a save fails.

It's also proved that no change gives two probes one name or two visits one date, or puts the visits out of order. A saved report or a copy is checked as it's opened for repeated ids and for dates outside its quarter. A copy is checked for those three too.

**A removal takes only what was asked about.** A probe or a visit takes this quarter's own follow-up passages with it, though the question names only carried ones.
- Proved: Remove and Delete act only after a yes. They take no words from any other passage, and no other report.
- Only tested: that a yes is void if another tab has changed the report, and also saving and Undo. No proof covers what the question says.

**Removing a carried passage changes nothing else.**
- Proved: it takes that reading, its action, its rechecks and its Carry forward. Every other passage keeps its own, and the probes, visits, readings, limits and other reports are as they were. A citation of the reading or of one of its rechecks has nothing to print. A refused removal changes nothing.
- Proved: neither Remove nor any other edit, such as removing a probe, takes a passage whose reading is high and not closed in last quarter's report, or that has an over-limit recheck in this quarter or later. Without that report, they take only a closed passage. They refuse for nothing else, except an open reading there that looks like the passage's own by its probe and its day or visit.
- Only tested: finding last quarter's report, which is any with that site name and quarter, telling which reading there is the passage's, what a refusal says, and which passages have the button.

## Where the brief was silent

- A recheck's date can't be earlier than its reading's. One that doesn't count is pointed out in the editor, and doesn't make a draft by itself. A citation of it, or of a hidden passage's recheck, has nothing to print.
- Carry forward is only offered once a recheck has a number. It stays on if a later recheck closes the reading and is then removed.
- A carried reading keeps its passage even if the new limit is above it. The passage gives the limit that it was over, and adds "The limit is now…" if that has changed.
- A probe can be removed with a carried passage that isn't closed, if Remove would take that passage.
- A passage that's closed in this report still can't be removed while it's open in last quarter's, since the recheck that closed it would go too. A mistake that was carried twice is removed from the earlier report first.
- Last quarter's report is any with the same site name and that quarter. So a report also catches up when it's started blank, opened from a copy, or given that site's name. What a name brings goes again if more of the name is typed before the field is left.
- A passage that takes a new number also takes the limit that this is over. If two reports have a reading that has no passage yet, its rechecks come from the one that it's started from, or else the first in the menu.
- If a removed passage's reading is high and open again in last quarter's report, catching up brings it back afresh. A citation of the reading prints again, and one of a removed recheck by its date doesn't.
- A chart with more than four points gives numbers only for its highest and those over the limit. A higher one gets its room first, and the earlier in a tie.
- In a report that was already started, a reading with no passage yet finds its probe by name, or else as the same probe renamed. If there's none, the probe is added. It's added as "SH-1 (2)" if SH-1's passage for that date is another reading's.
- A passage keeps its date when its visit is redated. If its probe then has a new high reading for that date, the passage goes to that one, and the redated reading gets its own.
- Two different rechecks of one reading for one date hold back a paste. If "recheck" has a column of its own, other lines may leave that blank.
- The limits start at 5.0% at the boundary and 1.25% in buildings. A reading exactly at its limit isn't over it.
- Editing a sentence doesn't clear a mark that a citation caused, unless the citation is taken out. Putting the number back as it was does, unless the sentence was reworded in between.
- Brackets that are typed before their reading exists stay as words until the passage is next edited. Then they become a citation, and are marked.
- If it's unclear which sentence an edit came from, the mark is kept. So if two sentences in a passage have the same words and one is marked, an edit there marks both. Sentences that were read with different numbers and then joined stay marked until they're reread.
- A mark goes along with text by its words: a whole sentence, or a citation with two words on one side. If a paste of a citation and words would lose its mark, it's marked as pasted in.
- A pasted citation that's taken out of its sentence and put back is marked again, as a stale one is, even if the whole sentence was typed over.
- A citation that was taken out of a sentence in an earlier quarter is marked if it's put back, even if its figure is the same, unless that quarter's prose still had it.
- If a reading is no longer high, its passage is hidden and kept.

## The code

It's all in site/src. The rules have no vars or views: start with survey.stet, and then read citations.stet, sentences.stet, marking.stet, manuscript.stet and report.stet. revision.stet carries marks across an edit, and keeping.stet says what it has to keep. provenance.stet marks what's pasted. rechecks.stet has a reading's rechecks as they're entered, and carrying.stet brings open readings into the next quarter. pairing.stet finds the passage that a reading already has there, and catching_up.stet keeps its number up to date. stops.stet says where a sentence ends, and packing.stet how sentences are saved. labels.stet chooses a chart's numbers. desk.stet and attention.stet hold the state, and app.stet leads to the views.

The page uses Stet's look, data_table, panes, undo, uploads, icons, combobox, dialog, menus, shortcuts, tabs, toasts and tooltips. These parts were left:

- data_table's grid edits a record's fields, and the columns here are visits, which come and go. So the table of readings has a field in each cell. Rechecks are rows of fields, as visits are, since each may have a warning under it.
- diff_view compares words, and a sentence can be marked with none changed, as when a limit moves.
- sortable isn't used, since visits go by date and probes stay in the order that they were added.
