# Quarterly Gas Probe Report

A report editor for landfill technicians. It ties sentences to the readings behind them, and marks what needs rereading when a number changes. It's a web page with no server, written in Stet, whose pages are experimental. It has only been tried in Chromium.

    stet run --watch    # serves it at http://127.0.0.1:8080
    stet prove          # proves the claims
    stet test           # runs the tests, some of them in Chromium
    stet release        # writes the site to site/dist

## Using it

It opens on an invented site, with one sentence to reread and one high reading to answer.

- **Correct a reading** by typing over it. F is flooded, S is skipped, and Escape puts it back.
- **Paste readings** as lines of probe, date and reading, as a table with dates across the top, or as a meter's export with Probe, Date and CH4 columns. Bare numbers can be pasted into a cell. You see a preview first, and one bad line holds back the whole paste. Dates put the month first, and a blank cell changes nothing.
- **Cite** by typing `[` in any passage, and picking a reading or a figure such as `[highest at GP-3]`. Point at a figure in the report to see its readings, or click a sentence to edit it.
- **Reread** each highlighted sentence. Its card says what changed, and **Still true** clears it.
- **Answer** each high reading under Follow-up, with the action taken and a recheck.
- **Start next quarter** from the menu at the top. The site and the prose carry over, and every sentence is marked until it's reread or reworded. Citations find the new visits in the order in which those are added. The same menu starts a blank report, and downloads or opens a copy.

Reports are saved in this browser only, and every tab shows the same one. Print gives just the report.

## The rules, and what's proved

**A correction marks every sentence that leaned on it.** A citation remembers the readings behind it when it was last read. It's proved that in a sentence with no mark, each figure, each remembered reading and that reading's limit are unchanged. It's also proved that a cited reading leans on itself, an average on every reading in it, a highest or lowest on every reading that ties for it, and the count over the limit on each high reading. Rereading is proved to touch one sentence, and to clear it unless it cites something that's gone. Splitting text into sentences, and keeping a mark through edits, cuts and pastes, are only tested.

**An unread probe never counts as zero.** It's proved that the highest, the lowest and the average are those of the readings taken, that there are none if nothing was read, and that an unread probe moves none of them and gets no height in its probe's chart. Choosing the readings for one probe or visit, and the counts, are only tested.

**A reading over its limit opens a passage.** It's proved that there's a follow-up for each such reading, and for no other.

**The report says Draft exactly while a marked sentence or an unanswered high reading remains.** That's proved of the function that decides it, as is that a report which isn't a draft has an action and a recheck for every high reading. That the stamp follows that function is tested.

**Prose, tables and charts agree.** Each reading is kept once, and all three are drawn from it. It's proved that a point's height is above the limit's just when its reading is over the limit. No proof covers what's drawn, so page tests read back the prose, the tables and the charts' coordinates.

Pasting, saving, Undo and carrying over to the next quarter are only tested.

## Where the brief was silent

- **Does a recheck that's still high answer a reading?** Here it does, and the report says "still over the limit", since such a quarter still has to be filed. A recheck needs a number, and a date no earlier than its reading. Rechecks aren't counted in the quarter's figures.
- The limits start at 5.0% at the boundary and 1.25% in buildings. A reading exactly at its limit isn't over it.
- Editing a sentence doesn't clear a mark that a citation caused, unless the citation is taken out. Putting the number back as it was does.
- A correction to a reading that neither was nor becomes the highest doesn't mark a sentence about the highest.
- If an answered reading or its limit changes, the answer has to be confirmed. If it's no longer high, its passage is hidden and kept.
- A number that's typed by hand is tied to nothing. The editor points out percentages and brackets like that, but they don't make the report a draft.

## The code

It's all in site/src. The rules have no vars or views: start with survey.stet, and then read citations.stet, sentences.stet, marking.stet, manuscript.stet and report.stet. desk.stet and attention.stet hold the state, and app.stet leads to the views.

The page uses Stet's look, data_table, panes, undo, uploads, icons, combobox, dialog, menus, shortcuts, tabs, toasts and tooltips. These parts were left:

- data_table's grid edits a record's fields, and the columns here are visits, which come and go. So the table of readings has a field in each cell.
- diff_view compares words, and a sentence can be marked with none changed, as when a limit moves.
- sortable isn't used, since visits go by date and probes stay in the order that they were added.
