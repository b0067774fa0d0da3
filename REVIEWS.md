# Reviews

Bugs 3 and 7 are still open, and the others have been fixed. The owner has since decided gaps 1, 2 and 4, in README.md's rules 12 and 14.

## January 8, 2027, at 233fea1

I tried the page in page tests, and the built site in Chromium with real keys and the clipboard: removing passages and probes, Undo and Redo, starting a quarter twice, correcting the old report afterward, typing recheck dates, cutting, pasting and dropping prose, downloading and opening a copy, a full store, a save that was cut short, crowded charts, and printing. No marked sentence lost its mark. A paste of 200 probes at 13 visits took about 5 s, and a key in a cell took 0.3 s at 30 probes and 92 visits.

Each case starts from the sample, and today is January 8, 2027.

### Bugs, worst first

**1. Removing a probe deletes a carried passage that Remove refuses to, without saying so.**
- Input: start next quarter. Paste "SH-1 1/5 0.2 recheck", and write "We sealed the floor." as SH-1's action. The passage's Remove button refuses, since the reading is still open in Q4. Under Probes, remove SH-1 and say yes.
- Right answer: the passage stays. README.md says that one that's closed here "still can't be removed while it's open in last quarter's, since the recheck that closed it would go too", and no high reading may be dropped. It also lets the probe go once the passage is closed, so those two rules clash. If the owner prefers the second, the question has to name the passage, since "a passage is removed only after a yes".
- What it did: it asked only "Remove SH-1? Its readings and its note go too, and the sentences that cite it will be marked." The passage, its action and its recheck went, and Follow-up printed "No reading over a limit has been recorded." In a run where Q4 had a 30% recheck and Carry forward, both reports ended as Final, and neither closed the reading.

**2. Start next quarter copies a reading twice, the second time onto a probe that never had it.**
- Input: start next quarter, paste "SH-1 1/5 0.2 recheck", and write its action. As if the probe had been replaced, rename SH-1 to "SH-1 old", and add a new SH-1. Turn to Q4, and choose Start next quarter again.
- Right answer: one passage, as she left it. By rule 10, a report that was already started "gains only the passages that it lacks". README.md does say that the probe is found by name first, but also that no reading is copied twice.
- What it did: it printed both "SH-1 old read 1.4% on December 10, 2026…" and "SH-1 read 1.4% on December 10, 2026…", and asked for an action and a recheck for the second.

**3. A chart's number is printed into the word "unread", and can read as another number.**
- Input: paste a recheck of SH-1 for each day from December 11 to 31. Give 3.25 on the 11th, "s" on the 19th and 21st, 1.35 on the 20th, and 1 on the rest.
- Right answer: 1.35 is legible or left out. By rule 13, a number that has no room is left out.
- What it did: the number blots out part of one "unread", and the next is printed over its last digit, so it reads as 1.3. With 14 points and one skipped recheck, the last digit is only partly covered.

### For the owner to decide

These follow README.md or a ticket, but each could hurt a user. I saw each one.

1. **A high reading that's found after next quarter was started doesn't reach it.** Finish the sample and start Q1. Then correct GP-2, Dec 10 to 46 in Q4, give it an action and a recheck of 40, and carry it forward. Q4 is Final and says "This is carried forward to the next quarter." Q1 is Final and says "No reading over a limit has been recorded." Nothing tells her to choose Start next quarter again. I'd look at this first, since the last ticket says that she often starts early.
2. **A slip that's still high keeps its old number.** Start Q1, correct SH-1, Dec 10 from 1.4 to 14 in Q4, and start Q1 again. It still prints 1.4%, with no warning. By README.md's open question, she can't remove it to bring in the right one.
3. **"recheck" is ignored under a meter's headings.** Paste "Probe,Date,CH4,Note" and then "SH-1,12/10,0.3,recheck". That replaces the high reading, its passage is hidden, and the report can be Final with no action. The preview does say "was 1.4%". A ticket asked that exports paste as before, but the dialog just says to end the line with "recheck".
4. **Removing a passage takes this quarter's high rechecks with it.** In Q1, paste "SH-1 1/5 30 recheck". Correct the old reading to 0.4 in Q4, and remove the passage. The question names only the 1.4%, and Q1 can then be Final with no trace of the 30%.
5. **A high recheck with a mistyped date leaves the report Final.** In the finished sample, give SH-1 a second recheck of 30 on December 18, 2027. It isn't printed, and only the Follow-up editor warns of it.
6. **Any report with the right site name and quarter passes for last quarter's.** Start Q1, delete Q4, and start a blank Q4 with that name. The open passage can then be removed. Opening a copy of a report that's already there also gives two of one title, which the menu doesn't tell apart.

## January 8, 2027, a second review, at c6d8bb5

I looked where the first review didn't, in the built site in Chromium with real keys and the clipboard: where sentences begin and end, an export's headings, odd pasted text, up to nine quarters in a row at one site, rechecks that cross the quarter's end, a wrong clock, Ctrl+Z in fields, accents and emoji, pressing Still true twice, and printing wide and long tables. In 12 random sheets, each probe's highest and average and the number of passages matched my own sums. Nothing panicked. I didn't retry the findings above, and the numbers here go on from theirs.

Each case starts from the sample, and today is January 8, 2027. "The finished sample" has its sentence reread, and SH-1 answered with an action and a recheck of 0.3 on December 11.

### Bugs, worst first

**4. Only half of a sentence is marked if it has "a.m." or "U.S." in it, and its card leaves out the half that's now false.**
- Input: in the finished sample, type as GP-2's note "It read [GP-2, Dec 10] at 9 a.m. Thursday, well under the limit." Correct that reading to 5.6.
- Right answer: the whole sentence is marked, and is on the card. SPEC.md marks it because "well under the limit" may now be false.
- What it did: the highlight and the card had just "It read 5.6% at 9 a.m.", which is true. After Still true on each card, and an answer for the reading, the report was Final and printed "It read 5.6% at 9 a.m. Thursday, well under the limit." It also stops at "U.S. EPA", "Orchard Rd. (north)" and "Jul. 14", though not at "Aug. 14".

**5. Rewording one carried sentence clears the next one too, which nobody has reread.**
- Input: under Visits, write `The gate sign read “Closed.” No odor was noticed at any visit.`, with curly quotes, as a word processor gives them. Start next quarter, and change "Closed" to "Open".
- Right answer: "No odor was noticed at any visit." stays marked. By README.md, "every sentence is marked until it's reread or reworded".
- What it did: the two shared one mark, and the edit cleared both, so last quarter's finding passes as this quarter's. The same happens after "It snowed in Dec.", and in pasted text with a no-break space after the full stop. After a plain full stop and a space, the second stays marked.

**6. Rewriting the summary each quarter fills the browser's store in about a year, and then work isn't saved.**
- Input: start a blank report, and paste readings for 30 probes at 12 weekly visits. Select the whole summary, paste ten short sentences with no citations over it, and type " The average was [average]." Start next quarter, and do the same with new dates and new sentences, four times more.
- Right answer: all five are saved. With the summary left as it was carried, nine such quarters took 0.53 million characters.
- What it did: the save grew to 0.07, 0.5, 1.8, 3.8 and 5.0 million characters. In the fifth report it said "Your changes couldn't be saved on this device.", with no word on what to do. A reload lost the new summary, and a reading that I corrected afterward. Retyping the summary in place of pasting it took 1.9 million in nine quarters, and more each time.

**7. An export's readings take their date from the wrong column, without asking.**
- Input: in the finished sample, paste "Probe,Reading Date,Date Calibrated,CH4 %" and then "SH-1,12/21/2026,12/10/2026,0.3".
- Right answer: a new reading on December 21, or a question. By README.md, if two columns could be the same thing, the plainly named one is taken, or else she's asked to rename one. It does ask about "Date Sampled" and "Date Analyzed".
- What it did: it took the calibration date, and replaced December 10's 1.4% with 0.3%. SH-1's passage was hidden, and after Still true on each card the report was Final. The preview did say "SH-1, Dec 10" and "was 1.4%". Likewise it took "Date Analyzed" over "Sample Date", "Peak CH4" over "CH₄ %", and a row's "ID" over "Probe No.". It also read 28 under "CH4 (% L.E.L.)" or "CH4 %LFL" as 28% by volume.

### For the owner to decide

I saw each of these too.

7. **A high recheck just after the quarter's end can count in neither report.** In the finished sample, paste rechecks of SH-1 of 2.0 on December 11, 30 on January 4, 2027 and 0.3 on January 6, 2027. Q4 prints the 30% in its passage, and gives a highest of 6.8%. The reading is closed, so it isn't carried. With SH-1 at 0.2 on three January visits, Q1 is Final with a highest of 0.2% and "No reading over a limit has been recorded." That follows rules 6 and 10, but the scale house was at 30% in that quarter.
8. **Opening the page once with a wrong clock takes the dates off the open report's rechecks.** I loaded the finished sample with the clock a year behind, touched nothing, and loaded it again with the clock right. It was a draft with no recheck printed, and asked for each date again. That follows rule 4.
9. **A downloaded copy has sentences that she deleted.** Write a sentence with a citation, delete it, and download a copy. Its words are in the file, for anyone that she sends it to.
10. **A removed visit's citations move to the next visit that's added.** Remove November 12, and paste "GP-4 12/21 0.7". GP-4's note becomes "The creek was over its banks on December 21". It's marked, but Still true can now be pressed. README.md gives this only for a new quarter.
11. **A large site's printout opens on two nearly empty sheets.** With 76 probes, the first has only the title, the second only the summary's few lines, and its chart takes the third and half of the fourth.
