# Reviews

## January 8, 2027, at 233fea1

I tried the page in page tests, and the built site in Chromium with real keys and the clipboard: removing passages and probes, Undo and Redo, starting a quarter twice, correcting the old report afterward, typing recheck dates, cutting, pasting and dropping prose, downloading and opening a copy, a full store, a save that was cut short, crowded charts, and printing. No marked sentence lost its mark. A paste of 200 probes at 13 visits took about 5 s, and a key in a cell took 0.3 s at 30 probes and 92 visits.

Each case starts from the sample, and today is January 8, 2027.

### Bugs, worst first

**1. Removing a probe deletes a carried passage that Remove refuses to, without saying so.**
- Input: start next quarter. Paste "SH-1 1/5 0.2 recheck", and write "We sealed the floor." as SH-1's action. The passage's Remove button refuses, since the reading is still open in Q4. Under Probes, remove SH-1 and say yes.
- Right answer: the passage stays. README.md says that one that's closed here "still can't be removed while it's open in last quarter's, since the recheck that closed it would go too", and no high reading may be dropped. It also lets the probe go once the passage is closed, so those two rules clash. If the owner prefers the second, the question has to name the passage, since "a passage is removed only after a yes".
- What it did: it asked only "Remove SH-1? Its readings and its note go too, and the sentences that cite it will be marked." The passage, its action and its recheck went, and Follow-up printed "No reading over a limit has been recorded." In a run where Q4 had a 30% recheck and Carry forward, both reports ended as Final, and neither closed the reading.

**2. Start next quarter copies a reading twice, the second time onto a probe that never had it.**
- Input: start next quarter, paste "SH-1 1/5 0.2 recheck", and write its action. As if the probe had been replaced, rename SH-1 to "SH-1 old", and add a new SH-1. Turn to Q4, and choose Start next quarter again.
- Right answer: one passage, as she left it. By rule 10, a report that was already started "gains only the passages that it lacks". README.md does say that the probe is found by name first, but also that no reading is copied twice.
- What it did: it printed both "SH-1 old read 1.4% on December 10, 2026…" and "SH-1 read 1.4% on December 10, 2026…", and asked for an action and a recheck for the second.

**3. A chart's number is printed into the word "unread", and can read as another number.**
- Input: paste a recheck of SH-1 for each day from December 11 to 31. Give 3.25 on the 11th, "s" on the 19th and 21st, 1.35 on the 20th, and 1 on the rest.
- Right answer: 1.35 is legible or left out. By rule 13, a number that has no room is left out.
- What it did: the number blots out part of one "unread", and the next is printed over its last digit, so it reads as 1.3. With 14 points and one skipped recheck, the last digit is only partly covered.

### For the owner to decide

These follow README.md or a ticket, but each could hurt a user. I saw each one.

1. **A high reading that's found after next quarter was started doesn't reach it.** Finish the sample and start Q1. Then correct GP-2, Dec 10 to 46 in Q4, give it an action and a recheck of 40, and carry it forward. Q4 is Final and says "This is carried forward to the next quarter." Q1 is Final and says "No reading over a limit has been recorded." Nothing tells her to choose Start next quarter again. I'd look at this first, since the last ticket says that she often starts early.
2. **A slip that's still high keeps its old number.** Start Q1, correct SH-1, Dec 10 from 1.4 to 14 in Q4, and start Q1 again. It still prints 1.4%, with no warning. By README.md's open question, she can't remove it to bring in the right one.
3. **"recheck" is ignored under a meter's headings.** Paste "Probe,Date,CH4,Note" and then "SH-1,12/10,0.3,recheck". That replaces the high reading, its passage is hidden, and the report can be Final with no action. The preview does say "was 1.4%". A ticket asked that exports paste as before, but the dialog just says to end the line with "recheck".
4. **Removing a passage takes this quarter's high rechecks with it.** In Q1, paste "SH-1 1/5 30 recheck". Correct the old reading to 0.4 in Q4, and remove the passage. The question names only the 1.4%, and Q1 can then be Final with no trace of the 30%.
5. **A high recheck with a mistyped date leaves the report Final.** In the finished sample, give SH-1 a second recheck of 30 on December 18, 2027. It isn't printed, and only the Follow-up editor warns of it.
6. **Any report with the right site name and quarter passes for last quarter's.** Start Q1, delete Q4, and start a blank Q4 with that name. The open passage can then be removed. Opening a copy of a report that's already there also gives two of one title, which the menu doesn't tell apart.
