# Notes

## Open questions
- **Should rule 22 go by the express plan's own finish times?** The last round is weighed as if its files were the whole restore, since rule 16 fixes its passes. Its real times also depend on which drives and cartridges the earlier rounds leave busy. By those times, about 1 in 1,000 small drawn restores added more waiting than it saved, each with several drives. The worst added 2:53 to save 7 seconds. Ruling that out would mean giving up rule 16.

## Rules that must always hold
1. Every requested file is read exactly once or listed as unavailable, and never both.
2. A file is only read from a healthy copy, and is only called unavailable if it has none, even on an avoided cartridge.
3. However many passes it has, a cartridge is never in two drives, and a drive never holds two cartridges.
4. The arm carries one cartridge at a time.
5. No pass's planned order is slower than reading its chosen files by number.
6. A customer is never given a finish time before their last file has been read. It's exactly the end of that read, or empty if nothing is read for them.
7. No pass is given out, and no tape is loaded for it, ahead of one that a more urgent customer is waiting for.
8. With one priority, a plan never takes more drive time than the plain choice among the tapes that it loads. README.md defines that choice.
9. Saving drive time never makes an urgent file wait for a tape that's loaded only for less urgent ones. Such a tape is only loaded earlier to serve urgent customers sooner. README.md defines when a tape is due, and the draft that "sooner" is measured against.
10. With several priorities, the light choice never saves the most urgent customers more waiting, added up, than it adds in drive time. README.md defines that choice.
11. With one drive, several priorities and one most urgent customer, no other order of their tapes, each read as planned, finishes them sooner. With `--express`, that holds of the first round, and an express one needn't have other priorities behind it.
12. Moving a file of a priority in between to a lighter tape never delays a more urgent customer.
13. With several priorities, putting back one spare tape, in the plan or its light choice, never saves the most urgent customers more waiting, added up, than it adds in drive time. This holds where each of the two has at most 20 spare tapes. README.md defines those, and putting one back.
14. With `--express`, what less urgent customers ask for never changes an express customer's finish time.
15. With `--express`, each express priority's files are read in a round of their own, most urgent first, and all others in one last round. A tape has at most one pass in each round.
16. The last round's passes, and their order, are those of the plan without `--express`, with every request for an express customer's files left out.
17. A cartridge that's still in a drive stays there for its next pass. It's only put back to make room for a fetch, or once every pass has been given out.
18. A file is never read from an avoided cartridge if one that isn't avoided has a healthy copy, whatever that costs in tapes or time. That holds in every round, and in the plan that the summary compares with.
19. The order in which the avoided labels are given never changes the plan, and nor does giving one twice.
20. No option's value is silently dropped.
21. Where everyone who asks for files has one priority, no set of two or three mirrors takes more drive time than its plain choice would under any order of its labels. README.md defines a set.
22. With several priorities, trying other orders of labels never adds more waiting to the finished plan than it saves in drive time. If it saves none, it adds none. That's measured against the yardstick, which README.md defines. The waiting is added up from the most urgent customers down to each priority but the least urgent.

With `--express`, rules 8 to 10, 12, 13, 21 and 22 hold within each round, as if its files were the whole restore. With `--avoid`, they only weigh the copies that rule 18 allows.

## Other rules
- A priority is a rank: 1 goes before 2, however many customers wait at 2.
- Without `--express`, urgency costs no extra cartridge changes. The fewest tapes are sought for the whole restore, and each is loaded once. Priority then decides among the copies on those tapes, and their order.
- The drives are alike. They share one set of timings, each reads every tape, and all tapes have one layout.
- Labels are ordered byte by byte, so A10 comes before A9, and Z before a.
- A tape that the plain or the light choice leaves with nothing to read isn't loaded.
- The restore begins with empty drives and a free arm, and ends with every cartridge back in its slot.
- Among customers of one priority, whoever has the least tape time left is served first, and in a tie, whoever is listed first. Each tape counts its reading and winding, and one fetch, load, unload and return, however many drives there are. At any priority but the least urgent, another order is used if it cuts their finish times, added up, even if one of them finishes later.
- The most urgent customers are those of the most urgent priority that's read, and only those for whom something is read.
- There are several priorities even if the less urgent customers only want files that the most urgent want too, or that are unavailable. A customer who asks for nothing doesn't count.
- Where other orders of labels would break rule 22, the whole yardstick is saved, so no set of mirrors keeps its other order. Where they add no waiting, they stay, even if the yardstick takes less drive time.
- A light choice that saves exactly as much waiting as it adds in drive time is read. One that saves no waiting isn't, whatever drive time it saves. A spare tape goes back on the same terms.
- Where it pays to put back any of several spare tapes, the light choice's are taken before the plan's own, and the one that saves the most waiting goes first.
- Spare tapes are weighed one at a time, and needn't go back together where no one of them pays by itself. `--express` serves a customer whom that keeps waiting.
- An express round's copies are those of a restore that has only its own customers' requests for its files. They take no account of which cartridges are in the drives, though the order of its passes does.
- An express customer's files include the unavailable ones, so requests for those are left out of the last round too.
- A lone customer in front in the last round only gets the best order of tapes if that round has several priorities of its own. Express customers who only ask for unavailable files don't count towards those. A larger P serves that customer.
- An avoided label is matched exactly. One that no row of the catalog has is bad input, but any row will do, even a damaged copy or one of a file that nobody requested. The message gives every such label.
- An avoided cartridge's rows are checked, and refused, like any others.
- If two drives eject at the same time, the one whose cartridge was fetched first is free first, however many passes each has had.
- The search for a tape's order has no limit on its work, even where it takes minutes.
- A second copy isn't loaded just to keep an idle drive busy.
- A file that several customers want is read once, at the most urgent of their priorities. A repeated request counts once.
- The same input always gives the same plan, on any number of cores.
- Labels, and names of files and customers, are matched and written exactly, even if a spreadsheet would take one for a formula.
- These are refused: a blank name, a customer who's listed twice, a request from one who isn't listed, a file that isn't UTF-8, one with no header or with two columns of a name that's used, and a copy that runs past the end of its tape.
- Among the copies of requested files, these are refused too: two with one number on one tape, tape labels that differ only by case, by surrounding spaces of any kind, by how an accent is encoded or by Unicode's default-ignorable characters, wherever they stand, and sizes that add up to 2^63 bytes. Offsets are trusted, even where copies overlap.
- A healthy copy is read even if a damaged one overlaps it, or if a file that nobody requested has its number on that tape.
- A name that isn't UTF-8 stops the restore, with its line, even if nobody requested that file.
- A timing is from 0 to 86,400 seconds, with at most three decimals, and the read speed is at least 1 MB a second. A CSV row is at most 1 MiB, and so is the library's file.
- The folder above `--out` has to exist. An empty `--out` is replaced by a new folder, so it can't be `.` or a link, and may lose permissions such as its group's right to write.
