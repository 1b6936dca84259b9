# Notes

README.md defines the terms that these rules use.

## Rules that must always hold
1. A requested file that has a healthy copy, even on an avoided cartridge, is read exactly once, from a healthy copy. Any other is listed as unavailable, and isn't read.
2. However many passes it has, a cartridge is never in two drives. A drive never holds two cartridges, and the arm carries one at a time.
3. No pass's planned order is slower than reading its chosen files by number.
4. A customer's finish time is exactly the end of their last read, or empty if nothing is read for them.
5. No pass is given out, and no tape is loaded for it, ahead of one that a more urgent customer is waiting for.
6. Saving drive time never makes an urgent file wait for a tape that's loaded only for less urgent ones. A tape is only loaded before it's due to serve urgent customers sooner than the draft does.
7. If all requested files have one priority, a plan never takes more drive time than the plain choice among the tapes that it loads. If everyone who asks for files has one priority, nor does a set of two or three mirrors take more than its own plain choice would, under any order of its labels.
8. With several priorities, trying other orders of labels never adds more waiting to the yardstick than it saves in drive time. If it saves none, it adds none. That holds from the most urgent customers down to each priority but the least urgent.
9. With several priorities, the light choice never saves the most urgent customers more waiting than it adds in drive time. Nor does demoting one spare tape, in the plan or its light choice, where each of the two has at most 20 spare tapes.
10. Moving a file of a priority in between to a lighter tape never delays a more urgent customer.
11. With one drive, several priorities and one most urgent customer, no other order of their tapes, each read as planned, finishes them sooner. With `--express`, that holds of the first round, and an express one needn't have other priorities behind it.
12. With `--express`, each express priority's files are read in a round of their own, most urgent first, and all others in one last round. A tape has at most one pass in each round. The last round's passes, and their order, are those of the plan without `--express`, with every request for an express customer's files left out.
13. With `--express`, what less urgent customers ask for never changes an express customer's finish time.
14. A cartridge that's still in a drive stays there for its next pass. It's only put back to make room for a fetch, or once every pass has been given out.
15. A file is never read from an avoided cartridge if one that isn't avoided has a healthy copy, whatever that costs in tapes or time. That holds in every round, and in the plan that the summary compares with. Neither the order of the avoided labels nor giving one twice changes the plan.
16. No option's value is silently dropped.

With `--express`, rules 6 to 10 hold within each round, as if its files were the whole restore. With `--avoid`, they only weigh the copies that rule 15 allows.

## Other rules
### The library
- The drives are alike. They share one set of timings, each reads every tape, and all tapes have one layout.
- The restore begins with empty drives and a free arm, and ends with every cartridge back in its slot.
- If two drives eject at the same time, the one whose cartridge was fetched first is free first, however many passes each has had.

### The plan
- The same input always gives the same plan, on any number of cores.
- A priority is a rank: 1 goes before 2, however many customers wait at 2.
- Labels are ordered byte by byte, so A10 comes before A9, and Z before a.
- A tape with nothing left to read isn't loaded, and a second copy isn't loaded just to keep an idle drive busy.
- If two customers of one priority have as much tape time left, the one who's listed first is served first. Each tape counts its reading and winding, and one fetch, load, unload and return, however many drives there are. At any priority but the least urgent, another order is used if it cuts their finish times, added up, even if one of them finishes later.
- Other orders of labels stay where they add no waiting, even if the yardstick takes less drive time.
- A light choice that saves exactly as much waiting as it adds in drive time is read. One that saves no waiting isn't, whatever drive time it saves. A spare tape is demoted on the same terms.
- Where it pays to demote any of several spare tapes, the light choice's are taken before the plan's own, and the one that saves the most waiting goes first.

### Express rounds
- An express round's copies are those of a restore that has only its own customers' requests for its files. They take no account of which cartridges are in the drives, though the order of its passes does.
- An express customer's files include the unavailable ones, so requests for those are left out of the last round too. A customer who asks only for those doesn't count towards that round's priorities.

### Input and output
- A repeated request counts once.
- Labels, and names of files and customers, are matched and written exactly, even if a spreadsheet would take one for a formula.
- These are refused: a blank name, a customer who's listed twice, a request from one who isn't listed, a file that isn't UTF-8, one with no header or with two columns of a name that's used, and a copy that runs past the end of its tape. A name that isn't UTF-8 is refused, with its line, even if nobody requested that file.
- Among the copies of requested files, these are refused too: two with one number on one tape, tape labels that differ only by case, by surrounding spaces of any kind, by how an accent is encoded or by Unicode's default-ignorable characters, wherever they stand, and sizes that add up to 2^63 bytes.
- Offsets are trusted, even where copies overlap. A healthy copy is read even if a damaged one overlaps it, or if a file that nobody requested has its number on that tape.
- Any row of the catalog makes a label known to `--avoid`, even a damaged copy or one of a file that nobody requested. The message about unknown labels gives them all.
- A timing is from 0 to 86,400 seconds, with at most three decimals, and the read speed is at least 1 MB a second. A CSV row is at most 1 MiB, and so is the library's file.
- The folder above `--out` has to exist. An empty `--out` is replaced by a new folder, so it can't be `.` or a link, and may lose permissions such as its group's right to write.
