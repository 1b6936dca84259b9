# Reviews

## 2027-01-09, at 90198d1
One bug was found, and it wastes drive time. No run lost a file, gave a wrong time or crashed.

### Bug: with three copies and three priorities, two mirrors are both read nearly end to end
**Input.** Take the example's library, with one drive.
- A1, B1 and C1 each hold f1 to f40000, numbered 1 to 40000, each of 50,000,000 bytes, back to back from offset 0. The catalog lists A1, then B1, then C1, each by number.
- f100 is healthy only on A1, f200 only on B1 and f300 only on C1. Their other copies are damaged, and everything else is healthy.
- The clinic, at priority 1, wants f300. The museum, at 2, wants every even-numbered file but f100. The studio, at 3, wants them all. The requests are in that order, and by number for each customer.

**The right answer** takes about 1:53:00 of drive time, since one long pass and two single reads will do. README.md says that mirrors aren't both read end to end with several priorities, and the ticket in f88e113 asked for that waste to be mended.

**The program** reads 20,016 files from B1 in 105 minutes, and then 17,984 of those between them from A1 in 100 minutes. That adds 1:39:20 of drive time, and saves the museum 14 seconds. Four drives get the same drive time. All three rows below load the same tapes.

| | drive time | clinic | museum | studio |
|-|-:|-:|-:|-:|
| The input above | 3:31:50 | 0:01:24 | 1:52:57 | 3:34:19 |
| The catalog cut down to C1's healthy copies, f100 on A1 and f200 on B1 | 1:52:30 | 0:01:18 | 1:53:11 | 1:54:46 |
| The whole catalog, with the museum's and the studio's requests in the order (7919 × k mod 40000) + 1 | 1:52:30 | 0:01:18 | 1:53:11 | 1:54:46 |

### For the owner to decide
These break no promise, or none plainly, but each could hurt a user.
1. **Should a second `--requests` be refused?** With `--requests r1 --requests r2`, r1 is ignored. Its files are neither read nor listed as unavailable, there's no warning, and the exit code is 0. An operator who repeats `--avoid` may expect this to add up too.
2. **Should an invisible character make a different cartridge?** `T1` and `T1` followed by a zero-width space (U+200B), U+2060 or U+FEFF are planned as two tapes, in two drives at once. NOTES.md refuses labels that differ by "surrounding spaces of any kind", and a thin space is refused.
3. **Should `--avoid` accept a misspelling that only an unrequested row has?** Add the row `other,a00003,1,0,5,healthy` to the example's catalog, and give `--avoid a00003`. A00003 is loaded with no warning. If `other` were requested, the two spellings would be refused as one cartridge.
4. **Should a worn cartridge be loaded at all?** As NOTES.md's open question says, one that has a file's only healthy copy is loaded, with a warning and exit code 0. `--express` can also load one that isn't needed. Let W1 hold b and then a, and W2 hold a, each of 1 GB, and avoid both. The clinic, at 1, wants a, and the studio, at 2, wants b. The usual plan loads only W1, and `--express 1` loads both.
5. **Should less urgent files move to a mirror, to clear an urgent customer's tape?** Take `ONE_PAIR` in test/mirrors.py, with one drive. The studio, at 2, wants everything in order, and the clinic, at 1, wants f39900, which is healthy only on A1. The clinic finishes at 1:51:31. With the studio's files on B1 it finishes at 0:00:43, in the same drive time. The light choice only moves the clinic's own files, so its promise holds. `--express 1` also gives 0:00:43.

### What was tried
- 10,000 small drawn restores, with and without `--express` and `--avoid`, against a separate audit in Python. It checked the files, the arm, read and finish times, the warnings, rules 14, 16, 18 and 19, each round's copies and the order of the least urgent customers.
- 6,500 restores on mirrors, against the same restores with copies struck from the catalog. That led to the bug, and to question 5.
- About 400 shapes of 40,000 files, with up to 40,000 customers, thousands of tapes and a million catalog rows. The slowest took 15 s. Searches that cost nothing but winding took 60 s, which README.md warns of.
- Odd input: byte order marks, each kind of line ending, quotes and line breaks in names, files that are doubled, cut short or empty, the largest numbers, and repeated or malformed options.
- Saving through links, over an earlier plan, with no room to write, and six times at once into one folder.
