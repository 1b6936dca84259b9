# Reviews

## 2027-01-09, at 90198d1
One bug was found, and it wastes drive time. No run lost a file, gave a wrong time or crashed.

### Bug: with three copies and three priorities, two mirrors are both read nearly end to end
**Input.** Take the example's library, with one drive.
- A1, B1 and C1 each hold f1 to f40000, numbered 1 to 40000, each of 50,000,000 bytes, back to back from offset 0. The catalog lists A1, then B1, then C1, each by number.
- f100 is healthy only on A1, f200 only on B1 and f300 only on C1. Their other copies are damaged, and everything else is healthy.
- The clinic, at priority 1, wants f300. The museum, at 2, wants every even-numbered file but f100. The studio, at 3, wants them all. The requests are in that order, and by number for each customer.

**The right answer** takes about 1:53:00 of drive time, since one long pass and two single reads will do. README.md says that mirrors aren't both read end to end with several priorities, and the ticket in f88e113 asked for that waste to be mended.

**The program** reads 20,016 files from B1 in 105 minutes, and then 17,984 of those between them from A1 in 100 minutes. That adds 1:39:20 of drive time, and saves the museum 14 seconds. Four drives get the same drive time. All three rows below load the same tapes.

| | drive time | clinic | museum | studio |
|-|-:|-:|-:|-:|
| The input above | 3:31:50 | 0:01:24 | 1:52:57 | 3:34:19 |
| The catalog cut down to C1's healthy copies, f100 on A1 and f200 on B1 | 1:52:30 | 0:01:18 | 1:53:11 | 1:54:46 |
| The whole catalog, with the museum's and the studio's requests in the order (7919 × k mod 40000) + 1 | 1:52:30 | 0:01:18 | 1:53:11 | 1:54:46 |

### For the owner to decide
These break no promise, or none plainly, but each could hurt a user.
1. **Should a second `--requests` be refused?** With `--requests r1 --requests r2`, r1 is ignored. Its files are neither read nor listed as unavailable, there's no warning, and the exit code is 0. An operator who repeats `--avoid` may expect this to add up too.
2. **Should an invisible character make a different cartridge?** `T1` and `T1` followed by a zero-width space (U+200B), U+2060 or U+FEFF are planned as two tapes, in two drives at once. NOTES.md refuses labels that differ by "surrounding spaces of any kind", and a thin space is refused.
3. **Should `--avoid` accept a misspelling that only an unrequested row has?** Add the row `other,a00003,1,0,5,healthy` to the example's catalog, and give `--avoid a00003`. A00003 is loaded with no warning. If `other` were requested, the two spellings would be refused as one cartridge.
4. **Should a worn cartridge be loaded at all?** As NOTES.md's open question says, one that has a file's only healthy copy is loaded, with a warning and exit code 0. `--express` can also load one that isn't needed. Let W1 hold b and then a, and W2 hold a, each of 1 GB, and avoid both. The clinic, at 1, wants a, and the studio, at 2, wants b. The usual plan loads only W1, and `--express 1` loads both.
5. **Should less urgent files move to a mirror, to clear an urgent customer's tape?** Take `ONE_PAIR` in test/mirrors.py, with one drive. The studio, at 2, wants everything in order, and the clinic, at 1, wants f39900, which is healthy only on A1. The clinic finishes at 1:51:31. With the studio's files on B1 it finishes at 0:00:43, in the same drive time. The light choice only moves the clinic's own files, so its promise holds. `--express 1` also gives 0:00:43.

### What was tried
- 10,000 small drawn restores, with and without `--express` and `--avoid`, against a separate audit in Python. It checked the files, the arm, read and finish times, the warnings, rules 14, 16, 18 and 19, each round's copies and the order of the least urgent customers.
- 6,500 restores on mirrors, against the same restores with copies struck from the catalog. That led to the bug, and to question 5.
- About 400 shapes of 40,000 files, with up to 40,000 customers, thousands of tapes and a million catalog rows. The slowest took 15 s. Searches that cost nothing but winding took 60 s, which README.md warns of.
- Odd input: byte order marks, each kind of line ending, quotes and line breaks in names, files that are doubled, cut short or empty, the largest numbers, and repeated or malformed options.
- Saving through links, over an earlier plan, with no room to write, and six times at once into one folder.

## 2027-01-09, a second review, at e183d01
One more bug was found. It wastes drive time as the one above does, but takes only two copies and one customer, and can keep an urgent customer waiting too. No run crashed.

### Bug: a pair of mirrors is read end to end twice, if the worn one's label comes first
**Input.** Take the example's library, with one drive.
- A1 and B1 each hold f1 to f40000, numbered 1 to 40000, each of 50,000,000 bytes, back to back from offset 0. The catalog lists A1 and then B1, each by number.
- On A1, every 20th copy is damaged (f20, f40 and so on). On B1, only f7 is. Everything else is healthy.
- The studio, at priority 2, wants them all, in order. The clinic, at 1, wants f7 and f20, and its requests come first.

**The right answer** takes 1:51:25 of drive time, and finishes the clinic at 0:01:36. It reads f7 from A1, and the rest in one pass over B1. README.md says that mirrors aren't both read end to end with several priorities, and only names three copies as an exception. The ticket in f88e113 complained of just this: listing the mirror's copies makes the restore much slower than ignoring them.

**The program** reads 36,082 files from A1 and 3,918 from B1, which nearly doubles the drive time, and nobody gains by it. Every row below loads the same two tapes.

| | drive time | clinic | studio |
|-|-:|-:|-:|
| The input above | 3:37:04 | 1:47:27 | 3:38:32 |
| The same, with A1 renamed C1 | 1:51:25 | 0:01:36 | 1:52:53 |
| The catalog cut down to B1's healthy copies and f7 on A1 | 1:51:25 | 0:01:36 | 1:52:53 |
| Without the clinic | 3:37:04 | | 3:38:32 |
| Without the clinic, and with A1 renamed C1 | 1:51:25 | | 1:52:50 |

- Four drives get the same drive time. `--avoid A1` gets the right answer, but nothing tells the operator to try it.
- Rule 8 doesn't catch the rows without the clinic, since the plain choice also reads both tapes end to end.
- The damage needn't be regular. With 2,000 copies drawn at random on A1 and 5 on B1, four draws each took about 3:08:00 for the studio alone, where the cut-down catalog took under 1:55:00.
- With less damage, the studio alone takes 3:10:08 for every 50th copy and 2:30:51 for every 100th, against the same 1:51:25.

### For the owner to decide
Each takes the example's library, with one drive, and healthy copies. The numbers go on from the last review's.

6. **Should a priority in between have its files moved forward on a more urgent customer's tape?** T1 holds f1 to f40000, each of 100,000,000 bytes, back to back from offset 0. The studio, at 3, wants every 20th, and the museum, at 2, wants f39990. The museum finishes at 0:00:36. Now let the clinic, at 1, want f1. It finishes at 0:00:28, and the museum at 3:24:13, four seconds ahead of the studio. With the museum at 1 as well, they finish at 0:00:28 and 0:00:36, in less drive time. Step 5 in README.md reads as if the museum's file would move, and `--express 2` gives it 0:00:39.
7. **Should "the least tape time left" count the changes of cartridge?** The archive wants a file of 1 MB from each of 100 tapes, and the clinic wants one of 100 GB from another, all at offset 0. Both are at priority 1. The archive goes first and finishes at 1:45:15, and the clinic at 1:51:51. The other way round, the clinic would finish at 0:06:01 and the archive at 1:51:49. The search for a better order hardly helps: the clinic gets 1:35:59 with `--express 1`, and 1:44:27 with a less urgent customer added. README.md says that it can miss the best order, and here it already does with 60 tapes and 60 GB.

### What was tried
- 400 pairs of mirrors with 10,000 files, uneven damage and up to three priorities, each against the catalog cut down to either tape. That led to the bug.
- 51 catalogs of 40,000 files with a known set of tapes that holds them all: two to four pools, each of 20 to 2,500 tapes. The plan never loaded more than one pool has.
- Folders of small files scattered over a tape, against the same folders as single files. The folders took up to 31% more drive time, and always less than by number.
- 117 more restores of 40,000 files, with up to six pools, files twice on one tape, a million requests, `--express` and `--avoid`. The slowest took 17 s. The same files on 52 tapes took 26 s.
- Ragged rows, stray quotes, other spellings of numbers and health, a repeated key in the library, input from pipes, and the program's own output as input. Each was read rightly or refused.
- 16 runs signalled while saving, by SIGKILL, SIGTERM or SIGINT. Each left a whole plan or none, and the next run cleared up. One core gave the same plan as four.
