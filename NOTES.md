# Notes

## Open questions
- **Is a priority a rank or a weight?** It's taken as a rank: 1 goes before 2, however many customers wait at 2.
- **May an urgent customer cost extra cartridge changes?** Taken as no. The fewest tapes are sought for the whole restore, and each is loaded once. Priority then decides among the copies on those tapes, and their order.
- **Do the drives differ?** Taken as no. They share one set of timings, each reads every tape, and all tapes have one layout.

## Rules that must always hold
1. Every requested file is read exactly once or listed as unavailable, and never both.
2. A file is only read from a healthy copy, and is only called unavailable if it has none.
3. A cartridge is never in two drives, and a drive never holds two cartridges.
4. The arm carries one cartridge at a time.
5. No tape's planned order is slower than reading its chosen files by number.
6. A customer is never given a finish time before their last file has been read.
7. No tape is loaded ahead of one that a more urgent customer is waiting for.
