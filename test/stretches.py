#!/usr/bin/env python3
"""Plans 40,000 of 200,000 mirrored files, with each customer's from one stretch of the archive.

Nearly every tape then has files of every priority, so other choices of copies take long to time.
"""
from support.archive import archive, restore_from
from support.audit import plan_and_audit


def main():
    catalog = archive(pairs=9)
    one, five, fifty = (
        plan_and_audit(f"{levels}-priorities", restore_from(catalog, customers, levels)).cpu_seconds
        for customers, levels in [(50, 1), (50, 5), (500, 50)]
    )

    # These are about 5 and 9 times on any machine. slow/speed.py has the limits in seconds.
    assert five < 8 * one and fifty < 14 * one, (one, five, fifty)


if __name__ == "__main__":
    main()
