#!/usr/bin/env python3
"""Plans 40,000 files in several shapes with $PROGRAM, and audits the files that it writes."""
from support.audit import plan_and_audit
from support.shapes import shapes


def main():
    for name, restore in shapes():
        plan_and_audit(name, restore)


if __name__ == "__main__":
    main()
