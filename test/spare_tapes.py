#!/usr/bin/env python3
"""Plans 40,000 files, where lighter tapes hold copies that an urgent customer has no need of."""
from support.audit import plan_and_audit, plan_times
from support.library import ms
from support.planner import read_rows
from support.spare import SIZE, back_to_back, bulk, many_tapes


def three_tapes(place):
    """The clinic's files come after so many of the studio's on the busy tape."""
    busy = bulk("A1", 20_000)
    return back_to_back({
        "A1": busy[:place] + ["u", "v"] + busy[place:],
        "B1": ["u", "v"] + bulk("B1", 12_000),
        "C1": ["v"] + bulk("C1", 8_000),
    }, drives=1)


def main():
    driven, finish = plan_times("loaded-first", three_tapes(20_000))
    assert driven == (3, 42, 47) and finish["clinic"] == (0, 0, 28), (driven, finish)

    driven, finish = plan_times("kept-on-the-busy-tape", three_tapes(6_000))
    assert driven == (3, 42, 51) and finish["clinic"] == (0, 0, 28), (driven, finish)

    # The light tapes are all demoted. Beyond the limit of twenty, more of them don't add to the planning.
    seconds = {}
    for count in [20, 40, 200]:
        restore = many_tapes(count)
        seconds[count] = plan_and_audit(f"{count}-spare", restore).cpu_seconds
        finish = ms(read_rows(f"{count}-spare/finish-times.csv")[0]["finish"])
        loaded = restore.library.step("fetch") + restore.library.step("load")
        assert finish == loaded + (count + 1) * restore.library.read_time(SIZE), (count, finish)
    assert seconds[200] < 2.5 * seconds[40], seconds


if __name__ == "__main__":
    main()
