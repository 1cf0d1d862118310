#!/usr/bin/env python3
"""Runs the built program on a folder that is itself the table, and checks how it matches up the files' contents."""
import unittest

from support import BridgeTest, bridge, read, start_with

SNAPSHOT = "entity,time,n\nann,2026-03-01T00:00:00Z,3\n"


class Snapshots(BridgeTest):
    def test_a_row_can_be_repeated_in_another_spelling_and_an_empty_cell_stays_empty(self):
        start_with({
            "s/a.csv": "entity,time,x,y\nann,2026-03-01T00:00:00Z,1,2\n",
            "s/b.csv": "y,time,x,entity\n2,2026-03-01 05:30:00+0530,1,ann\n5,2026-03-07T19:00:00-05,,ann\n",
            "l.csv": "entity,time\nann,2026-03-02T00:00:00Z\nann,2026-03-09T00:00:00Z\n",
        })
        self.assertEqual(bridge(), (0, "2 labels: 2 found, 0 missing\n", ""))
        self.assertEqual(
            read("o.csv"),
            "entity,time,feature_status,feature_time,x,y\n"
            "ann,2026-03-02T00:00:00Z,found,2026-03-01T00:00:00Z,1,2\n"
            "ann,2026-03-09T00:00:00Z,found,2026-03-08T00:00:00Z,,5\n",
        )

    def test_a_later_snapshot_cannot_add_a_feature(self):
        start_with({
            "s/a.csv": SNAPSHOT,
            "s/b.csv": "entity,time,n,spend\nann,2026-03-08T00:00:00Z,4,9.50\n",
            "l.csv": "entity,time\nann,2026-03-10T00:00:00Z\n",
        })
        self.assert_refused("", 1, "s/b.csv: line 1: its features are ['n', 'spend'], but earlier snapshots have ['n']")


class Labels(BridgeTest):
    def test_entities_match_exactly_and_the_report_gives_each_label_s_own_line(self):
        start_with({
            "s/a.csv": SNAPSHOT,
            "l.csv": 'entity,time,note\nann,2026-03-10T00:00:00Z,"two\nlines"\n\n'
            "Ann,2026-03-10T01:00:00+01:00,\nann ,2026-03-10T00:00:00.50Z,\n",
        })
        report = (
            "line 5: no feature for Ann at or before 2026-03-10T00:00:00Z\n"
            "line 6: no feature for ann  at or before 2026-03-10T00:00:00.5Z\n"
            "3 labels: 1 found, 2 missing\n"
        )
        self.assertEqual(bridge(), (0, report, ""))


unittest.main()
