#!/usr/bin/env python3
"""Runs the built program among real links and subfolders, and checks what it reads and writes."""
import concurrent.futures
import os
import pathlib
import shutil
import subprocess
import tempfile
import unittest

PROGRAM, HOME = os.environ["PROGRAM"], os.getcwd()
HEADER = "entity,time,spend\n"
SNAPSHOT = f"{HEADER}ann,2026-03-01T00:00:00Z,1\n"
NEWER = f"{HEADER}ann,2026-03-02T00:00:00Z,2\n"
LABELS = "entity,time\nann,2026-03-09T00:00:00Z\n"


def write(path, text):
    pathlib.Path(path).parent.mkdir(parents=True, exist_ok=True)
    pathlib.Path(path).write_text(text)


def all_files():
    return {path: path.read_bytes() for path in pathlib.Path().rglob("*") if path.is_file()}


def bridge(snapshots="snapshots", out="training.csv", stdout=subprocess.PIPE, options=(), labels="labels.csv", stdin=None):
    command = [PROGRAM, "--snapshots", snapshots, "--labels", labels, "--out", out, *options]
    return subprocess.run(command, stdin=stdin, stdout=stdout, stderr=subprocess.PIPE, text=True, timeout=60)


def bridge_during(change, options=()):
    """Calls `change` while the bridge is reading its labels, which come through a pipe to hold it there."""
    os.rename("labels.csv", "labels.kept")
    os.mkfifo("labels.csv")
    with concurrent.futures.ThreadPoolExecutor() as pool:
        run = pool.submit(bridge, options=options)
        with open("labels.csv", "w") as pipe:
            os.rename("labels.kept", "labels.csv")
            change()
            pipe.write(LABELS)
        return run.result()


class Case(unittest.TestCase):
    def setUp(self):
        os.chdir(tempfile.mkdtemp(dir=HOME))
        write("snapshots/1.csv", SNAPSHOT)
        write("labels.csv", LABELS)

    def assert_spend(self, spend, snapshots="snapshots", out="training.csv"):
        result = bridge(snapshots, out)
        self.assertEqual((result.returncode, result.stderr), (0, ""))
        self.assertEqual(pathlib.Path(out).read_text().rpartition(",")[2], f"{spend}\n")

    def assert_refused(self, message, **options):
        before = all_files()
        result = bridge(**options)
        self.assertEqual((result.returncode, result.stderr), (1, f"bridge: {message}\n"))
        self.assertEqual(all_files(), before)


class Snapshots(Case):
    def test_subfolders_are_ignored_whatever_their_names(self):
        write("snapshots/old/2.csv", NEWER)
        write("snapshots/export.csv/2.csv", NEWER)
        os.symlink("old", "snapshots/linked.csv")
        self.assert_spend(1)

    def test_a_folder_with_only_subfolders_has_no_snapshots(self):
        write("nested/export.csv/1.csv", SNAPSHOT)
        self.assert_refused("nested: there are no .csv files in it", snapshots="nested")

    def test_a_link_inside_the_folder_is_followed(self):
        write("snapshots/old/2.csv", NEWER)
        os.symlink("old/2.csv", "snapshots/2.csv")
        self.assert_spend(2)

    def test_the_folder_itself_can_be_a_link(self):
        os.symlink("snapshots", "current")
        self.assert_spend(1, snapshots="current")

    def test_a_link_that_leads_out_is_refused(self):
        write("private.csv", NEWER)
        write("snapshots.old/2.csv", NEWER)
        os.symlink("..", "snapshots/up")
        targets = ["../private.csv", os.path.abspath("private.csv"), "up/private.csv", "../snapshots.old/2.csv"]

        # The sandbox lets the module read the system's programs, so it wouldn't stop the last one.
        for target in [*targets, "../snapshots.old", "../missing.csv", shutil.which("sh")]:
            os.symlink(target, "snapshots/2.csv")
            with self.subTest(target):
                self.assert_refused("snapshots/2.csv: it's a link that leads out of the folder")
            os.remove("snapshots/2.csv")

    def test_a_broken_link_is_not_skipped(self):
        os.symlink("missing", "snapshots/2.csv")
        self.assert_refused("snapshots/2.csv: No such file or directory")

    def test_a_named_pipe_is_refused_and_not_waited_for(self):
        os.mkfifo("snapshots/2.csv")
        self.assert_refused("snapshots/2.csv: it isn't a regular file")


class FolderNames(Case):
    REFUSAL = "the snapshot folder's name has a line break in it, so the feature server can't be given it"

    def test_a_name_that_is_not_utf_8_works(self):
        os.rename("snapshots", b"caf\xe9")
        self.assert_spend(1, snapshots=b"caf\xe9")

    def test_a_line_break_is_refused_for_what_it_is_but_can_be_behind_a_link(self):
        os.rename("snapshots", "a\nb")
        self.assert_refused(self.REFUSAL, snapshots="a\nb")
        os.symlink("a\nb", "link")
        self.assert_spend(1, snapshots="link")

    def test_any_name_gives_that_folder_s_rows_or_the_true_reason(self):
        # Every byte, and then characters that Stet or Python could take for the stand-in for a bad one.
        parts = [bytes([byte]) for byte in range(1, 256) if byte != ord("/")]
        parts += [char.encode(errors="surrogatepass") for char in "é\u2028\ufffd\udce9\U0010fe41\U0010fee9\U0010feff"]
        folders = [b"a" + part for part in parts] + [b"b" + part + b"/s" for part in [b"\n", b"\xe9"]]
        for number, folder in enumerate(folders):
            write(f"{os.fsdecode(folder)}/1.csv", f"{HEADER}ann,2026-03-01T00:00:00Z,{number}\n")

        for number, folder in enumerate(folders):
            with self.subTest(folder):
                if b"\n" in folder:
                    self.assert_refused(self.REFUSAL, snapshots=folder)
                else:
                    self.assert_spend(number, snapshots=folder)


class Labels(Case):
    REFUSAL = "--labels is one of the snapshots, so each label would be joined to itself"
    ANSWERS = "entity,time,churned\nann,2026-03-02T00:00:00Z,yes\n"

    def test_they_cannot_be_in_a_table(self):
        write("snapshots/orders/a.csv", SNAPSHOT)
        write("snapshots/t/feb.csv", "entity,time,churned\nann,2026-02-01T00:00:00Z,no\n")
        write("snapshots/t/l.csv", self.ANSWERS)
        options = ["--table", "orders", "--table", "t", "--report", "report.txt"]
        self.assert_refused(f"t: {self.REFUSAL}", labels="snapshots/t/l.csv", options=options)

    def test_they_cannot_be_in_the_snapshot_folder(self):
        write("snapshots/1.csv", "entity,time\nann,2026-03-01T00:00:00Z\n")
        write("snapshots/L.CSV", LABELS)
        self.assert_refused(self.REFUSAL, labels="./snapshots/../snapshots/L.CSV")

    def test_they_cannot_be_a_snapshot_by_way_of_a_link(self):
        write("snapshots/t/.kept", self.ANSWERS)
        os.symlink(".kept", "snapshots/t/l.csv")
        os.symlink("t", "snapshots/u")
        os.symlink("snapshots/t/l.csv", "soft")
        os.link("snapshots/t/.kept", "hard")
        for labels in ["snapshots/t/.kept", "snapshots/u/l.csv", "soft", "hard", "/dev/stdin"]:
            for folder, options, prefix in [("snapshots/t", [], ""), ("snapshots", ["--table", "u"], "u: ")]:
                with self.subTest(labels, folder=folder), open("hard") as stdin:
                    self.assert_refused(prefix + self.REFUSAL, snapshots=folder, labels=labels, stdin=stdin, options=options)

    def test_they_can_be_beside_the_snapshots_or_have_the_name_of_one(self):
        os.renames("snapshots/1.csv", "snapshots/t/l.csv")
        for name in ["l.csv", "t/l.txt"]:
            write(f"snapshots/{name}", self.ANSWERS)
            result = bridge(labels=f"snapshots/{name}", options=["--table", "t"])
            report = f"warning: {name} is in the snapshot folder, but wasn't read\nt: 1 label: 1 found, 0 missing\n"
            self.assertEqual((result.returncode, result.stdout, result.stderr), (0, report, ""))
            os.remove(f"snapshots/{name}")


class Output(Case):
    def test_it_cannot_be_a_link_to_the_labels(self):
        os.symlink("labels.csv", "soft.csv")
        os.link("labels.csv", "hard.csv")
        for out in ["soft.csv", "hard.csv"]:
            self.assert_refused("--out would overwrite the labels", out=out)

    def test_it_cannot_lead_into_the_snapshot_folder(self):
        os.symlink("snapshots", "folder")
        os.symlink("snapshots/1.csv", "to_old.csv")
        os.symlink("snapshots/2.csv", "to_new.csv")
        os.symlink("to_new.csv", "to_link.csv")
        for out in ["folder/2.csv", "to_old.csv", "to_new.csv", "to_link.csv"]:
            with self.subTest(out):
                self.assert_refused("--out is inside the snapshot folder", out=out)
        self.assert_refused("--out is inside the snapshot folder", snapshots="folder", out="snapshots/2.csv")

    def test_it_cannot_become_a_link_to_an_input_during_the_run(self):
        for target, message in [
            ("labels.csv", "--out would overwrite the labels"),
            ("snapshots/1.csv", "--out is inside the snapshot folder"),
            ("snapshots/2.csv", "--out is inside the snapshot folder"),
        ]:
            with self.subTest(target):
                self.setUp()
                before = all_files()
                result = bridge_during(lambda: os.symlink(target, "training.csv"))
                self.assertEqual((result.returncode, result.stderr), (1, f"bridge: {message}\n"))
                os.remove("training.csv")
                self.assertEqual(all_files(), before)

    def test_the_report_file_cannot_become_a_link_to_another_file_during_the_run(self):
        for target, message in [
            ("labels.csv", "--report would overwrite the labels"),
            ("snapshots/1.csv", "--report is inside the snapshot folder"),
            ("training.csv", "--report would overwrite the training file"),
        ]:
            with self.subTest(target):
                self.setUp()
                before = all_files()
                result = bridge_during(lambda: os.symlink(target, "report.txt"), ["--report", "report.txt"])
                self.assertEqual((result.returncode, result.stderr), (1, f"bridge: {message}\n"))
                os.remove("report.txt")
                self.assertEqual(all_files(), before)

    def test_it_cannot_be_where_the_report_goes(self):
        refusal = (1, "bridge: --out is standard output, where the report goes\n")
        os.symlink("/dev/stdout", "link.csv")
        for out in ["/dev/stdout", "/dev/fd/1", "link.csv"]:
            with self.subTest(f"{out}, piped"):
                result = bridge(out=out)
                self.assertEqual((result.returncode, result.stderr, result.stdout), (*refusal, ""))

        for out in ["/dev/stdout", "/dev/fd/1", "link.csv", "printed.csv"]:
            with self.subTest(f"{out}, redirected"), open("printed.csv", "w") as file:
                result = bridge(out=out, stdout=file)
                self.assertEqual((result.returncode, result.stderr, os.path.getsize("printed.csv")), (*refusal, 0))

    def test_it_can_be_thrown_away_with_or_without_the_report(self):
        self.assertEqual(bridge(out=os.devnull).stdout, "1 label: 1 found, 0 missing\n")
        result = bridge(out=os.devnull, stdout=subprocess.DEVNULL)
        self.assertEqual((result.returncode, result.stderr), (0, ""))

    def test_it_can_lead_somewhere_else(self):
        os.mkdir("snapshots.out")
        os.symlink("snapshots.out/new.csv", "training.csv")
        self.assert_spend(1)
        self.assertTrue(os.path.isfile("snapshots.out/new.csv"))

    def test_a_hard_link_to_a_snapshot_is_replaced_and_not_written_through(self):
        os.link("snapshots/1.csv", "training.csv")
        self.assertEqual(bridge().returncode, 0)  # The runtime warns that the file had another name.
        self.assertIn(",found,", pathlib.Path("training.csv").read_text())
        self.assertEqual(pathlib.Path("snapshots/1.csv").read_text(), SNAPSHOT)

    def test_it_stays_if_the_report_cannot_be_printed(self):
        reader, writer = os.pipe()
        os.close(reader)
        with open(writer, "w") as closed_pipe:
            self.assertEqual(bridge(stdout=closed_pipe).returncode, 1)
        self.assertTrue(pathlib.Path("training.csv").read_text().endswith(",found,2026-03-01T00:00:00Z,1\n"))


unittest.main()
