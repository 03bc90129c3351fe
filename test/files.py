#!/usr/bin/env python3
"""Gives the built program what a simulated disk can't show well: links, permissions and odd names."""
import os

from harness import FIT, OUTPUTS, PICTURES, read, run, run_checks, succeed, write


def mode_of(path):
    return os.stat(path).st_mode & 0o777


def check_a_new_file_follows_the_umask():
    for command, out in OUTPUTS:
        succeed(f"{command} --out new_{out}")
        assert mode_of(f"new_{out}") == 0o644


def check_a_replaced_file_keeps_its_permissions_and_its_link():
    for command, out in OUTPUTS:
        expected, link = read(out), f"link_to_{out}"
        os.symlink(out, link)
        for name in (out, link):
            os.truncate(out, 30)
            os.chmod(out, 0o640)
            succeed(f"{command} --out {name}")
            assert read(out) == expected and mode_of(out) == 0o640
        assert os.path.islink(link)


def check_a_name_need_not_be_utf8():
    name = os.fsdecode(b"caf\xe9")
    for command, out in OUTPUTS:
        assert succeed(f"{command} --out {name}").stderr == b""
        assert read(name) == read(out)
        os.remove(name)


def check_a_name_that_can_only_be_a_folders_is_refused():
    for command, _ in OUTPUTS:
        for name in ("new/", "new/."):
            assert run(f"{command} --out {name}").returncode == 1 and not os.path.exists("new")


def check_a_missing_folder_is_reported():
    for command, out in OUTPUTS:
        result = run(f"{command} --out missing/{out}")
        assert result.returncode == 1 and result.stdout == b""
        assert result.stderr == f"relight: missing/{out}: no such file or folder\n".encode()


def check_no_name_replaces_a_photograph():
    photograph = "coin/coin07.ppm"
    original = read(photograph)
    os.symlink(photograph, "soft")
    os.link(photograph, "hard")
    for name in (photograph, "soft", "hard"):
        for command in ("show coin.rlt --light 0,45", FIT):
            assert run(f"{command} --out {name}").returncode == 1 and read(name) == original


def check_no_name_replaces_a_packed_file_with_a_picture():
    write("other.rlt", read("coin.rlt"))
    os.symlink("other.rlt", "soft.ppm")
    os.link("other.rlt", "hard.ppm")
    for name in ("other.rlt", "soft.ppm", "hard.ppm", "/dev/stdout", "/dev/fd/1"):
        with open("other.rlt", "r+b") as file:
            result = run(f"map coin.rlt --out {name}", stdout=file)
        assert result.returncode == 1 and b"replaced" in result.stderr, (name, result)
        assert read("other.rlt") == read("coin.rlt")


def check_no_name_lists_a_photograph_twice():
    lines = read("coin/lamps.lp").decode().splitlines()
    first = lines[1].split()[0]
    os.symlink(first, "coin/soft")
    os.link(f"coin/{first}", "coin/hard")
    for name in (os.path.abspath(f"coin/{first}"), "soft", "hard"):
        with open("twice.lp", "w") as file:
            print(*lines[:-1], " ".join([name, *lines[-1].split()[1:]]), sep="\n", file=file)
        for folder in ("coin", os.path.abspath("coin")):
            result = run(f"fit {folder} --lamps twice.lp --out twice.rlt")
            message = f"relight: {name}: it's listed twice, the first time as {first}\n"
            assert (result.returncode, result.stderr.decode()) == (1, message), result
            assert not os.path.exists("twice.rlt")


def check_a_run_that_fails_leaves_no_draft():
    with open("coin.rlt", "r+b") as file:
        file.seek(200)
        file.write(b"damage")
    before = sorted(os.listdir())
    for command, _ in PICTURES:
        assert run(f"{command} --out new.ppm").returncode == 1 and sorted(os.listdir()) == before


run_checks(globals())
