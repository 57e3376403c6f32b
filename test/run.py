#!/usr/bin/env python3
"""Tries the built server at its largest sizes, with many clients, full memory and old data.

Each function that's marked `@check` runs in an empty folder of its own, so none relies on another.
"""
import contextlib
import os
import re
import socket
import subprocess
import tarfile
import tempfile
import time
from concurrent.futures import ThreadPoolExecutor

HERE = os.path.dirname(os.path.abspath(__file__))
PROGRAM = os.path.abspath(os.environ["PROGRAM"])
PORT = int(os.environ["PORT"])

# These are README.md's limits.
MAX_STEPS = 1_000
MAX_PHRASES = 10_000
MAX_SOUNDS = 64  # in a step or a rhythm
MAX_MOVES = 5_000  # in a phrase, if each is a rest or has one sound
MAX_LINE = 8_192
MAX_NAME = 40

SOUND = "s" * MAX_NAME

# These two lengths take a lot of room to write. The denominator is the finest division of the beat
# (`beat` in src/beats.stet), and neither numerator shares a factor with it, so the server can't
# shorten them. Each is about 1/578 beat, so a phrase of them stays under the limit on beats.
QUICKER = "1000000000001/577614211574400"
SLOWER = "1000000000003/577614211574400"

OK_OR_FULL = ("OK", "ERR storage:")
MEMORY_IS_FULL = "ERR storage: there isn't enough memory for that, so erase some phrases\n"

CHECKS = []


def check(*cases):
    """Has the function run once with each case's arguments, or once with none."""

    def register(function):
        CHECKS.extend((function, case) for case in cases or [{}])
        return function

    return register


def run_checks():
    top = os.getcwd()
    for function, case in CHECKS:
        title = " ".join([function.__name__, *(f"{key}={value}" for key, value in case.items())])
        print(f"{title}: begun", flush=True)
        began = time.monotonic()
        with tempfile.TemporaryDirectory(dir=top) as folder:
            os.chdir(folder)
            function(**case)
        print(f"{title}: passed in {time.monotonic() - began:.1f} s", flush=True)


@contextlib.contextmanager
def running_server(**settings):
    """Runs the server on the folder `data`, and kills it afterward."""
    server = subprocess.Popen(
        [PROGRAM, "--port", str(PORT), "--data", "data"],
        stdout=subprocess.PIPE,
        env={**os.environ, **settings},
    )
    try:
        assert server.stdout.readline().startswith(b"listening")
        yield server
    finally:
        server.kill()
        server.wait()


def stop(server):
    server.terminate()
    assert server.wait(20) == 0


@contextlib.contextmanager
def running_and_then_reopened():
    """Whatever the check leaves in the notebook has to be there after a kill and a restart."""

    def listings():
        client = Client()
        return [client.say(line) for line in ["steps", "phrases", "show long"]]

    with running_server():
        yield
        before = listings()
    with running_server() as restarted:
        assert listings() == before
        stop(restarted)


class Client:
    def __init__(self):
        self.socket = socket.create_connection(("127.0.0.1", PORT), timeout=60)
        self.lines = self.socket.makefile("r")
        self.read_reply()

    def read_reply(self):
        reply = [self.lines.readline()]
        while reply[-1].startswith("  "):
            reply.append(self.lines.readline())
        return reply

    def say(self, line, expected="OK"):
        self.socket.sendall(f"{line}\n".encode())
        reply = self.read_reply()
        assert reply[-1].startswith(expected), f"{line[:60]} gave {reply[-1]!r}"
        return reply

    def paste(self, lines):
        """Sends the lines together, and returns the last line of each one's reply."""
        self.socket.sendall("".join(f"{line}\n" for line in lines).encode())
        return [self.read_reply()[-1] for _ in lines]

    def fits(self, line):
        return self.say(line, OK_OR_FULL)[-1].startswith("OK")


# ## README.md


@check()
@running_server()
def the_readme_session_runs_as_shown():
    with open(os.path.join(HERE, "..", "README.md")) as readme:
        exchanges = re.findall(r"^    > (.*)\n((?:    [^>].*\n)+)", readme.read(), re.MULTILINE)
    assert exchanges
    client = Client()
    for line, shown in exchanges:
        reply = client.say(line, ("OK", "ERR"))
        assert "".join(f"    {part}" for part in reply) == shown, (line, reply)


# ## Odd input


@check()
@running_server()
def a_web_page_runs_nothing():
    browser = Client()
    with contextlib.suppress(ConnectionError):
        browser.socket.sendall(b"POST / HTTP/1.1\r\nHost: a\r\n\r\nrecord posted L\n")
        browser.lines.read()
    Client().say("show posted", "ERR missing")


def piped(script):
    """Returns the last line of each reply, to a client that sends this and then ends its input."""
    client = Client()
    client.socket.sendall(script.encode())
    client.socket.shutdown(socket.SHUT_WR)
    return [line for line in client.lines if not line.startswith("  ")]


@check()
@running_server()
def a_file_with_no_final_newline():
    replies = piped("record sketch L\nrest 1\nrest 2")
    assert len(replies) == 3 and replies[2].startswith("ERR unfinished:"), replies
    Client().say("show sketch", "OK sketch: 1 beat ")


@check()
@running_server()
def input_that_ends_anywhere():
    """Each line that was begun gets one reply, and no part of a line is run as if it were whole."""
    script = "rest 1/32\r\n \nrest 12\nundo\n"
    for size in range(len(script) + 1):
        *whole, rest = script[:size].split("\n")
        commands = [line for line in whole if line.strip()]
        replies = piped(f"record cut-{size} L\n{script[:size]}")[1:]
        expected = ["OK"] * len(commands) + (["ERR"] if rest.strip() else [])
        assert [reply.split()[0] for reply in replies] == expected, (script[:size], replies)
        length = ["0", "1/32", "12 1/32", "1/32"][len(commands)]
        Client().say(f"show cut-{size}", f"OK cut-{size}: {length} beat")


# ## The largest sizes


def long_name(number):
    return str(number).zfill(MAX_NAME)


def define_the_most_steps(client, definition):
    for i in range(MAX_STEPS):
        client.say(f"define {long_name(i)} {definition}")


def enter_many(client, move, times):
    per_line = MAX_LINE // len(f"{move} ")
    for done in range(0, times, per_line):
        client.say(f"{move} " * min(per_line, times - done))


def rows(reply):
    """A reply's lines that list a move."""
    return [line for line in reply[:-1] if not line.startswith("  took out ")]


def position_of(row):
    return row.split()[0]


def moves_taken_out(reply):
    """Each move is two words, unless it's marked as old."""
    return len(reply[0].removeprefix("  took out ").split()) / 2


def record_long_and_its_image(client):
    """Records `long`, with the most moves that a phrase can have, and mirrors it as `image`."""
    client.say(f"define {SOUND} any -> same {SOUND}:30/31")
    client.say("record part L")
    enter_many(client, f"R {SOUND}", MAX_MOVES // 40)
    client.say("record long L")
    for _ in range(40):
        client.say("add part")
    client.say("rest 1", "ERR limit")
    client.say("undo")
    client.say(f"L {SOUND}")
    client.say("mirror long as image")
    client.say(f"forget {SOUND}")  # That leaves room for the most steps.


@check()
@running_and_then_reopened()
def largest_phrase():
    client = Client()
    record_long_and_its_image(client)
    listed = rows(client.say("show long"))
    assert len(listed) == MAX_MOVES
    assert rows(client.say("mirror image as again")) == listed


@check()
@running_and_then_reopened()
def largest_changes():
    """The most moves slide, the most that a line holds go in, and then all are taken out."""
    client = Client()
    record_long_and_its_image(client)
    client.say("mirror image as changed")
    client.say("record changed")
    original = client.say("show long")
    client.say("replace 1:1 with rest 1/2 rest 1/2", "ERR limit")
    assert len(rows(client.say("replace 1:1 with rest 1/7"))) == MAX_MOVES

    # After this cut there's room for one more move, so the rests replace one fewer than themselves.
    listed = rows(client.say("cut 1:1"))
    rests = (MAX_LINE - len("replace 1:1 to 999:1+30/31 with")) // len(" rest 1")
    last = position_of(listed[rests - 2])
    reply = client.say(f"replace 1:1 to {last} with" + " rest 1" * rests)
    assert len(rows(reply)) == MAX_MOVES and reply[0].count(SOUND) == rests - 1

    reply = client.say(f"cut 1:1 to {position_of(rows(reply)[-1])}", "OK changed: on L at count 1,")
    assert moves_taken_out(reply) == MAX_MOVES and not rows(reply)
    client.say(f"cut {'9' * 8000}:1", "ERR missing")
    assert client.say("show long") == original


@check()
@running_and_then_reopened()
def largest_searches():
    """Every step fits everywhere: first with the most sounds, and then with the most choices."""
    client = Client()
    record_long_and_its_image(client)
    client.say("bridge long to image")
    for sounds in [MAX_SOUNDS, 1]:
        define_the_most_steps(client, "any -> standing" + f" {SOUND}:1/3" * sounds)
        client.say("define extra any -> same tap:1", "ERR limit")
        client.say("steps", "OK 1,000 steps")
        client.say("rhythm" + " 1/3" * MAX_SOUNDS, "OK offers 1 to 5 of the shortest 50")
        client.say(f"keep 50 as bridge-{sounds}")
    longest_rhythm = "rhythm" + " 78" * 63 + " 86"  # That's 64 sounds in 5,000 beats.
    client.say(longest_rhythm, "OK offers 1 to 5 of the shortest 50, filling 5000")


@check()
@running_and_then_reopened()
def largest_searches_with_ranges():
    """Every step fits everywhere once it's retimed, and she leaves out as many as a line holds."""
    client = Client()
    record_long_and_its_image(client)
    client.say("bridge long to image")
    rhythm = "rhythm" + " 1/3 2/3" * (MAX_SOUNDS // 2)
    left_out = (MAX_LINE - len(f"{rhythm} without")) // (1 + MAX_NAME)
    names = " ".join(long_name(i) for i in range(left_out))
    for sounds, first_foot in [(MAX_SOUNDS, "R"), (MAX_SOUNDS // 2, "L"), (1, "L")]:
        own = f" {SOUND}:1" * sounds
        define_the_most_steps(client, f"any -> standing{own} range 1/4 to 5000")
        client.say(rhythm, "OK offers 1 to 5 of the shortest 50")
        offers = client.say(f"{rhythm} without {names}", "OK offers 1 to 5 of the shortest 50")
        assert offers[0].startswith(f"  1. {first_foot} {long_name(left_out)}:1/3"), offers[0]
        client.say(f"keep 50 as retimed-{sounds}")
    client.say("record retimed-1")
    client.say(f"R {long_name(0)}:" + ",".join(["1"] * 4000), "ERR range")


@check()
@running_and_then_reopened()
def many_clients_fill_the_notebook():
    client = Client()
    record_long_and_its_image(client)
    define_the_most_steps(client, f"any -> standing {SOUND}:1 range 1/4 to 5000")
    room = MAX_PHRASES - len(client.say("phrases")[:-1])

    def record_share(first):
        writer = Client()
        for i in range(first, room, 20):
            writer.say(f"record {long_name(i)} both")

    with ThreadPoolExecutor(20) as pool:
        list(pool.map(record_share, range(20)))
    client.say("record extra L", "ERR limit")
    client.say("phrases", "OK 10,000 phrases")


# ## The longest replies
#
# They have the longest names and fractions, and the widest move among the most moves. That one has
# the most sounds, and each of the others has one.

WIDE_STEP, NARROW_STEP = long_name(1), long_name(0)
NARROW_MOVES = MAX_MOVES - MAX_SOUNDS
ROOM_FOR_ONE_CONNECTION = "64M"


def define_the_widest_steps(client):
    sounds = f" {SOUND}:{QUICKER}" * MAX_SOUNDS
    define_the_most_steps(client, f"any -> same{sounds} range {QUICKER} to {SLOWER}")


def record_wide_and_its_image(client):
    """The moves of `wide` have their steps' own lengths. Returns the listing of its `image`."""
    define_the_widest_steps(client)
    client.say(f"define {NARROW_STEP} any -> same {SOUND}:30/31")
    client.say("record wide L in 64 from 60")
    client.say(f"R {WIDE_STEP}")
    enter_many(client, f"R {NARROW_STEP}", NARROW_MOVES)
    client.say("rest 1", "ERR limit")
    return client.say("mirror wide as image")


def record_retimed(client):
    """Each move of `retimed` is written with its lengths. The other two phrases take up memory."""
    record_wide_and_its_image(client)
    client.say(f"define {NARROW_STEP} any -> same {SOUND}:30/31 range {QUICKER} to 1")
    client.say("record retimed L in 64 from 60")
    client.say(f"R {WIDE_STEP}:" + ",".join([QUICKER, SLOWER] * (MAX_SOUNDS // 2)))
    enter_many(client, f"R {NARROW_STEP}:{SLOWER}", NARROW_MOVES)
    client.say("rest 1", "ERR limit")


def cut_every_move(client, name):
    return client.say(f"cut 1:60 to {position_of(rows(client.say(f'show {name}'))[-1])}")


@check()
@running_server(STET_MEMORY=ROOM_FOR_ONE_CONNECTION)
def longest_list_of_steps():
    client = Client()
    define_the_widest_steps(client)
    client.say("steps", "OK 1,000 steps")


@check()
@running_server(STET_MEMORY=ROOM_FOR_ONE_CONNECTION)
def longest_listing_of_a_phrase():
    client = Client()
    image = record_wide_and_its_image(client)
    assert len(rows(image)) == len(rows(client.say("show wide"))) == 1 + NARROW_MOVES


@check()
@running_server(STET_MEMORY=ROOM_FOR_ONE_CONNECTION)
def longest_listing_with_lengths():
    client = Client()
    record_retimed(client)
    assert len(rows(client.say("show retimed"))) == 1 + NARROW_MOVES


@check()
@running_server(STET_MEMORY=ROOM_FOR_ONE_CONNECTION)
def longest_reply_to_a_replacement():
    client = Client()
    record_retimed(client)
    lengths = ",".join([SLOWER, QUICKER] * (MAX_SOUNDS // 2))
    reply = client.say(f"replace 1:60 with L {WIDE_STEP}:{lengths}")
    assert moves_taken_out(reply) == 1 and len(rows(reply)) == 1 + NARROW_MOVES


@check()
@running_server(STET_MEMORY=ROOM_FOR_ONE_CONNECTION)
def longest_reply_to_a_cut():
    client = Client()
    record_retimed(client)
    reply = cut_every_move(client, "retimed")
    assert moves_taken_out(reply) == 1 + NARROW_MOVES and not rows(reply)


@check()
@running_server(STET_MEMORY=ROOM_FOR_ONE_CONNECTION)
def the_most_moves_are_marked_as_old():
    client = Client()
    record_wide_and_its_image(client)
    client.say(f"define {NARROW_STEP} any -> same {SOUND}:1")
    taken_out, _ = cut_every_move(client, "wide")
    assert taken_out.count(f"R {NARROW_STEP}:30/31 (old)") == NARROW_MOVES


# ## Full memory


def copies_until_full(client, name):
    """Returns the names of the copies that fit, and the reply to the one that didn't."""
    copies = []
    while True:
        copy = f"{name}-{len(copies)}"
        reply = client.say(f"mirror {name} as {copy}", OK_OR_FULL)[-1]
        if not reply.startswith("OK"):
            return copies, reply
        copies.append(copy)


@check(dict(memory="64M", fewest_copies=22), dict(memory="100M", fewest_copies=38))
def a_long_phrase_fills_memory(memory, fewest_copies):
    """`fewest_copies` is a little under what fits today, to catch a phrase that takes more room."""
    with running_server(STET_MEMORY=memory):
        client = Client()
        client.say("define shuffle any -> same a:1/4")
        client.say("record a L")
        for _ in range(10):
            client.say("R shuffle " * 490)
        copies, refusal = copies_until_full(client, "a")
        assert len(copies) >= fewest_copies, len(copies)
        replies = [client.say(line, OK_OR_FULL)[-1] for line in ["rest 1", "undo", "cut 1:1"]]
        assert MEMORY_IS_FULL in [refusal, *replies], (refusal, replies)
        replies = client.paste(["record tiny L", "rest 1", "record a", "rest 1"])
        assert all(reply.startswith((*OK_OR_FULL, "ERR mode:")) for reply in replies), replies
        for name in copies:
            client.say(f"erase {name}")
        client.say("record a")
        client.say("rest 1")


def try_every_command_as_memory_fills(client, sounds, moves):
    """Ever smaller phrases fill memory to the brim, and each command is tried at its largest.

    Returns the phrases that took up the room, and the others' lengths by the replies that she got.
    """
    wide = f" {SOUND}:{QUICKER}" * MAX_SOUNDS
    for i in range(200):
        client.say(f"define wide-{i} any -> same{wide}")
    client.say(f"define {SOUND} any -> same" + f" {SOUND}:1/{sounds}" * sounds)
    client.say("record large L")
    for _ in range(moves // 25):
        client.say(f"R {SOUND} " * 25)
    for name, rests in [("medium", 400), ("small", 40)]:
        client.say(f"record {name} L")
        client.say("rest 1 " * rests)

    beats, fillers = {"large": moves}, []
    search = "rhythm" + f" 1/{sounds}" * MAX_SOUNDS
    for name in ["large", "medium", "small"]:
        client.say("bridge large to large")
        client.fits(search)  # The connection holds these offers while memory fills.
        fillers += copies_until_full(client, name)[0]
        client.say(f"erase {fillers.pop()}")
        if not client.fits(search):
            client.say("keep 1 as link", "ERR missing")
        elif client.fits(f"keep 1 as link-{name}"):
            beats[f"link-{name}"] = MAX_SOUNDS // sounds

        client.say("record large")
        edits = {"rest 1": 1, "undo": -1, "cut 1:1": -1, "replace 1:1 with rest 1 rest 1": 1}
        replies = client.paste([*edits, "show large", "steps", "phrases", "help", "done"])
        assert all(reply.startswith(OK_OR_FULL) for reply in replies), replies
        beats["large"] += sum(n for n, reply in zip(edits.values(), replies) if reply[:2] == "OK")

        client.fits(f"define after-{name} any -> same{wide}")
        if client.fits(f"record new-{name} R"):
            beats[f"new-{name}"] = moves if client.fits("add large-0") else 0
    return fillers, beats


def erase_to_make_room(client, fillers, beats):
    """What's left is just what got OK."""
    client.say("phrases")  # She has to be able to see what she could erase.
    for name in reversed(fillers):
        client.say(f"erase {name}")
    summaries = [line.split() for line in client.say("phrases")[:-1]]
    listed = {name.rstrip(":"): int(length) for name, length, *_ in summaries}
    assert listed == {"medium": 400, "small": 40, **beats}, (listed, beats)
    client.say("mirror large as again")


@check()
@running_server(STET_MEMORY="64M")
def erasing_makes_room_when_memory_is_full():
    client = Client()
    fillers, beats = try_every_command_as_memory_fills(client, sounds=1, moves=4900)
    erase_to_make_room(client, fillers, beats)


@check(
    dict(memory="64M", sounds=1, moves=4900),
    dict(memory="64M", sounds=32, moves=150),
    dict(memory="100M", sounds=2, moves=2450),
)
def erasing_makes_room_after_a_restart(memory, sounds, moves):
    with running_server(STET_MEMORY=memory):
        client = Client()
        fillers, beats = try_every_command_as_memory_fills(client, sounds, moves)
    with running_server(STET_MEMORY=memory):
        erase_to_make_room(Client(), fillers, beats)


@check()
@running_server(STET_MEMORY="160M")
def several_clients_fill_memory():
    """They take the room from under one another, and each pastes lines with long replies."""
    clients = {f"dancer-{i}": Client() for i in range(3)}
    for name, client in clients.items():
        client.say(f"define {SOUND} any -> same {SOUND}:30/31")
        client.say(f"record {name} L")
        for _ in range(49):
            client.say(f"R {SOUND} " * 100)

    def fill(name):
        client = clients[name]
        copies, _ = copies_until_full(client, name)
        replies = client.paste(["undo", f"show {name}", "cut 1:1", "rest 1"] * 10)
        assert all(reply.startswith(OK_OR_FULL) for reply in replies), replies
        return copies

    with ThreadPoolExecutor(3) as pool:
        copies = [name for share in pool.map(fill, clients) for name in share]
    listed = [line.split(":")[0].strip() for line in clients["dancer-0"].say("phrases")[:-1]]
    assert listed == sorted([*clients, *copies])


# ## Backups and old data


@check()
def a_backup_is_made_and_put_back():
    """These are README.md's steps."""

    def session(lines):
        with running_server() as server:
            replies = Client().paste(lines)
            stop(server)
        return replies

    session(["record verse L", "rest 1"])
    subprocess.run(["cp", "-a", "data", "backup"], check=True)
    assert session(["erase verse"]) == ["OK erased verse\n"]
    os.rename("data", "aside")
    subprocess.run(["cp", "-a", "backup", "data"], check=True)
    session(["record verse", "rest 2"])
    assert session(["show verse"])[0].startswith("OK verse: 3 beats")


@contextlib.contextmanager
def running_on_the_old_notebook():
    """The last version without ranges wrote it. It has three steps, a verse and its mirror."""
    with tarfile.open(os.path.join(HERE, "before-ranges.tar.gz")) as archive:
        archive.extractall("data")
    with running_server():
        yield


@check()
@running_on_the_old_notebook()
def the_old_notebook_is_whole():
    """These are the replies of the program that wrote it."""
    client = Client()
    assert client.say("steps") == [
        "  hop standing -> same hop:1/3\n",
        "  shuffle free -> same brush:1/3 spank:1/3\n",
        "  step free,both -> standing step:1/3\n",
        "OK 3 steps\n",
    ]
    verse = [
        "  1:1      R shuffle  brush@1 spank@1trip  on L\n",
        "  1:1let   L hop      hop@1let             on L\n",
        "  1:2      R step     step@2               on R\n",
        "  1:2trip  rest 2/3                        on R\n",
        "  1:3      L shuffle  brush@3 spank@3trip  on R\n",
        "  1:3let   L step     step@3let            on L\n",
        "OK verse: 3 beats in 4, from 1:1 on L to 1:4 on L\n",
    ]
    assert client.say("show verse") == verse
    other_feet = str.maketrans("LR", "RL")
    answer = [line.translate(other_feet).replace("verse", "answer") for line in verse]
    assert client.say("show answer") == answer
    client.say("bridge verse to answer")
    assert client.say("rhythm 1/3 1/3 1/3") + client.say("more") == [
        "  1. R shuffle  R step\n",
        "  2. R step  L shuffle\n",
        "  3. L hop  L hop  R step\n",
        "  4. L hop  R step  R hop\n",
        "  5. R step  R hop  R hop\n",
        "OK offers 1 to 5 of 6, filling 1 beat\n",
        "  6. R step  L step  R step\n",
        "OK offers 6 to 6 of 6, filling 1 beat\n",
    ]


@check()
@running_on_the_old_notebook()
def the_old_notebook_can_be_edited():
    client = Client()
    client.say("record verse")
    client.say("cut 1:1let", "OK verse: on L at count 3let")


if __name__ == "__main__":
    run_checks()
