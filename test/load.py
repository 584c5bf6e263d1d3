#!/usr/bin/env python3
"""Tries the built server on real sockets, with large tables, the largest requests and many apps.

It starts in an empty folder, with the program's path in PROGRAM and a free port in PORT.
"""
import itertools
import json
import os
import signal
import socket
import subprocess
import time
from concurrent.futures import ThreadPoolExecutor

PORT = int(os.environ["PORT"])
MAX_LINE = 256 << 10
MAX_WAIT = 1  # in seconds, which leaves room for a slow machine
UNKNOWN_KINDS = 5000
SYLLABLES = [c + v for c in ["c", "g", "t", "d", "ll", "m", "b", "rh", "p", "ch"] for v in "aeiouŵ"]
FORMS = ["".join(parts) for parts in itertools.product(SYLLABLES, repeat=3)][::2]
SOFT = {"c": "g", "g": "", "t": "d", "d": "dd", "ll": "l", "m": "f", "b": "f", "rh": "r", "p": "b"}
PROSE = "Dy Gacacaod, a’i fadŵlle yn cacaca dadada. "


def write_tables():
    """Writes over 100,000 words, 5,000 phrases, 1,000 endings and 50 rules of grammar."""
    endings = ["od"] + [a + b + "n" for a, b in itertools.product(SYLLABLES, repeat=2)][:939]
    tables = {
        "letters": ["letter", "ch", "dd", "ll", "rh"],
        "dictionary": ["form,kinds,meaning", "cacaca dadada,rare,a phrase", "Cymru,place,Wales"]
        + ["ma',,is", "i,,to", "dy Cymru,,a phrase"]
        + [f"{form},noun,a meaning" for form in FORMS]
        + [f"yn {' '.join(FORMS[i:i + 1 + i % 7])},,a phrase" for i in range(1, 5001)],
        "mutations": ["mutation,from,to"] + [f"soft,{old},{new}" for old, new in SOFT.items()],
        "endings": ["ending,kind,remove,add,becomes"]
        + [f"plural,noun,,{e}," for e in endings]
        + [f"command,noun,{syllable},wch," for syllable in SYLLABLES],
        "triggers": ["word,mutation,kind,except", "dy,soft,,", "'i,soft,,"]
        + [f"y,soft,unknown-{n}," for n in range(UNKNOWN_KINDS)],
        "grammar": ["rule,after,through,mutation,kind,except,always", "run,noun,noun,soft,,,yes"]
        + [f"rule {n},noun rare,noun,soft,,,yes" for n in range(49)],
    }
    for name, rows in tables.items():
        with open(f"{name}.csv", "w", encoding="utf-8") as file:
            file.write("\n".join(rows) + "\n")


def encoded(request):
    return json.dumps(request, ensure_ascii=False).encode() + b"\n"


def page(id, text):
    return {"type": "page", "id": id, "text": text}


def tap(id):
    return {"type": "tap", "id": id, "word": "gacaca", "before": "dy"}


def largest(unit):
    """Repeats `unit` until it fills a request."""
    return unit * ((MAX_LINE - 64) // (len(encoded(unit)) - 3))


class App:
    def __init__(self):
        self.socket = socket.socket()
        self.socket.setsockopt(socket.SOL_SOCKET, socket.SO_RCVBUF, 64 << 10)
        self.socket.settimeout(60)
        self.socket.connect(("127.0.0.1", PORT))
        self.lines = self.socket.makefile("rb")

    def send(self, *requests):
        self.socket.sendall(b"".join(map(encoded, requests)))

    def replies_until_done(self, id):
        while True:
            reply = json.loads(self.lines.readline())
            assert reply["type"] != "error", reply
            if reply["type"] == "done" and reply["id"] == id:
                return
            yield reply


def replay(reading):
    """Applies an explanation as README.md tells an app to."""
    word = reading["form"]
    for step in reading["steps"]:
        if step["change"] == "ending":
            assert word.endswith(step["remove"])
            word = word[:len(word) - len(step["remove"])] + step["add"]
        else:
            assert word.startswith(step["remove"])
            word = step["add"] + word[len(step["remove"]):]
        assert word == step["gives"]
    return word


def check_page(app, id, text):
    """Reads a page's replies and checks each one. Returns how many words and readings it has."""
    source, end, words, readings = text.encode(), 0, 0, 0
    for word in app.replies_until_done(id):
        assert word["id"] == id and word["start"] >= end
        end = word["start"] + len(word["written"].encode())
        assert source[word["start"]:end].decode() == word["written"]
        for found in [word] + word["other_spellings"] + word["phrases"]:
            assert all(replay(reading) == found["written"] for reading in found["readings"])
            for reading in found["readings"]:
                assert bool(reading["because"]) == (reading["fit"] in ["expected", "mutation_missing"])
        words += 1
        readings += len(word["readings"])
    return words, readings


def each_warning_came_before_the_server_listened():
    with open("log", encoding="utf-8") as log:
        warnings = log.read().splitlines()
    assert len(warnings) == UNKNOWN_KINDS, len(warnings)
    for n, warning in enumerate(warnings):
        assert warning.startswith(f"warning: triggers.csv, line {n + 4}: "), warning
        assert warning.endswith(f" unknown-{n}"), warning


def largest_pages_are_answered_after_the_app_stops_sending():
    app, text = App(), largest(PROSE)
    app.send(*[page(id, text) for id in range(3)])
    app.socket.shutdown(socket.SHUT_WR)
    for id in range(3):
        words, readings = check_page(app, id, text)
        assert words == 8 * text.count(PROSE) and readings > words / 4, (words, readings)
    assert app.lines.readline() == b""


def the_largest_run_of_mutations_has_each_reason():
    """Every word is a source for the four after it, on a page and before a tap."""
    app, text = App(), largest("gacaca ")
    reasons = [{"word": "gacaca", "between": n, "mutation": "soft", "rule": "run"} for n in range(4)]

    def because(word):
        return next(each["because"] for each in word["readings"] if each["steps"])

    app.send(page(1, text))
    found = [because(word) for word in app.replies_until_done(1)]
    assert found == [reasons[:at] for at in range(text.count(" "))]
    app.send({**tap(2), "before": text})
    assert [because(word) for word in app.replies_until_done(2)] == [reasons]


def the_largest_page_of_names_has_one_step_for_each():
    app, text = App(), largest("Gymru ")
    step = {"change": "mutation", "name": "soft", "remove": "C", "add": "G", "gives": "Gymru"}
    for request in [page(1, text), {**tap(1), "word": text}]:
        app.send(request)
        found = [[each["steps"] for each in word["readings"]] for word in app.replies_until_done(1)]
        assert found == [[[step]]] * text.count(" ")


def the_largest_page_of_correct_welsh_is_not_faulted():
    """It has a shared apostrophe, one that may open a quotation, and a listed phrase."""
    unit = "ma'i Gymru, 'i Gymru, dy Cymru. "
    expected = [
        ("ma", [], []), ("'i", [], []), ("Gymru", ["expected"], []),
        ("i", ["plain"], []), ("Gymru", ["expected"], []),
        ("dy", [], ["dy Cymru"]), ("Cymru", ["plain"], ["dy Cymru"]),
    ]

    def gist(word):
        fits = [each["fit"] for each in word["readings"]]
        return word["written"], fits, [each["written"] for each in word["phrases"]]

    app, text = App(), largest(unit)
    for request in [page(1, text), {**tap(1), "word": text}]:
        app.send(request)
        assert list(map(gist, app.replies_until_done(1))) == expected * text.count(unit)


def awkward_pages_are_answered():
    for text, words in [
        (largest("a'"), largest("a'").count("a")),
        (largest("ll"), 1),
        (largest("a-"), 1),
        ("a" + largest("\u0302\u0323"), 1),
        ("Cacaca" + largest("\u00ad"), 1),
        ("cacaca" + largest("\t") + "dadada", 2),
    ]:
        app = App()
        app.send(page(1, text))
        assert check_page(app, 1, text)[0] == words


def the_largest_page_of_half_emoji_is_answered():
    app, count = App(), (MAX_LINE - 64) // len(r"\ude00ci")
    app.socket.sendall(json.dumps(page(1, "\ude00ci" * count)).encode() + b"\n")
    assert check_page(app, 1, "\ufffdci" * count)[0] == count


def the_largest_bad_requests_are_refused_alone():
    room = MAX_LINE - 64
    for fields in [
        '"word":' + "[" * (room // 2) + "]" * (room // 2),
        '"word":[' + "0," * (room // 2) + "0]",
        '"":0,' * (room // 5) + '"word":"ci"',
        "".join(f'"{n:05}":0,' for n in range(room // 10)) + r'"word":"\ud83d"',
        '"' + "ŵ" * (room // 2) + '":0',
    ]:
        app, began = App(), time.monotonic()
        app.socket.sendall(f'{{"type":"tap",{fields},"id":1}}\n'.encode())
        app.send(tap(2))
        refusal = json.loads(app.lines.readline())
        assert (refusal["code"], refusal["id"]) == ("bad_request", 1), refusal
        assert len(list(app.replies_until_done(2))) == 1
        assert time.monotonic() - began < MAX_WAIT


def a_tap_overtakes_pages_that_the_app_has_not_read():
    app = App()
    app.send(*[page(id, largest(PROSE)) for id in range(16)])
    time.sleep(0.5)
    app.send(tap(99))
    replies = list(app.replies_until_done(99))
    assert replies[-1]["readings"][0]["form"] == "cacaca"

    # Only what was already in this socket's buffers may come first.
    ahead = sum(len(encoded(reply)) for reply in replies[:-1])
    assert ahead < 400 << 10, ahead
    print(f"  {ahead >> 10} KB came before the tap's answer")


def a_tap_interrupts_pages_that_the_app_reads_quickly():
    app = App()
    app.send(*[page(id, largest(PROSE)) for id in range(16)])
    app.lines.read(1 << 20)
    app.send(tap(99))
    app.socket.shutdown(socket.SHUT_WR)
    ahead = b""
    while b'"id":99' not in ahead and len(ahead) < 400 << 10:
        ahead += app.lines.read(4096)
    assert b'"id":99' in ahead


def longest_wait_for_a_tap(text):
    """Taps over and over while another app's page is answered. Returns the time in seconds."""
    reader, learner, longest = App(), App(), 0
    reader.send(page(1, text))
    reader.socket.shutdown(socket.SHUT_WR)
    with ThreadPoolExecutor(1) as pool:
        replies = pool.submit(reader.lines.read)
        while not replies.done():
            began = time.monotonic()
            learner.send(tap(2))
            assert len(list(learner.replies_until_done(2))) == 1
            longest = max(longest, time.monotonic() - began)
            time.sleep(0.005)
    assert replies.result().rsplit(b"\n", 2)[-2].startswith(b'{"type":"done"')
    return longest


def among_phrases(filler):
    """Puts `filler` where many of the listed phrases could run across it."""
    return "'yn' " * 8 + filler + " 'wch'" * 8


def a_huge_word_does_not_hold_up_other_apps():
    wait = longest_wait_for_a_tap(among_phrases("a" + "\u0302\u0323" * 65000))
    assert wait < MAX_WAIT, wait


def no_run_of_characters_holds_up_other_apps():
    """Tries each kind of character, in runs of each size, inside words and between them."""
    units = ["l", "Ŵ", "7", "\u0302\u0323", "\u00ad", "a-", "a’", " ", "\u00a0", "“", ",", "\n"]
    waits = {}
    for unit, size, shape in itertools.product(units, [100, 400, 4000, 250000], ["{}", "'yn{}wch'"]):
        run = unit * (size // (len(encoded(unit)) - 3))
        text = among_phrases(shape.format(run)) * (2 if size < 10000 else 1)
        waits[unit, size, shape] = longest_wait_for_a_tap(text)
    worst = max(waits, key=waits.get)
    print(f"  the longest wait was {waits[worst]:.2f} s, for {worst!a}")
    assert waits[worst] < MAX_WAIT


def no_tap_waits_for_much_of_a_page():
    """The apostrophes make each word take several searches, and its ending makes those slow."""
    began = time.monotonic()
    wait = longest_wait_for_a_tap(largest("'fwch' "))
    whole = time.monotonic() - began
    assert wait < whole / 10, (wait, whole)


def a_class_reads_at_once():
    def read(id):
        app, text = App(), PROSE * 50
        app.send(page(id, text))
        return check_page(app, id, text)

    with ThreadPoolExecutor(100) as pool:
        counts = set(pool.map(read, range(100)))
    assert len(counts) == 1 and counts.pop()[0] == 400


def a_shutdown_finishes_the_page_in_hand(server):
    app, text = App(), PROSE * 500
    app.send(page(1, text))
    app.lines.peek()
    server.send_signal(signal.SIGTERM)
    assert check_page(app, 1, text)[0] == 4000
    assert json.loads(app.lines.readline())["code"] == "shutting_down"
    assert server.wait(10) == 0


def main():
    write_tables()
    command = [os.environ["PROGRAM"], "--listen", f"127.0.0.1:{PORT}", "--tables", "."]
    with open("log", "wb") as log:
        server = subprocess.Popen(command, stdout=subprocess.PIPE, stderr=log)
    try:
        assert server.stdout.readline().startswith(b"listening")
        for check in [
            each_warning_came_before_the_server_listened,
            largest_pages_are_answered_after_the_app_stops_sending,
            the_largest_run_of_mutations_has_each_reason,
            the_largest_page_of_names_has_one_step_for_each,
            the_largest_page_of_correct_welsh_is_not_faulted,
            awkward_pages_are_answered,
            the_largest_page_of_half_emoji_is_answered,
            the_largest_bad_requests_are_refused_alone,
            a_tap_overtakes_pages_that_the_app_has_not_read,
            a_tap_interrupts_pages_that_the_app_reads_quickly,
            a_huge_word_does_not_hold_up_other_apps,
            no_run_of_characters_holds_up_other_apps,
            no_tap_waits_for_much_of_a_page,
            a_class_reads_at_once,
        ]:
            began = time.monotonic()
            check()
            print(f"{check.__name__}: {time.monotonic() - began:.1f} s")
        a_shutdown_finishes_the_page_in_hand(server)
    finally:
        server.kill()


if __name__ == "__main__":
    main()
