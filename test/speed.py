#!/usr/bin/env python3
# Each check compares two runs, so it holds on a slow machine too, and by processor time, so other
# scripts can run beside it.
import random
from measuring import *


def expect_about(times, cost, usual, what):
    assert cost.seconds < 1.25 * times * usual.seconds + 0.2, (what, cost, usual)


def reading_costs(lines, texts):
    rule_lines = ["[zh]"] + word_lines + lines
    store = new_store(rule_lines)
    return {
        "add": sift("add", store, write_documents("zh", texts)),
        "phrase": sift("search", store, f'"{chinese_words[0]}{chinese_words[1]}"'),
        "publish": sift("publish", store, write("draft", rule_lines + ["[en]", "ignore the"])),
    }


def check_long_replace_tables():
    plain = list(chinese_texts(2000))
    to_traditional = str.maketrans("".join(simplified), "".join(traditional))
    chains = [f"replace {chr(0x7000 + n)} = {traditional[n]}" for n in range(100)]
    pairs = [f"replace {old}{old} = {new}" for old, new in zip(traditional[:100], simplified)]
    for spacing in [" ", ""]:
        texts = [text.replace(" ", spacing) for text in plain]
        replaced = [text.translate(to_traditional) for text in texts]
        usual = reading_costs([], texts)
        for what, lines, given, times in [
            ("no letter replaced", replace_lines, texts, 2),
            ("every letter replaced", replace_lines, replaced, 3),
            ("lines of other kinds too", chains + pairs + ["replace · ="] + replace_lines, replaced, 3),
        ]:
            for command, cost in reading_costs(lines, given).items():
                expect_about(times, cost, usual[command], (what, spacing, command))


def check_very_long_words():
    accented = [f"replace {chr(0x1EA1 + 2 * n)} = e" for n in range(40)]
    for what, lines, word in [
        ("Chinese", replace_lines, "".join(random.choices(traditional, k=300_000))),
        ("ASCII", replace_lines, "x" * 2_000_000),
        ("marks", replace_lines, traditional[0] + "\u0301" * 300_000),
        ("dropped letters", [f"replace {old} =" for old in traditional], "".join(traditional) * 3),
        ("a few accents to join", accented, "".join(line[8] + "\u0301" + "é" * 30_000 for line in accented)),
    ]:
        usual = reading_costs([], [word])
        for command, cost in reading_costs(lines, [word]).items():
            expect_about(3, cost, usual[command], (what, command))


def reindex_cost(texts, add_size):
    store = new_store(["[en]"])
    for added in range(0, len(texts), add_size):
        sift("add", store, write_documents("en", texts[added:added + add_size], added))
    sift("publish", store, write("draft", ["[en]", "ignore w500"]))
    return sift("reindex", store)


def check_reindex_after_small_adds():
    words = [f"w{n}" for n in range(1, len(weights) + 1)]
    texts = [" ".join(random.choices(words, cum_weights=weights, k=60)) for _ in range(30_000)]
    expect_about(3, reindex_cost(texts, 100), reindex_cost(texts, len(texts)), "reindex")


check_long_replace_tables()
check_very_long_words()
check_reindex_after_small_adds()
