#!/usr/bin/env python3
# Measures the built program, $PROGRAM, in an empty folder. A check of speed compares two runs, so it
# holds on a slow machine too, and by processor time, so other scripts can run beside it.
import collections, itertools, json, os, random, subprocess

random.seed(1)
Cost = collections.namedtuple("Cost", "seconds memory printed")


def sift(*arguments):
    with open("printed", "w") as printed:
        child = subprocess.Popen([os.environ["PROGRAM"], *arguments], stdout=printed)
    _, status, usage = os.wait4(child.pid, 0)
    assert status == 0, arguments
    return Cost(usage.ru_utime + usage.ru_stime, usage.ru_maxrss * 1024, os.path.getsize("printed"))


def expect_about(times, cost, usual, what):
    assert cost.seconds < 1.25 * times * usual.seconds + 0.2, (what, cost, usual)


def write(name, lines):
    with open(name, "w", encoding="utf-8") as file:
        file.writelines(line + "\n" for line in lines)
    return name


def write_documents(language, texts, first_id=0):
    documents = ({"id": f"d{n}", "language": language, "text": text} for n, text in enumerate(texts, first_id))
    return write("documents", (json.dumps(document, ensure_ascii=False) for document in documents))


# The nth word has the weight 1/n.
weights = list(itertools.accumulate(1 / n for n in range(1, 20001)))
simplified = [chr(0x4E00 + n) for n in range(3000)]
traditional = [chr(0x6000 + n) for n in range(3000)]
chinese_words = ["".join(random.choices(simplified, k=2)) for _ in weights]
word_lines = [f"word {word}" for word in chinese_words]
replace_lines = [f"replace {old} = {new}" for old, new in zip(traditional, simplified)]


def chinese_texts(count):
    for _ in range(count):
        yield " ".join("".join(random.choices(chinese_words, cum_weights=weights, k=15)) + "。" for _ in range(12))


store_names = (f"store{n}" for n in itertools.count())


def new_store(rule_lines):
    store = next(store_names)
    sift("init", store, write("rules", rule_lines))
    return store


def reading_costs(lines, texts):
    rule_lines = ["[zh]"] + word_lines + lines
    store = new_store(rule_lines)
    return {
        "add": sift("add", store, write_documents("zh", texts)),
        "phrase": sift("search", store, f'"{chinese_words[0]}{chinese_words[1]}"'),
        "publish": sift("publish", store, write("draft", rule_lines + ["[en]", "ignore the"])),
    }


def check_long_replace_tables():
    plain = list(chinese_texts(2000))
    to_traditional = str.maketrans("".join(simplified), "".join(traditional))
    chains = [f"replace {chr(0x7000 + n)} = {traditional[n]}" for n in range(100)]
    pairs = [f"replace {old}{old} = {new}" for old, new in zip(traditional[:100], simplified)]
    for spacing in [" ", ""]:
        texts = [text.replace(" ", spacing) for text in plain]
        replaced = [text.translate(to_traditional) for text in texts]
        usual = reading_costs([], texts)
        for what, lines, given, times in [
            ("no letter replaced", replace_lines, texts, 2),
            ("every letter replaced", replace_lines, replaced, 3),
            ("lines of other kinds too", chains + pairs + ["replace · ="] + replace_lines, replaced, 3),
        ]:
            for command, cost in reading_costs(lines, given).items():
                expect_about(times, cost, usual[command], (what, spacing, command))


def check_very_long_words():
    accented = [f"replace {chr(0x1EA1 + 2 * n)} = e" for n in range(40)]
    for what, lines, word in [
        ("Chinese", replace_lines, "".join(random.choices(traditional, k=300_000))),
        ("ASCII", replace_lines, "x" * 2_000_000),
        ("marks", replace_lines, traditional[0] + "\u0301" * 300_000),
        ("dropped letters", [f"replace {old} =" for old in traditional], "".join(traditional) * 3),
        ("a few accents to join", accented, "".join(line[8] + "\u0301" + "é" * 30_000 for line in accented)),
    ]:
        usual = reading_costs([], [word])
        for command, cost in reading_costs(lines, [word]).items():
            expect_about(3, cost, usual[command], (what, command))


def check_memory_for_word_list():
    store = new_store(["[zh]"])
    sift("add", store, write_documents("zh", chinese_texts(50_000)))
    draft = write("draft", ["[zh]"] + word_lines)
    for command, limit in [("preview", 1e9), ("publish", 0.3e9)]:
        cost = sift(command, store, draft)
        assert cost.memory < limit, (command, cost)


def costs_of_a_rule_change(segments):
    store = new_store(["[zh]"])
    draft = write("draft", ["[zh]"] + word_lines)
    commands = [
        ["add", write_documents("zh", chinese_texts(segments * 4096))],
        ["preview", draft],
        ["publish", draft],
        ["status"],
        ["search", f'"{chinese_words[0]}"'],
        ["verify"],
        ["reindex"],
        ["compact"],
    ]
    return {command: sift(command, store, *rest) for command, *rest in commands}


# A command may hold the catalog, the rules, one segment and a few copies of what it prints.
def check_memory_by_store_size():
    small, large = costs_of_a_rule_change(2), costs_of_a_rule_change(5)
    for command in small:
        allowed = 40e6 + 4 * (large[command].printed - small[command].printed)
        assert large[command].memory - small[command].memory < allowed, (command, small[command], large[command])


def reindex_cost(texts, add_size):
    store = new_store(["[en]"])
    for added in range(0, len(texts), add_size):
        sift("add", store, write_documents("en", texts[added:added + add_size], added))
    sift("publish", store, write("draft", ["[en]", "ignore w500"]))
    return sift("reindex", store)


def check_reindex_after_small_adds():
    words = [f"w{n}" for n in range(1, len(weights) + 1)]
    texts = [" ".join(random.choices(words, cum_weights=weights, k=60)) for _ in range(30_000)]
    expect_about(3, reindex_cost(texts, 100), reindex_cost(texts, len(texts)), "reindex")


check_reindex_after_small_adds()
check_memory_by_store_size()
check_memory_for_word_list()
check_long_replace_tables()
check_very_long_words()
