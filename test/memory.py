#!/usr/bin/env python3
# Checks the most memory that commands take on Chinese, which has the most terms for its size.
from measuring import *


def check_memory_for_word_list():
    store = new_store(["[zh]"])
    sift("add", store, write_documents("zh", chinese_texts(50_000)))
    draft = write("draft", ["[zh]"] + word_lines)
    for command, limit in [("preview", 1e9), ("publish", 0.3e9)]:
        cost = sift(command, store, draft)
        assert cost.memory < limit, (command, cost)


def costs_of_a_rule_change(segments):
    store = new_store(["[zh]"])
    draft = write("draft", ["[zh]"] + word_lines)
    commands = [
        ["add", write_documents("zh", chinese_texts(segments * 4096))],
        ["preview", draft],
        ["publish", draft],
        ["status"],
        ["search", f'"{chinese_words[0]}"'],
        ["verify"],
        ["reindex"],
        ["compact"],
    ]
    return {command: sift(command, store, *rest) for command, *rest in commands}


# A command may hold the catalog, the rules, one segment and a few copies of what it prints. The peak for
# one segment varies by some 40 MB, while keeping each segment's words would add over 200 MB here.
def check_memory_by_store_size():
    small, large = costs_of_a_rule_change(2), costs_of_a_rule_change(5)
    for command in small:
        allowed = 60e6 + 4 * (large[command].printed - small[command].printed)
        assert large[command].memory - small[command].memory < allowed, (command, small[command], large[command])


check_memory_for_word_list()
check_memory_by_store_size()
