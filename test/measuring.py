# Helpers for the scripts that measure the built program, $PROGRAM, in an empty folder.
import collections, itertools, json, os, random, subprocess

random.seed(1)
Cost = collections.namedtuple("Cost", "seconds memory printed")


def sift(*arguments):
    with open("printed", "w") as printed:
        child = subprocess.Popen([os.environ["PROGRAM"], *arguments], stdout=printed)
    _, status, usage = os.wait4(child.pid, 0)
    assert status == 0, arguments
    return Cost(usage.ru_utime + usage.ru_stime, usage.ru_maxrss * 1024, os.path.getsize("printed"))


def write(name, lines):
    with open(name, "w", encoding="utf-8") as file:
        file.writelines(line + "\n" for line in lines)
    return name


def write_documents(language, texts, first_id=0):
    documents = ({"id": f"d{n}", "language": language, "text": text} for n, text in enumerate(texts, first_id))
    return write("documents", (json.dumps(document, ensure_ascii=False) for document in documents))


# The nth word has the weight 1/n.
weights = list(itertools.accumulate(1 / n for n in range(1, 20001)))
simplified = [chr(0x4E00 + n) for n in range(3000)]
traditional = [chr(0x6000 + n) for n in range(3000)]
chinese_words = ["".join(random.choices(simplified, k=2)) for _ in weights]
word_lines = [f"word {word}" for word in chinese_words]
replace_lines = [f"replace {old} = {new}" for old, new in zip(traditional, simplified)]


def chinese_texts(count):
    for _ in range(count):
        yield " ".join("".join(random.choices(chinese_words, cum_weights=weights, k=15)) + "。" for _ in range(12))


store_names = (f"store{n}" for n in itertools.count())


def new_store(rule_lines):
    store = next(store_names)
    sift("init", store, write("rules", rule_lines))
    return store
