"""Files that are as large as the limits allow."""
import time

from office import merge, nominate, open_file

LONGEST = "\U00011005" * 100


def timed(what, work):
    start = time.monotonic()
    result = work()
    print(f"{what}: {time.monotonic() - start:.2f} s")
    return result


def full_files(office, prefix, count):
    """Each two files' nominees have names that end in another invisible character. So a merge of any
    other two has to compare them by how they look."""
    files = [f"{prefix}{n}".ljust(32, "-") for n in range(count)]
    office.enact([open_file(file, LONGEST) for file in files])
    names = [LONGEST[1:] + chr(0xE0041 + at // 2) for at in range(count)]
    office.enact([nominate(file, f"{n:032}", 5, name) for file, name in zip(files, names) for n in range(20)])
    return files


def merges(files):
    return [merge(files[n], files[n + 1]) for n in range(0, 20, 2)]
