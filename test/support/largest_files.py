"""Files that are as large as the limits allow."""
import time

from office import merge, nominate, open_file

LONGEST = "\U00011005" * 100


def timed(what, work):
    start = time.monotonic()
    result = work()
    print(f"{what}: {time.monotonic() - start:.2f} s")
    return result


def full_files(office, prefix, count):
    files = [f"{prefix}{n}".ljust(32, "-") for n in range(count)]
    office.enact([open_file(file, LONGEST) for file in files])
    office.enact([nominate(file, f"{n:032}", 5, LONGEST) for file in files for n in range(20)])
    return files


def merges(files):
    return [merge(files[n], files[n + 1]) for n in range(0, 20, 2)]
