"""The full-size lists of names that the scripts here use."""

import random
import re
import unicodedata


def unicode_names():
    """Every name in Python's copy of Unicode, without the second of any two that clash."""
    by_key = {}
    for code in range(0x110000):
        if name := unicodedata.name(chr(code), ""):
            by_key.setdefault(re.sub("[ -]", "", name), (code, name))
    return list(by_key.values())


def listed_unicode_names():
    """The names that Unicode lists one by one, which leaves out the longest series."""
    derived = ("CJK UNIFIED IDEOGRAPH-", "HANGUL SYLLABLE ")
    return [symbol for symbol in unicode_names() if not symbol[1].startswith(derived)]


def debugger_names():
    """Functions at scattered high addresses, with more words than two-byte codes can cover."""
    rng = random.Random(1)
    words = ["".join(rng.choices("abcdefghijklmnopqrstuvwxyz", k=8)) for _ in range(150_000)]
    address, names = 0xFFFF_FFFF_8000_0000, {}
    while len(names) < 300_000:
        address += rng.randrange(1, 600)
        module, verb = rng.choice(words[:50]), rng.choice(words[50:150])
        names[f"kernel::{module}::{verb}_{rng.choice(words)}"] = address
    return [(address, name) for name, address in names.items()]


def register_names():
    """Very many short series that have the same words."""
    return [(bank * 64 + i * 4, f"BANK {bank} REGISTER {i}") for bank in range(20_000) for i in range(9)]


def extreme_series():
    """One series of 90,000 with a counter past 32 bits, and then short ones of 300 shapes."""
    long = [(i, f"PAGE {10**14 + i}") for i in range(90_000)]
    return long + [(10**6 + 10 * size + i, f"pin {i}{'z' * size}") for size in range(300) for i in range(8)]


def address(first, function):
    return first + 256 * function + 16 * (function * function % 13)


def uneven_series(count=50_000):
    """Numbered functions that differ in length."""
    return [(address(0x401000, i), f"handler{i}") for i in range(count)]


def kernel_names():
    """Functions at high addresses, and one symbol at 0."""
    words = "read write open close file page lock node queue timer".split()
    names = ("_".join(words[int(digit)] for digit in f"{i:05}") for i in range(100_000))
    return [(0, "start")] + [(address(0xFFFF_FFFF_8100_0000, i), name) for i, name in enumerate(names)]


def signatures():
    """Numbered C++ functions, with their parameters after the counter."""
    string = "std::__cxx11::basic_string<char, std::char_traits<char>, std::allocator<char> >"
    return [(i, f"handler{i}({string} const&)") for i in range(50_000)]


def russian_handlers():
    """Names that begin with their counter, and go on outside ASCII."""
    return [(i, f"{i} зарегистрированный обработчик прерываний сетевой карты") for i in range(50_000)]


def reverse(symbols):
    """Gives the numbers their names in reverse order, so that they're no series."""
    return [(number, name) for (number, _), (_, name) in zip(symbols, reversed(symbols))]


def write(symbols, path):
    """Writes a list as bench/ reads it."""
    with open(path, "w", encoding="utf-8") as file:
        file.writelines(f"{number:X};{name}\n" for number, name in symbols)
