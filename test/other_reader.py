#!/usr/bin/env python3
"""Answers queries from saved bytes by FORMAT.md alone, to check that the page is exact.

It trusts its input, and leaves out most of the refusals.
"""
import struct
import zlib

MASK = 2**64 - 1


def read_filter(data):
    """Returns the scales, and the lowest and highest key if the bytes have them."""
    marker, version, count = struct.unpack_from("<8sII", data)
    assert marker == b"RANGEFLT" and version in (1, 2)
    scales, at = [], 32
    for _ in range(count):
        shift, hash_count, word_count = struct.unpack_from("<IIQ", data, at)
        scales.append((shift, hash_count, struct.unpack_from(f"<{word_count}Q", data, at + 16)))
        at += 16 + 8 * word_count
    bounds = None
    if version == 2:
        bounds = struct.unpack_from("<qq", data, at)
        at += 16
    assert data[at:] == struct.pack("<I", zlib.crc32(data[:at]))
    return scales, bounds


def spot(key, shift, round, word_count):
    x = ((key >> shift) * 0x9E3779B97F4A7C15 + (16 * shift + round + 1) * 0xD1B54A32D192ED03) & MASK
    x = ((x ^ (x >> 30)) * 0xBF58476D1CE4E5B9) & MASK
    x = ((x ^ (x >> 27)) * 0x94D049BB133111EB) & MASK
    x ^= x >> 31
    return x, (x * word_count) >> 64, x & 63


def hits(scale, key):
    shift, hash_count, words = scale
    spots = (spot(key, shift, round, len(words)) for round in range(hash_count))
    return all(words[word] >> bit & 1 for _, word, bit in spots)


def search(saved, low, high, max_probes=1024):
    scales, bounds = saved
    if not any(any(words) for _, _, words in scales):
        return "empty", None, 0
    if bounds:
        lowest, highest = bounds
        if high < lowest or low > highest:
            return "empty", None, 0
        low, high = max(low, lowest), min(high, highest)
    return walk(scales, low, high, max_probes)


def walk(scales, low, high, max_probes):
    def block_end(depth, key):
        return key | (2 ** scales[depth][0] - 1)

    key, depth = low, 0
    for probes in range(1, max_probes + 1):
        if hits(scales[depth], key):
            depth += 1
            if depth == len(scales):
                return "matched", key, probes
            continue
        last = block_end(depth, key)
        if last >= high:
            return "empty", None, probes
        while depth > 0 and block_end(depth - 1, key) == last:
            depth -= 1
        key = last + 1
    return "out of probes", key, max_probes


def read_sample(version, name):
    with open(f"tests/version_{version}/{name}.bin", "rb") as file:
        return read_filter(file.read())


if __name__ == "__main__":
    for version in (1, 2):
        filter_a = read_sample(version, "filter_a")
        assert search(filter_a, 20_001, 23_600) == ("empty", None, 49)
        assert search(filter_a, 29_000, 31_000) == ("matched", 30_000, 29)

        limits = read_sample(version, "limits")
        for key in [-(2**63), -1_234_567_890_123_456_789, -1, 0, 1_800_000_000_000, 2**63 - 1]:
            assert search(limits, key, key) == ("matched", key, 63)

    filter_a = read_sample(1, "filter_a")
    assert search(filter_a, 10_000_000, 900_000_000) == ("out of probes", 10_188_624, 1024)
    assert search(read_sample(1, "no_keys"), -(2**63), 2**63 - 1) == ("empty", None, 0)

    filter_a = read_sample(2, "filter_a")
    assert search(filter_a, 10_000_000, 900_000_000) == ("empty", None, 0)
    assert search(filter_a, -900_000_000, 5) == ("matched", 0, 4)
    assert search(filter_a, 9_985_000, 900_000_000) == ("matched", 9_990_000, 95)
