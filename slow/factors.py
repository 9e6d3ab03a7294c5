#!/usr/bin/env python3
# Works out every confidence factor straight from its definition, to 50 digits, and checks that
# src/factors.tests has their digest. That test holds the service's own factors to the same digest.
import decimal
import hashlib
import itertools
import pathlib
from decimal import Decimal

decimal.getcontext().prec = 50
LAST = 1_000
factors = {confidence: [] for confidence in range(50, 100)}
closest = 1


def chances(mean):
    """Yields the chances of 0, of 1 or fewer, and so on."""
    term = total = (-mean).exp()
    for k in range(1, LAST + 2):
        yield total
        term = term * mean / k
        total += term


for hundredths in itertools.count(1):
    unfinished = {confidence: found for confidence, found in factors.items() if len(found) <= LAST}
    if not unfinished:
        break
    at_most = list(chances(Decimal(hundredths) / 100))
    for confidence, found in unfinished.items():
        risk = Decimal(100 - confidence) / 100
        while len(found) <= LAST:
            closest = min(closest, abs(at_most[len(found)] / risk - 1))
            if at_most[len(found)] > risk:
                break
            found.append(hundredths)

digest = hashlib.sha256(str(list(factors.values())).encode()).hexdigest()
print(f"The digest is {digest}, and the closest chance is {closest:.1e} of its limit away from it.")
assert digest in (pathlib.Path(__file__).parent / "../src/factors.tests").read_text()
