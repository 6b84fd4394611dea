"""The math module's functions for Decimals of 70 digits, so that the model can ignore rounding."""
import math
from decimal import Decimal, getcontext
from functools import cache

getcontext().prec = 70

pi = Decimal("3.141592653589793238462643383279502884197169399375105820974944592307816")


def radians(x):
    return x * pi / 180


def degrees(x):
    return x * 180 / pi


def sqrt(x):
    return Decimal(x).sqrt()


def log(x):
    return x.ln()


def hypot(x, y):
    return sqrt(x * x + y * y)


@cache
def sin(x):
    half_turns = round(x / pi)
    x -= half_turns * pi
    total, term, n, square = 0, x, 1, x * x
    while total + term != total:
        total += term
        n += 2
        term *= square / (n - n * n)
    return Decimal(-total if half_turns % 2 else total)


def cos(x):
    return sin(pi / 2 - x)


def tan(x):
    return sin(x) / cos(x)


def atan2(y, x):
    """Starts from a float's answer. What's left over is so small that two terms give its angle."""
    if x == y == 0:
        return Decimal(0)
    guess = Decimal(math.atan2(y, x))
    c, s = cos(guess), sin(guess)
    rest = (y * c - x * s) / (x * c + y * s)
    return guess + rest - rest**3 / 3


def asin(x):
    return atan2(x, sqrt(max(0, 1 - x * x)))


def acos(x):
    return pi / 2 - asin(x)


assert abs(6 * asin(Decimal("0.5")) - pi) < 1e-67
