"""Plain arithmetic that the scripts share."""


def split_primes(limit):
    """The primes 4k + 1 below the limit."""
    return [p for p in range(5, limit, 4) if all(p % d for d in range(3, int(p**0.5) + 1, 2))]


def half(x, y):
    return 0 if y > 0 or (y == 0 and x > 0) else 1


def has_smaller_angle(p, q):
    return (half(*p), p[1] * q[0]) < (half(*q), p[0] * q[1])
