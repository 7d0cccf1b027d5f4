"""The Python side of regression.stet.

statistics.linear_regression takes one variable at a time. So the columns are first made orthogonal,
by regressing each on the earlier ones, and then each can be fitted by itself.
"""
from math import fsum, hypot
from statistics import NormalDist, linear_regression

# A column has nothing of its own if less than this share of its length is left.
NEGLIGIBLE = 1e-8


def slope(xs, ys):
    return linear_regression(xs, ys, proportional=True).slope


def plus(xs, multiple, ys):
    return [x + multiple * y for x, y in zip(xs, ys, strict=True)]


def orthogonal_parts(columns):
    """Returns what each column adds to the earlier ones, with the multiples of the columns that make it."""
    parts = []
    for index, column in enumerate(columns):
        part, recipe = column, [float(other == index) for other in range(len(columns))]
        for earlier, earlier_recipe in parts:
            shared = slope(earlier, part)
            part, recipe = plus(part, -shared, earlier), plus(recipe, -shared, earlier_recipe)
        if hypot(*part) > NEGLIGIBLE * hypot(*column):
            parts.append((part, recipe))
    return parts


def fit(columns, values):
    parts = orthogonal_parts(columns)
    if len(parts) < len(columns):
        return None
    multiples = [0.0] * len(columns)
    for part, recipe in parts:
        multiples = plus(multiples, slope(part, values), recipe)
    return multiples


def leverage(columns, point):
    return fsum(
        (fsum(r * p for r, p in zip(recipe, point, strict=True)) / hypot(*part)) ** 2
        for part, recipe in orthogonal_parts(columns)
    )


def normal_quantile(probability):
    return NormalDist().inv_cdf(probability)
