"""What the model notes about a review, for its working."""
from collections import namedtuple

# A month's figure as it stood on the review's date. `replaced` is None unless it's a revision.
Figure = namedtuple("Figure", "index month value published replaced")

# `base` is the Figure that it starts from.
Estimate = namedtuple("Estimate", "month value expected base")

NamedValue = namedtuple("NamedValue", "name value")
Condition = namedtuple("Condition", "formula holds")

# The value that a figure had at the review on `day`.
Use = namedtuple("Use", "day value")
ChangedFigure = namedtuple("ChangedFigure", "figure last_use")
