"""The parts of a plan as its file has them, for the scripts beside this file."""

YEAR = {"first": "jan", "last": "dec"}


def area(left, top, width, depth):
    return {"left": left, "top": top, "right": left + width - 1, "bottom": top + depth - 1}


def tree(left, top, spread, feet, leaves):
    """Its lowest branches are 6 ft up."""
    crown = {"clearance": 600, "leaves": leaves}
    place = area(left, top, spread, spread)
    return {"name": "Tree", "kind": {"tree": crown}, "area": place, "height": 100 * feet}
