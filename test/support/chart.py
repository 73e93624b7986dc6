"""Reads the chart from a picture of it, where nothing that's covered or colorless counts."""


def contrast(one, other):
    """WCAG's ratio between two colors, from 1 to 21. A drawing needs 3 to be seen."""
    def brightness(color):
        weighted = zip([0.2126, 0.7152, 0.0722], color)
        return 0.05 + sum(weight * (part / 255) ** 2.2 for weight, part in weighted)

    darker, lighter = sorted([brightness(one), brightness(other)])
    return lighter / darker


def is_red(color):
    return color[0] > 2 * max(color[1:]) + 30


def inks_at(page, points):
    """The color at each point, or None where it doesn't stand out from the paper."""
    [board] = page.boxes(".board")
    paper, *colors = page.colors_at([(board.right - 3, board.top + 100), *points])
    return [color if contrast(color, paper) >= 3 else None for color in colors]


def horses(page):
    """Each bar's name, stay and coat."""
    return page.each(".bar", "it.title.split(', ')")


def seen_as_changed(page):
    """The horses that have a mark, other than a red one, over the middle of their top edge."""
    page.settle()
    inks = inks_at(page, [(bar.x + bar.width / 2, bar.top - 2) for bar in page.boxes(".bar")])
    return [horse[0] for horse, ink in zip(horses(page), inks) if ink and not is_red(ink)]
