"""Reads the chart from a picture of it, where nothing that's covered or colorless counts."""


def contrast(one, other):
    """WCAG's ratio between two colors, from 1 to 21. A drawing needs 3 to be seen."""
    def brightness(color):
        weighted = zip([0.2126, 0.7152, 0.0722], color)
        return 0.05 + sum(weight * (part / 255) ** 2.2 for weight, part in weighted)

    darker, lighter = sorted([brightness(one), brightness(other)])
    return lighter / darker


def is_red(color):
    return color[0] > 2 * max(color[1:]) + 30


def inks_at(page, points):
    """The color at each point, or None where it doesn't stand out from the paper."""
    [board] = page.boxes(".board")
    paper, *colors = page.colors_at([(board.right - 3, board.top + 100), *points])
    return [color if contrast(color, paper) >= 3 else None for color in colors]


def horses(page):
    """Each bar's name, stay and coat."""
    return page.each(".bar", "it.title.split(', ')")


def seen_with_peaks(page):
    """The horses that have a mark, other than a red one, over the middle of their top edge."""
    page.settle()
    inks = inks_at(page, [(bar.x + bar.width / 2, bar.top - 2) for bar in page.boxes(".bar")])
    return [horse[0] for horse, ink in zip(horses(page), inks) if ink and not is_red(ink)]


def seen_as_marked(page):
    """The horses that have a red line running along just under them."""
    page.settle()
    inks = inks_at(page, [(bar.x + bar.width / 3, bar.bottom + 2.5) for bar in page.boxes(".bar")])
    return [horse[0] for horse, ink in zip(horses(page), inks) if ink and is_red(ink)]


def seen_crowds(page):
    """How many horses the "In the ring" row shows in each minute, and the minutes that are red."""
    seats = [(seat.x + seat.width / 2, seat.y + seat.height / 2) for seat in page.boxes(".crowd i")]
    inks = inks_at(page, seats)
    taken = [[ink for ink in inks[3 * minute:3 * minute + 3] if ink] for minute in range(36)]
    return list(map(len, taken)), [minute for minute in range(36) if any(map(is_red, taken[minute]))]
