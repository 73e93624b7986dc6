#!/usr/bin/env -S python3 -B
"""With forced colors, light or dark, a picture of the chart still shows all that a player needs."""
from support.chart import horses, seen_as_marked, seen_crowds
from support.chromium import open_page
from support.steps import expect, open_puzzle, send


# This is case 8 of the ticket "A lost ribbon, and four faults in the chart".
def meet_them_all(page):
    open_puzzle(page, "Meet them all")
    [pad] = page.boxes(".pad")
    page.drag(*[(pad.x + pad.width * minute / 36, pad.y + 10) for minute in [4.5, 12.5]])
    warning = "The ring already holds three in minute 5. Keep out of the red."
    expect((page.texts(".words p"), len(horses(page))), ([warning], 4), "the refusal")
    crowds, red_minutes = seen_crowds(page)
    expect(red_minutes, [5], "the red minutes")
    expect([crowds[2], crowds[4], crowds[12]], [1, 2, 0], "the crowds")
    expect(seen_as_marked(page), ["Apple", "Biscuit", "Clover"], "the horses that it meets")
    send(page, 9, 16)
    page.wait_for(".lens")
    expect(seen_as_marked(page), ["Ember"], "the blame")


with open_page() as page:
    for scheme in ["light", "dark"]:
        page.force_colors(scheme)
        page.resize(1280, 1000)
        page.load()
        meet_them_all(page)
