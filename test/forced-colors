#!/usr/bin/env -S python3 -B
"""With forced colors, light or dark, a picture of the chart still shows all that a player needs."""
import random

from support.chart import horses, seen_as_marked, seen_crowds, seen_with_peaks
from support.chromium import open_page
from support.steps import expect, open_puzzle, send


def failed_puzzle(page):
    """Sketches a stay that's too crowded, and then sends one that's blamed."""
    open_puzzle(page, "Meet them all")
    [pad] = page.boxes(".pad")
    page.drag(*[(pad.x + pad.width * minute / 36, pad.y + 10) for minute in [4.5, 12.5]])
    warning = "The ring already holds three in minute 5. Keep out of the red."
    expect((page.texts(".words p"), len(horses(page))), ([warning], 4), "the refusal")
    crowds, red_minutes = seen_crowds(page)
    expect(red_minutes, [5], "the red minutes")
    expect([crowds[2], crowds[4], crowds[12]], [1, 2, 0], "the crowds")
    expect(seen_as_marked(page), ["Apple", "Biscuit", "Clover"], "the horses that it meets")
    send(page, 9, 16)
    page.wait_for(".lens")
    expect(seen_as_marked(page), ["Ember"], "the blame")


def random_parade(page, seed):
    """Plays both roles at random, and judges a picture at each move by the stays alone."""
    rng, stays, crowds = random.Random(seed), [], [0] * 36
    page.click("Two players, one screen")
    while len(stays) < 10:
        enters = rng.randrange(36)
        stay = range(enters, min(enters + rng.randint(1, 12), 36))
        if any(crowds[minute] == 3 for minute in stay):
            continue

        met = [horse[0] for horse, other in zip(horses(page), stays) if set(other) & set(stay)]
        stays.append(stay)
        crowds = [sum(minute in other for other in stays) for minute in range(36)]
        full = [minute for minute in range(36) if crowds[minute] == 3]
        send(page, stay.start, stay.stop)
        expect(seen_as_marked(page), met, f"the horses that the last of {stays} meets")
        expect(seen_crowds(page), (crowds, full), f"the crowds of {stays}")
        page.click(rng.choice(page.each(".pot.offered", "it.ariaLabel")[:2]))

    painted = horses(page)
    page.click("End parade")
    page.click("With hindsight")
    changed = [after[0] for before, after in zip(painted, horses(page)) if before != after]
    assert full and changed, f"seed {seed} tests too little"
    expect(seen_with_peaks(page), changed, f"the changed horses of {painted}")
    expect((seen_crowds(page), seen_as_marked(page)), ((crowds, full), []), "the finale")


with open_page() as page:
    for scheme in ["light", "dark"]:
        page.force_colors(scheme)
        page.resize(1280, 1000)
        page.load()
        failed_puzzle(page)
        for seed, width in [(1, 1280), (2, 390)]:
            page.resize(width, 1000)
            page.load()
            random_parade(page, seed)
