#!/usr/bin/env -S python3 -B
"""At any width, the horses that can be seen to have changed are those whose coats differ. From 640
pixels up, each has its label too."""
from support.chart import horses, seen_with_peaks
from support.chromium import open_page
from support.steps import expect, play_topmost_pots

# This game changes two coats in three, and many of its bars cover another's outline.
with open_page() as page:
    play_topmost_pots(page, "The Great Trotter")
    expect(page.texts(".words p")[1], "24 coats had to change.", "the count")
    for width in [320, 390, 639, 640, 768, 899, 900, 1024, 1280]:
        page.resize(width, 1000)
        page.click("As painted")
        painted = horses(page)
        expect(seen_with_peaks(page), [], f"changed, as painted, at {width}")

        page.click("With hindsight")
        changed = [after[0] for before, after in zip(painted, horses(page)) if before != after]
        expect((len(changed), len(painted)), (24, 36), "the coats that differ")
        expect(seen_with_peaks(page), changed, f"changed, with hindsight, at {width}")
        if width < 640:
            continue

        labels = [label for label in page.boxes(".bar b") if label.width > 0]
        expect(len(labels), 36, f"the labels at {width}")
        for bar, label in zip(page.boxes(".bar"), labels):
            assert bar.left <= label.left and label.right <= bar.right, f"a label spills at {width}"
