#!/usr/bin/env -S python3 -B
"""A prize that has been on show for a second outlasts a browser that's killed."""
import time
from concurrent.futures import ThreadPoolExecutor

from support.chromium import open_page
from support.steps import TO_PUZZLES, expect, open_puzzle, play_topmost_pots, send


def prizes(page):
    """Looks at the opening screen for a second, and reads each ribbon and then each star."""
    time.sleep(1)
    best = "[it.ariaLabel.replace('Play against ', ''), it.title.replace('Your best: ', '')]"
    ribbons = page.each(".opponent[title]", best)
    page.click(TO_PUZZLES)
    stars = page.each(".puzzle[title]", best)
    page.click("New game")
    return dict(ribbons + stars)


def expect_after_a_kill(page, wanted):
    page.kill()
    page.start()

    # What a crash took comes back a moment after the page opens, and later on a busy machine.
    for _ in range(10):
        found = prizes(page)
        if found == wanted:
            break
    expect(found, wanted, "the prizes after a kill")


def win_gold_ribbon(page):
    play_topmost_pots(page, "The Great Trotter")
    expect(page.texts(".award"), ["Gold ribbon!"], "the award")
    time.sleep(1)


def in_a_new_profile():
    with open_page() as page:
        open_puzzle(page, "Meet them all")
        send(page, 8, 15)
        page.wait_for(".award")
        page.click("Puzzles")
        page.click("New game")
        win_gold_ribbon(page)
        expect_after_a_kill(page, {"The Great Trotter": "Gold", "Meet them all": "Gold"})


def with_an_earlier_pages_prizes():
    saved = {
        "ribbons": '{"best":{"carefree":"silver"}}',
        "stet-account/:unsent/stars": '{"best":{"meet":"gold"}}',
    }
    held = {"Bertie": "Silver", "Meet them all": "Gold"}
    with open_page() as page:
        # Chromium puts this on disk within five seconds, and then nothing more for a minute. So
        # after the kill the page copies the silver afresh, while the gold is still on its way back.
        page.run(f"void Object.assign(localStorage, {saved})")
        time.sleep(7)
        page.load()
        expect(prizes(page), held, "the earlier page's prizes")
        win_gold_ribbon(page)
        for _ in range(2):
            expect_after_a_kill(page, held | {"The Great Trotter": "Gold"})


# Each spends half a minute waiting for its horses, so they run side by side.
with ThreadPoolExecutor() as pool:
    for run in [pool.submit(in_a_new_profile), pool.submit(with_an_earlier_pages_prizes)]:
        run.result()
