"""Things that a person does, for the scripts."""

TO_PUZZLES = "Learn the tricks in twelve puzzles"


def expect(found, wanted, what):
    assert found == wanted, f"{what}: found {found}, but wanted {wanted}"


def open_puzzle(page, title):
    page.click(TO_PUZZLES)
    page.click(title)


def send(page, enters, leaves):
    slide = "it.dispatchEvent(new Event('input', { bubbles: true }))"
    for handle, minute in [("Enters", 0), ("Leaves", leaves), ("Enters", enters)]:
        # A handle can go all the way to the other only while it has the focus.
        page.each(f"[aria-label={handle}]", "it.focus()")
        page.each(f"[aria-label={handle}]", f"(it.value = {minute}, {slide})")
    page.click("Send in")


def play_topmost_pots(page, ringmaster):
    """Plays a whole game as the painter, taking the topmost pot that fits each time."""
    page.click(f"Play against {ringmaster}")
    while True:
        page.wait_for(".pot.offered, .lens")
        offered = page.each(".pot.offered", "it.ariaLabel")
        if not offered:
            return
        page.click(offered[0])
