#!/usr/bin/env python3
"""No pinch puts the buttons out of reach."""
from chromium import DESKTOP, PHONE, Page, run_tests


def test_pinching_the_help_leaves_the_buttons_in_reach(browser):
    with Page(browser, PHONE) as page:
        page.choose("Help")
        page.spread_fingers(30, 400)
        page.touch([(4, 400)])
        assert page.scale() == 1, f"the page has grown to {page.scale():.2f} times its size"
        assert not page.has_dialog()


def raise_question(page):
    page.choose("Cut lines")
    page.mouse("mousePressed", (200, 200), "left", 1)
    page.mouse("mouseMoved", (200, 600), "left", 1)
    page.mouse("mouseReleased", (200, 600), "left", 0)
    page.choose("New country")
    assert page.has_dialog()


def test_no_pinch_enlarges_the_page_wherever_it_lands(browser):
    screens = {"the country": lambda page: None, "the help": lambda page: page.choose("Help"),
               "the question": raise_question}
    enlarged = []
    for size, spread in [(PHONE, Page.spread_fingers), (DESKTOP, Page.spread_on_trackpad)]:
        for name, show in screens.items():
            with Page(browser, size) as page:
                show(page)
                parts = ["h1", ".totals", ".hint", ".tools button", ".tools > :last-child"]
                parts += ["dialog[open]", "dialog[open] button"] if page.has_dialog() else []
                grid = [(x, y) for x in (8, 30, size[0] / 2) for y in (8, 200, 400, size[1] - 8)]
                for place in grid + [page.middle(part) for part in parts]:
                    spread(page, *place)
                    if page.scale() != 1:
                        enlarged.append(f"{name} in {size}, at {place}")
                        break
    assert not enlarged, "the page grew on " + "; ".join(enlarged)


def test_a_pinch_still_zooms_the_country(browser):
    for size, spread in [(PHONE, Page.spread_fingers), (DESKTOP, Page.spread_on_trackpad)]:
        with Page(browser, size) as page:
            assert "No line reaches here" in page.read("document.body.innerText")
            spread(page, size[0] / 2, 300)
            assert "No line reaches here" not in page.read("document.body.innerText"), size


def test_a_finger_still_scrolls_the_help(browser):
    with Page(browser, PHONE) as page:
        page.choose("Help")
        page.touch(*[[(200, y)] for y in range(500, 300, -20)])
        assert page.read("document.querySelector('.words').scrollTop") > 50


run_tests(globals())
