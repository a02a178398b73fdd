#!/usr/bin/env python3
"""A tool works only while it's held down."""
from chromium import DESKTOP, Page, run_tests

# In the first country, there's a line between these, and none at the start.
START, END = (690, 460), (700, 300)

ALT = 1


def shears(browser):
    page = Page(browser, DESKTOP)
    page.choose("Cut lines")
    page.mouse("mouseMoved", START)
    return page


def has_cut(page):
    page.settle()
    page.choose("New country")
    return page.has_dialog()


def key(page, kind, name, code, modifiers=0):
    page.send("Input.dispatchKeyEvent", type=kind, key=name, code=code, modifiers=modifiers)


def test_the_shears_stop_when_the_main_button_is_let_go_under_the_right_one(browser):
    with shears(browser) as page:
        page.mouse("mousePressed", START, "left", 1)
        page.mouse("mousePressed", START, "right", 3)
        page.mouse("mouseReleased", START, "left", 2)
        page.mouse("mouseMoved", END, "right", 2)
        assert not has_cut(page), "a line was cut"


def test_the_shears_stop_when_x_is_let_go_under_option(browser):
    with shears(browser) as page:
        key(page, "keyDown", "x", "KeyX")
        key(page, "keyDown", "Alt", "AltLeft", ALT)
        key(page, "keyUp", "≈", "KeyX", ALT)
        key(page, "keyUp", "Alt", "AltLeft")
        page.mouse("mouseMoved", END)
        assert not has_cut(page), "a line was cut"


run_tests(globals())
