#!/usr/bin/env python3
"""A tool works only while it's held down."""
from chromium import DESKTOP, Page, run_tests

# In the first country, there's a line between these, and none at the start.
START, END = (690, 460), (700, 300)

ALT, CTRL, META, SHIFT = 1, 2, 4, 8


def shears(browser):
    page = Page(browser, DESKTOP)
    page.choose("Cut lines")
    page.mouse("mouseMoved", START)
    return page


def has_cut(page):
    page.settle()
    page.choose("New country")
    return page.has_dialog()


def key(page, kind, name, code, modifiers=0):
    page.send("Input.dispatchKeyEvent", type=kind, key=name, code=code, modifiers=modifiers)


def test_the_shears_stop_when_the_main_button_is_let_go_under_the_right_one(browser):
    with shears(browser) as page:
        page.mouse("mousePressed", START, "left", 1)
        page.mouse("mousePressed", START, "right", 3)
        page.mouse("mouseReleased", START, "left", 2)
        page.mouse("mouseMoved", END, "right", 2)
        assert not has_cut(page), "a line was cut"


def test_the_shears_stop_when_x_is_let_go_under_option(browser):
    with shears(browser) as page:
        key(page, "keyDown", "x", "KeyX")
        key(page, "keyDown", "Alt", "AltLeft", ALT)
        key(page, "keyUp", "≈", "KeyX", ALT)
        key(page, "keyUp", "Alt", "AltLeft")
        page.mouse("mouseMoved", END)
        assert not has_cut(page), "a line was cut"


def test_the_shears_go_on_when_only_something_else_is_let_go(browser):
    with shears(browser) as page:
        page.mouse("mousePressed", START, "left", 1)
        page.mouse("mousePressed", START, "right", 3)
        page.mouse("mouseReleased", START, "right", 1)
        page.mouse("mouseMoved", END, "left", 1)
        assert has_cut(page), "they stopped with the main button down"

    with shears(browser) as page:
        key(page, "keyDown", "x", "KeyX")
        key(page, "keyDown", "Shift", "ShiftLeft", SHIFT)
        key(page, "keyUp", "Shift", "ShiftLeft")
        page.mouse("mouseMoved", END)
        assert has_cut(page), "they stopped with X down"


def test_x_is_let_go_under_any_key_and_on_any_keyboard(browser):
    # Each has the other key, and the name that X comes up with. Under Command, a Mac never says that it has.
    others = [("Shift", SHIFT, "X"), ("Control", CTRL, "x"), ("Alt", ALT, "≈"), ("AltGraph", 0, "»"),
              ("CapsLock", 0, "ч"), ("Meta", META, None)]
    stuck = []
    for code in ["KeyX", "KeyB"]:  # The second is where Dvorak has it.
        for other, modifiers, name in others:
            with shears(browser) as page:
                key(page, "keyDown", "x", code)
                key(page, "keyDown", other, other, modifiers)
                if name:
                    key(page, "keyUp", name, code, modifiers)
                page.mouse("mouseMoved", END)
                if has_cut(page):
                    stuck.append(f"{code} under {other}")
    assert not stuck, "it cut after " + ", ".join(stuck)


run_tests(globals())
