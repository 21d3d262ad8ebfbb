#!/usr/bin/env python3
"""Has a mentor write puzzles in two tabs, on a local network over plain http.

A browser has no locks at such an address, and a scene's tabs always do.
"""
import os
import time

import built_server
import chromium

NAME = "club.test"
SITE = f"http://{NAME}:{os.environ['PORT']}"
NEW_PUZZLE = f"{SITE}/puzzles/new"
TOAST = {"Title": "Make toast", "Line 1": "slice the bread"}
OTHER = {"Title": "Other", "What should the program do?": "Hop.", "Line 1": "a", "Line 2": "b", "Line 3": "hop twice"}


def settle():
    """Gives the tabs time to hear from each other."""
    time.sleep(0.2)


def sign_in(browser):
    tab = browser.open_tab(SITE)
    tab.type("Email", "admin@example.com")
    tab.type("Password", "a-long-password")
    tab.click("Sign in")
    tab.find("Sign out")
    assert not tab.run("isSecureContext")


def write(tab, fields):
    for label, text in fields.items():
        tab.type(label, text)
    tab.wait_for(f"JSON.stringify(localStorage).includes('{text}')")


def leave_by(tab, button):
    tab.click(button)
    tab.wait_for("!document.querySelector('form.editor')")
    settle()


def check_has(tab, fields):
    tab.find("Title")
    settle()
    chromium.wait_until(lambda: {label: tab.value(label) for label in fields} == fields, f"it has {fields}")


def cancel(tab, _fields=None):
    leave_by(tab, "Cancel")
    tab.close()


def save(tab, fields):
    write(tab, fields)
    leave_by(tab, "Save")
    tab.close()


def reload_and_cancel(tab, fields):
    write(tab, fields)
    tab.reload()
    check_has(tab, fields)
    cancel(tab)


def check_kept_through(browser, address, is_duplicate, ending, other_fields):
    print(address, "duplicated" if is_duplicate else "opened", ending.__name__)
    first = browser.open_tab(address)
    write(first, TOAST)
    ending(first.duplicate() if is_duplicate else browser.open_tab(address), other_fields)
    check_has(first, TOAST)
    first.reload()
    check_has(first, TOAST)
    cancel(first)


def check_outlasts_its_tab(browser, address):
    """That goes for a second tab's puzzle too, which mustn't need a second tab to be found."""
    first = browser.open_tab(address)
    first.find("Title")
    second = browser.open_tab(address)
    write(second, TOAST)
    cancel(first)
    second.click("Puzzles")
    second.find("New puzzle")
    second.run("history.back()")
    check_has(second, TOAST)
    second.close()
    settle()
    third = browser.open_tab(address)
    check_has(third, TOAST)
    cancel(third)


def check_can_be_taken_over(browser):
    """A tab that crashed can't be told from a live one, so she has to ask for either's puzzle."""
    first = browser.open_tab(NEW_PUZZLE)
    write(first, TOAST)
    second = browser.open_tab(NEW_PUZZLE)
    check_has(second, {"Title": ""})
    second.wait_for("document.body.innerText.includes('“Make toast” is unsaved in another tab')")
    second.click("Continue here")
    check_has(second, TOAST)
    reload_and_cancel(first, OTHER)
    check_has(second, TOAST)

    second.crash()
    third = browser.open_tab(NEW_PUZZLE)
    third.click("Continue here")
    check_has(third, TOAST)
    cancel(third)


def saved_puzzle(browser):
    tab = browser.open_tab(NEW_PUZZLE)
    write(tab, OTHER)
    leave_by(tab, "Save")
    return tab.run("location.href").replace("/results", "/edit")


os.environ |= {"HOSTS": NAME, "STET_BEHIND_PROXY": "none"}
with built_server.running(), chromium.running(NAME) as browser:
    sign_in(browser)
    edit_puzzle = saved_puzzle(browser)
    for is_duplicate in [False, True]:
        for ending in [cancel, save, reload_and_cancel]:
            clue = {"Clue": f"{is_duplicate} {ending.__name__}"}
            check_kept_through(browser, NEW_PUZZLE, is_duplicate, ending, OTHER)
            check_kept_through(browser, edit_puzzle, is_duplicate, ending, clue)
    check_outlasts_its_tab(browser, NEW_PUZZLE)
    check_can_be_taken_over(browser)
