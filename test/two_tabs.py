#!/usr/bin/env python3
"""Has a mentor write puzzles in two tabs, on a local network over plain http.

A browser has no locks at such an address, and a scene's tabs always do.
"""
import os
import time

import built_server
import chromium

NAME = "club.test"
SITE = f"http://{NAME}:{os.environ['PORT']}"
TOAST = {"Title": "Make toast", "Line 1": "slice the bread"}
OTHER = {"Title": "Other", "What should the program do?": "Hop.", "Line 1": "a", "Line 2": "b", "Line 3": "c"}


def settle():
    """Gives the tabs time to store what was typed, and to hear from each other."""
    time.sleep(0.5)


def sign_in(browser):
    tab = browser.open_tab(SITE)
    tab.type("Email", "admin@example.com")
    tab.type("Password", "a-long-password")
    tab.click("Sign in")
    tab.find("Sign out")
    assert not tab.run("isSecureContext")


def write(tab, fields):
    for label, text in fields.items():
        tab.type(label, text)
    settle()


def leave_by(tab, button):
    tab.click(button)
    tab.wait_for("!document.querySelector('form.editor')")
    settle()


def check_has(tab, fields):
    tab.find("Title")
    settle()
    shown = {label: tab.value(label) for label in fields}
    assert shown == fields, shown


def cancel(tab):
    leave_by(tab, "Cancel")


def save_another(tab):
    write(tab, OTHER)
    leave_by(tab, "Save")


def check_kept_through(browser, ending):
    first = browser.open_tab(f"{SITE}/puzzles/new")
    write(first, TOAST)
    ending(browser.open_tab(f"{SITE}/puzzles/new"))
    check_has(first, TOAST)
    first.reload()
    check_has(first, TOAST)
    cancel(first)


os.environ |= {"HOSTS": NAME, "STET_BEHIND_PROXY": "none"}
with built_server.running(), chromium.running(NAME) as browser:
    sign_in(browser)
    for ending in [cancel, save_another]:
        check_kept_through(browser, ending)
