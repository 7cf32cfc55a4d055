#!/usr/bin/env python3
"""Kills a real browser after a change to the table, and checks every frame of its next start."""
import os
import sys
import tempfile
import time
from concurrent.futures import ThreadPoolExecutor

sys.dont_write_bytecode = True
from chromium import Chromium, serve

RECORD_THE_TABLE = """
window.shown = new Set()
new MutationObserver(() => {
  const mat = document.querySelector('.mat')
  if (mat?.querySelector('.petal')) shown.add([...mat.querySelectorAll('.secret text')].map(it => it.textContent).join(' '))
}).observe(document, {subtree: true, childList: true, characterData: true})
"""


def add_words(browser, words):
    browser.wait_until("document.querySelector('#table input')")
    browser.run("document.querySelector('#table input').focus()")
    browser.call("Input.insertText", text=words)


def carry_off(browser, button):
    browser.click(button)
    browser.wait_until("document.querySelector('.mat p')")


def check(address, title, change, message, kept):
    with tempfile.TemporaryDirectory(ignore_cleanup_errors=True) as profile:
        with Chromium(profile) as browser:
            browser.call("Page.navigate", url=address)
            browser.click("2. Hide")
            add_words(browser, "We got a puppy")

            # The browser writes its local storage to disk in this time, and then not for a minute.
            time.sleep(10)
            change(browser)
            time.sleep(5)

        with Chromium(profile) as browser:
            browser.call("Page.addScriptToEvaluateOnNewDocument", source=RECORD_THE_TABLE)
            browser.call("Page.navigate", url=address)
            browser.wait_until("window.shown?.size")
            time.sleep(3)
            found = browser.run("[[...shown], document.querySelectorAll('.place').length]")

    is_right = found == [[message], kept]
    print(f"{'ok' if is_right else 'WRONG'}: after {title}, the table showed {found[0]}, and the shelf has {found[1]}")
    return is_right


def main():
    address = serve(os.environ["SITE"])
    cases = [
        ("Float it", lambda it: carry_off(it, "Float it"), "", 0),
        ("Keep it", lambda it: carry_off(it, "Keep it"), "", 1),
        ("Send it", lambda it: it.click("Send it"), "", 0),
        ("more words", lambda it: add_words(it, " called Max"), "We got a puppy called Max", 0),
    ]
    with ThreadPoolExecutor(len(cases)) as pool:
        results = list(pool.map(lambda case: check(address, *case), cases))

    sys.exit(0 if all(results) else 1)


main()
