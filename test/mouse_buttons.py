#!/usr/bin/env python3
"""Drags on the built page with each of a mouse's buttons, since a page test has only the main one."""
import sys

sys.dont_write_bytecode = True
from chromium import mouse_button, open_page

with open_page() as tab:
    tab.resize(1280, 800)
    for button, trails in [("right", 0), ("middle", 0), ("left", 1)]:
        tab.lead((200, 300), (1000, 300), 400, device=mouse_button(button))
        kept = tab.run("JSON.parse(localStorage.getItem('field'))?.routes.length ?? 0")
        assert kept == trails, f"the {button} button left {kept} trails"
