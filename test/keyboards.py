#!/usr/bin/env python3
"""Presses keys on other keyboards. A page test can't give a key's place apart from what it types."""
import itertools
import sys

sys.dont_write_bytecode = True
from chromium import launch
from observing import shorten_study


def press(observer, typed, place):
    for kind in ["keyDown", "keyUp"]:
        observer.call("Input.dispatchKeyEvent", type=kind, key=typed, code=f"Key{place.upper()}")


def check_key(browser, typed, place, expected, is_in_trial=True):
    with browser.open() as observer:
        observer.click("Ada")
        if is_in_trial:
            observer.click("Start trial 1")
        press(observer, typed, place)
        guide = observer.text(".guide")
        assert expected in guide, f"after {typed} in {place}'s place, the guide says {guide}"


PLACES = "fcdmube"

# What each keyboard types in those places. Some of these are vowel signs, and one is a ligature.
OTHER_ALPHABETS = {
    "Russian": "а с в ь г и у",
    "Russian with Caps Lock": "А С В Ь Г И У",
    "Greek": "φ ψ δ μ θ β ε",
    "Hebrew": "כ ב ג צ ו נ ק",
    "Arabic": "ب ؤ ي ة ع \ufefb ث",
    "Georgian": "ფ ც დ მ უ ბ ე",
    "Korean": "ㄹ ㅊ ㅇ ㅡ ㅕ ㅠ ㄷ",
    "Thai": "ด แ ก ท \u0e35 \u0e34 \u0e33",
    "Hindi": "\u093f म \u094d स ह व \u093e",
}

NO_SHORTCUTS = {
    "Latin letters": "a é ı ş ğ ç ß",
    "signs and digits": ", ; 1 µ № ٣ ।",
    "named keys": "Dead Process Unidentified Dead Process Unidentified Dead",
}


def play_letters(browser, keyboard):
    """Uses each letter key after a trial, and gives what the observer saw before and after each."""
    with browser.open("?view=study") as observer:
        shorten_study(observer)
        for words in ["Run", "Ada", "Start trial 1"]:
            observer.click(words)
        observer.find(".verdict", "Never looked")
        typed = dict(zip(PLACES, keyboard.split(), strict=True))
        seen = [observer.texts(".guide h2, .verdict p, dialog h2")]
        for place in PLACES:
            press(observer, typed[place], place)
            seen.append(observer.texts(".guide h2, .verdict p, dialog h2"))
        return seen


def check_keyboards(browser):
    """A letter of another alphabet does what the US letter in its place does, and no other key does."""
    expected = play_letters(browser, " ".join(PLACES))
    assert all(before != after for before, after in itertools.pairwise(expected)), expected
    for name, keyboard in OTHER_ALPHABETS.items():
        assert play_letters(browser, keyboard) == expected, f"the keys differ in {name}"
    for name, keyboard in NO_SHORTCUTS.items():
        assert play_letters(browser, keyboard) == [expected[0]] * 8, f"{name} did something"


def main():
    with launch() as browser:
        for typed in "аАφ":
            check_key(browser, typed, "F", "Trial 1 is excluded. Baby was fussy.")
        check_key(browser, "в", "D", "Trial 1 is excluded. Distraction in the room.")
        check_key(browser, "и", "B", "Time for a break", is_in_trial=False)

        # These two are a Dvorak keyboard's.
        check_key(browser, "f", "Y", "Trial 1 is excluded. Baby was fussy.")
        check_key(browser, "u", "F", "Trial 1 · Habituation")
        check_keyboards(browser)


if __name__ == "__main__":
    main()
