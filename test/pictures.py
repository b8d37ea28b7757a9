#!/usr/bin/env python3
"""Shows large and clear pictures. A page test can't time their drawing, or read a style."""
import itertools
import sys

sys.dont_write_bytecode = True
from chromium import launch
from observing import NOTE_HEADINGS, end_session, shorten_study, start_with_popup

ADD_PICTURE = """(field, file) => {
  const chosen = new DataTransfer();
  chosen.items.add(file);
  field.files = chosen.files;
  field.dispatchEvent(new Event("change", { bubbles: true }));
}"""


def add_picture(observer, role, make_file):
    field = observer.find(".picker", f"{role} picture") + ".querySelector('input[type=file]')"
    name = observer.run(f"({make_file})().then(file => (({ADD_PICTURE})({field}, file), file.name))")
    observer.find(".chosen", name)


# Its grain makes it as slow to decode as a camera's.
MAKE_PHOTO = """async () => {
  const grain = new ImageData(500, 500);
  grain.data.forEach((_, i) => grain.data[i] = i % 4 == 3 ? 255 : 64 + Math.random() * 128);
  const canvas = new OffscreenCanvas(6000, 4000);
  const pen = canvas.getContext("2d");
  pen.fillStyle = pen.createPattern(await createImageBitmap(grain), "repeat");
  pen.fillRect(0, 0, 6000, 4000);
  return new File([await canvas.convertToBlob({ type: "image/jpeg" })], "photo.jpg", { type: "image/jpeg" });
}"""

# Notes when the browser says that it has put each photo on the display.
NOTE_PAINTS = """
window.paints = [];
new MutationObserver(() => {
  for (const image of document.images) image.elementTiming = "photo";
}).observe(document, { subtree: true, childList: true });
new PerformanceObserver(list => {
  for (const entry of list.getEntries()) paints.push(performance.timeOrigin + entry.renderTime);
}).observe({ type: "element" });
"""


def check_large_photo(browser):
    """A 24-megapixel photo is up when its clocks start, after the same wait as a drawing."""
    with browser.open("?view=study") as observer:
        add_picture(observer, "New", MAKE_PHOTO)
        shorten_study(observer, test_pairs=5)
        observer.click("Run")
        screen = start_with_popup(observer)
        observer.find("button:enabled", "Start trial 1")
        screen.run(NOTE_PAINTS)
        observer.run(NOTE_HEADINGS)
        observer.call("Input.dispatchKeyEvent", type="keyDown", key=" ")
        for number in range(1, 13):
            observer.click(f"Start trial {number}")
        observer.click("Finish")
        observer.find(".trials")
        pictures = observer.texts(".trials tbody td:nth-child(3)")
        headings = observer.run("headings")
        waits, photo_starts = {}, []
        for starting, running in itertools.pairwise(headings):
            if "· Test" in running.get("text", ""):
                picture = pictures[int(running["text"].split()[1]) - 1]
                waits.setdefault(picture, []).append(running["at"] - starting["at"])
                if picture != "Bullseye":
                    photo_starts.append(running["at"])

        # A busy machine only ever adds to these times, so each is judged by its best trial.
        lags = [paint - start for paint, start in zip(screen.run("paints"), photo_starts, strict=True)]
        assert len(lags) == 5 and min(lags) < 50, f"the photo came {lags} ms after its clocks started"
        assert abs(min(waits["Bullseye"]) - min(waits["photo.jpg (new)"])) < 50, f"the waits were {waits}"


# A GIF of 3000 by 2000 pixels, each of whose frames draws just one of them.
MAKE_GIF = """async frame_count => {
  const start = [...new TextEncoder().encode("GIF89a"), 184, 11, 208, 7, 128, 0, 0, 0, 0, 0, 255, 255, 255];
  const frame = [33, 249, 4, 0, 10, 0, 0, 0, 44, 0, 0, 0, 0, 1, 0, 1, 0, 0, 2, 2, 68, 1, 0];
  const bytes = [...start, ...Array(frame_count).fill(frame).flat(), 59];
  return new File([new Uint8Array(bytes)], "large.gif", { type: "image/gif" });
}"""


def check_scaling(browser, frame_count, expected_size):
    """A large picture keeps its shape as it's scaled down, and an animation is left as it is."""
    with browser.open("?view=study") as observer:
        add_picture(observer, "Familiar", f"() => ({MAKE_GIF})({frame_count})")
        observer.click("Run")
        screen = start_with_popup(observer)
        observer.click("Start trial 1")
        image = screen.find(".stimulus:not([hidden]) img.picture")
        size = screen.run(f"[{image}.naturalWidth, {image}.naturalHeight]")
        assert size == expected_size, f"with {frame_count} frames, the baby is shown {size} pixels"


MAKE_CLEAR_PICTURE = """async () => {
  const canvas = new OffscreenCanvas(8, 8);
  canvas.getContext("2d").fillRect(2, 2, 4, 4);
  return new File([await canvas.convertToBlob()], "ink.png", { type: "image/png" });
}"""

COLOR_BEHIND = """element => {
  const color = () => getComputedStyle(element).backgroundColor;
  while (color() == "rgba(0, 0, 0, 0)") element = element.parentElement;
  return color();
}"""


def check_clear_picture(browser):
    """Wherever a picture with clear parts is drawn, it has the backdrop that the baby sees."""
    def backdrop(window):
        return window.run(f"({COLOR_BEHIND})({window.find('img.picture')})")

    with browser.open("?view=study") as observer:
        add_picture(observer, "Familiar", MAKE_CLEAR_PICTURE)
        in_study = backdrop(observer)
        observer.click("Run")
        screen = start_with_popup(observer)
        observer.click("Start trial 1")
        for_baby = backdrop(screen)
        observer.click("My mistake")
        end_session(observer)
        in_results = backdrop(observer)
        assert in_study == for_baby == in_results, f"the baby sees {for_baby}, not {in_study} and {in_results}"


def main():
    with launch() as browser:
        check_large_photo(browser)
        check_scaling(browser, 1, [2048, 1366])
        check_scaling(browser, 2, [3000, 2000])
        check_clear_picture(browser)


if __name__ == "__main__":
    main()
