#!/usr/bin/env python3
"""The whole picture comes back after the browser's graphics are reset, as a driver's can be."""
from chromium import elements, run_checks
from playing import FIRST_ANSWER, ink, ink_all, visit

GPU = [
    "--enable-gpu", "--use-angle=swiftshader", "--enable-unsafe-swiftshader",
    "--ignore-gpu-blocklist", "--enable-gpu-rasterization",
]

# A small copy of each canvas. Reading the canvas itself could move it off the GPU.
PICTURES = f"""(async () => {{
    for (let frame = 0; frame < 6; frame++) await new Promise(requestAnimationFrame)
    return {elements('canvas')}.map(canvas => {{
        const pen = new OffscreenCanvas(16, 16).getContext('2d')
        pen.drawImage(canvas, 0, 0, 16, 16)
        return Array.from(pen.getImageData(0, 0, 16, 16).data)
    }})
}})()"""


def is_same(picture, other):
    """The GPU may round a color the other way when it paints the same thing again."""
    return all(abs(one - another) <= 1 for one, another in zip(picture, other, strict=True))


def reset_graphics(tab, while_lost=""):
    tab.evaluate(f"""self.restored = new Set()
        addEventListener('contextlost', () => {{ {while_lost} }}, {{ capture: true, once: true }})
        addEventListener('contextrestored', event => restored.add(event.target), true)""")
    tab.send("Browser.crashGpuProcess")
    tab.wait_for(f"restored.size == {elements('canvas')}.length")


def the_stream_and_the_valley_come_back(tab):
    visit(tab, "?reach=ford&survey=1")
    banks, _, valley, _ = tab.evaluate(PICTURES)
    assert any(banks) and any(valley)
    reset_graphics(tab)
    tab.click("#cell-A1")
    after = tab.evaluate(PICTURES)
    assert is_same(after[0], banks), "the stream is missing"
    assert is_same(after[2], valley), "the valley is missing"


def every_canvas_comes_back_unasked_each_time(tab):
    visit(tab, "?reach=spring&survey=1")
    ink_all(tab, FIRST_ANSWER)
    tab.click("#cell-B2")  # This is where it opens.
    finale = tab.evaluate(PICTURES)
    tab.click("[aria-label=Finished] .primary")
    beck = tab.evaluate(PICTURES)
    for while_lost, before in [("", beck), ("history.back()", finale)]:
        reset_graphics(tab, while_lost)
        is_back = list(map(is_same, tab.evaluate(PICTURES), before))
        assert all(is_back), f"which canvases are as they were: {is_back}"
    expect_no_scenery_painted_in_play(tab)


def expect_no_scenery_painted_in_play(tab):
    """It takes too long to paint at each move."""
    tab.click("[aria-label=Finished] .primary")
    tab.evaluate(PICTURES)
    tab.evaluate("""self.wiped = new Set()
        const { clearRect } = CanvasRenderingContext2D.prototype
        CanvasRenderingContext2D.prototype.clearRect = function (...box) {
            wiped.add(this.canvas.id)
            clearRect.apply(this, box)
        }""")
    ink(tab, "A2", 3, 2)
    tab.evaluate(PICTURES)
    assert tab.evaluate("[...wiped].sort()") == ["plan", "section"]


if __name__ == "__main__":
    run_checks(
        the_stream_and_the_valley_come_back,
        every_canvas_comes_back_unasked_each_time,
        flags=GPU,
    )
