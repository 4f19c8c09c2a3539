#!/usr/bin/env python3
"""The whole picture comes back after the browser's graphics are reset, as a driver's can be."""
from chromium import elements, open_tab
from playing import visit

GPU = [
    "--enable-gpu", "--use-angle=swiftshader", "--enable-unsafe-swiftshader",
    "--ignore-gpu-blocklist", "--enable-gpu-rasterization",
]

# A small copy of each canvas. Reading the canvas itself could move it off the GPU.
PICTURES = f"""(async () => {{
    for (let frame = 0; frame < 6; frame++) await new Promise(requestAnimationFrame)
    return {elements('canvas')}.map(canvas => {{
        const pen = new OffscreenCanvas(16, 16).getContext('2d')
        pen.drawImage(canvas, 0, 0, 16, 16)
        return Array.from(pen.getImageData(0, 0, 16, 16).data)
    }})
}})()"""


def reset_graphics(tab):
    tab.evaluate("""self.restored = new Set()
        addEventListener('contextrestored', event => restored.add(event.target), true)""")
    tab.send("Browser.crashGpuProcess")
    tab.wait_for(f"restored.size == {elements('canvas')}.length")


def the_stream_and_the_valley_come_back():
    with open_tab(*GPU) as tab:
        visit(tab, "?reach=ford&survey=1")
        banks, _, valley, _ = tab.evaluate(PICTURES)
        assert any(banks) and any(valley)
        reset_graphics(tab)
        tab.click("#cell-A1")
        after = tab.evaluate(PICTURES)
        assert after[0] == banks, "the stream is missing"
        assert after[2] == valley, "the valley is missing"


def main():
    the_stream_and_the_valley_come_back()


if __name__ == "__main__":
    main()
