"""Steps and questions that the scripts share."""
import json

from chromium import element

FIRST_ANSWER = dict(A1=(3, 4), A2=(2, 1), B2=(3, 3), B3=(2, 4), C1=(1, 1), C2=(2, 2), C3=(3, 4))


def begin_visit(tab, query):
    """Returns as soon as the page shows."""
    # While something is on its way to the disk, the page would ask before it's left.
    tab.wait_for("dispatchEvent(new Event('beforeunload', { cancelable: true }))")
    tab.evaluate("self.is_left = true")
    tab.call("Page.navigate", url=f"{tab.browser.address}/{query}")
    tab.wait_for(f"!self.is_left && location.search && !!{element('#cells button')}")


def visit(tab, query):
    begin_visit(tab, query)
    wait_until_ready(tab)


def wait_until_ready(tab):
    tab.wait_for(f"document.readyState == 'complete' && !!{element('main[aria-busy=false]')}")


def shows(tab, text):
    return text in tab.evaluate("document.body.innerText")


def wait_for_text(tab, text):
    tab.wait_for(f"document.body.innerText.includes({json.dumps(text)})")


def cell(tab, name):
    return tab.evaluate(f"{element('#cell-' + name)}.ariaLabel").removeprefix(f"{name}: ")


def inked(depth, speed):
    """What `cell` says of one that has this pair in ink."""
    return f"depth {depth}, speed {speed}, carries {depth * speed}"


def pair(depth, speed):
    return f"[aria-label^='Depth {depth} × speed {speed} ']:enabled"


def ink(tab, name, depth, speed):
    tab.click(f"#cell-{name}")
    tab.click(pair(depth, speed))


def ink_all(tab, pairs):
    for name, factors in pairs.items():
        ink(tab, name, *factors)


def fill_storage(tab):
    tab.evaluate("""for (let size = 1 << 22, key = 0; size >= 1; ) {
        try { localStorage['ballast' + key++] = 'x'.repeat(size) } catch { size >>= 1 }
    }""")


def refuse(tab, kinds):
    """From the next visit on, the browser refuses these kinds of storage."""
    refusals = f"""for (const name of {kinds}) Object.defineProperty(self, name, {{
        get() {{ throw new DOMException('refused', 'SecurityError') }}
    }})"""
    tab.call("Page.enable")
    tab.call("Page.addScriptToEvaluateOnNewDocument", source=refusals)
