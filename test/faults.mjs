// This runs in the page, in a window that's `width` wide. It returns a sentence for each button,
// note or mark that can't be seen whole by scrolling up and down, or that something else covers.
export function findFaults(width) {
  const boxOf = (it) => it.getBoundingClientRect();
  const fitsAcross = (box, outer) => Math.max(outer.left - box.left, box.right - outer.right) < 1;
  const fitsDown = (box, outer) => Math.max(outer.top - box.top, box.bottom - outer.bottom) < 1;

  // A phone widens its window to hold a page that's too wide, and a scroll bar narrows one.
  const right = Math.min(width, document.documentElement.clientWidth);
  const screen = { left: 0, right, top: 0, bottom: innerHeight };

  // These are the boxes that would cut it off, and the paper, which it mustn't hang over.
  function framesOf(element) {
    const outer = element.matches("dialog") ? null : element.parentElement;
    if (outer === null || outer === document.body) return [];
    const isFrame = outer.matches(".paper") || getComputedStyle(outer).overflow !== "visible";
    return [...(isFrame ? [outer] : []), ...framesOf(outer)];
  }

  function holdsItsLabel(button) {
    const label = new Range();
    label.selectNodeContents(button);
    return fitsAcross(boxOf(label), boxOf(button)) && fitsDown(boxOf(label), boxOf(button));
  }

  // It tries the middle, and just inside each edge.
  function isUncovered(element) {
    const { x, y, width, height } = boxOf(element);
    const points = [[0.5, 0.5], [0.08, 0.5], [0.92, 0.5], [0.5, 0.12], [0.5, 0.88]];
    return points.every(([across, down]) =>
      element.contains(document.elementFromPoint(x + across * width, y + down * height)),
    );
  }

  function faultOf(element) {
    const frames = framesOf(element);
    const fits = (way) => [screen, ...frames.map(boxOf)].every((it) => way(boxOf(element), it));
    if (!fits(fitsAcross)) return "is cut off at the side";
    if (element.matches("button") && !holdsItsLabel(element)) return "is too small for its label";

    function showsAt(block) {
      element.scrollIntoView({ block, behavior: "instant" });
      return fits(fitsDown) && isUncovered(element);
    }

    // Only a hint may stay at the foot of the screen, over whatever is scrolled there.
    const places = document.querySelector(".hinting") === null ? ["start", "end"] : ["start"];
    return places.every(showsAt) ? null : "is covered, or cut off above or below";
  }

  const scope = document.querySelector("dialog[open]") ?? document;
  const faults = [];
  for (const box of document.querySelectorAll("html, dialog, .notes, [role=tablist]")) {
    const room = Math.min(width, box.clientWidth);
    if (box.scrollWidth > room) faults.push(`<${box.localName}> scrolls sideways`);
  }

  const parts = "button, [role=button], [role=tab], .notes li, .tag, .mark";
  for (const element of scope.querySelectorAll(parts)) {
    const fault = element.checkVisibility() ? faultOf(element) : null;
    if (fault !== null) faults.push(`"${element.ariaLabel ?? element.textContent}" ${fault}`);
  }

  return [...new Set(faults)];
}
