// Measures the dashboard, and finds what's wrong with where it lies.
import { readCamera } from "./chromium.mjs"

// This runs in the page, and gives the box of everything that's written or can be pressed.
function readBoxes() {
  const all = selector => [...document.querySelectorAll(selector)]
    .filter(element => element.checkVisibility() && !element.closest(".away"))
    .filter(element => getComputedStyle(element).clipPath === "none")
  const boxOf = element => {
    // Text may spill out of its element.
    const text = new Range()
    if (element.childElementCount === 0) text.selectNodeContents(element)
    const boxes = [element.getBoundingClientRect(), ...text.getClientRects()]
    const [left, right] = [Math.min(...boxes.map(b => b.left)), Math.max(...boxes.map(b => b.right))]
    return { name: element.textContent, left, right, top: boxes[0].top, bottom: boxes[0].bottom }
  }
  return {
    panel: { ...boxOf(document.querySelector(".panel")), name: "the panel" },
    isPanelOverfull: all(".dashboard, .panel").some(it => it.scrollWidth > it.clientWidth),
    layers: all(".layer").map(boxOf),
    tracks: all(".track").map(track => ({ ...boxOf(track), name: "a gauge's track" })),
    items: all(".morning, .panel dt, .panel dd:not(.track), .panel button").map(boxOf),
    words: all(".notices p, .finale").map(boxOf),
    title: all(".banner > *").map(boxOf),
  }
}

const holds = (outer, inner) =>
  inner.left >= outer.left && inner.right <= outer.right
    && inner.top >= outer.top && inner.bottom <= outer.bottom
const overlap = (one, other, slack = 0) =>
  Math.min(one.right, other.right) - Math.max(one.left, other.left) > slack
    && Math.min(one.bottom, other.bottom) - Math.max(one.top, other.top) > slack

// All that a school within 3° of level can cover. Its yard reaches 9 units below the floor, and once
// it's off the street its low corner is 44 units up.
function schoolBox({ scale, x, y }, isAloft) {
  const [top, bottom] = isAloft ? [-466, 9 - 44] : [-422, 9]
  const sides = { left: x - 395 * scale, right: x + 395 * scale }
  return { ...sides, top: y + top * scale, bottom: y + bottom * scale, spire: y - 398 * scale, floor: y }
}

function* faultsIn(boxes, school, width, height, isLevel) {
  const { panel, isPanelOverfull, layers, tracks, items, words, title } = boxes
  const view = { left: 0, right: width, top: 0, bottom: height }
  for (const box of [{ ...school, name: "the school" }, panel, ...layers, ...tracks, ...words, ...title]) {
    if (!holds(view, box)) yield `${box.name} isn't all in view`
  }
  if (layers.length !== 3) yield "a layer is missing"
  if (isPanelOverfull) yield "the panel holds something wider than itself"
  if (panel.top <= school.floor) yield "the panel is above the floor"
  for (const [i, item] of items.entries()) {
    if (!holds(panel, item)) yield `${item.name} spills out of the panel`
    if (items.slice(0, i).some(other => overlap(item, other, 1))) yield `${item.name} is overlapped`
  }
  for (const [i, box] of words.entries()) {
    if ([panel, ...words.slice(0, i)].some(other => overlap(box, other))) yield `${box.name} is overlapped`
  }
  const hasRoomForWords = isLevel && Math.max(width, height) >= 568
  for (const box of hasRoomForWords ? [panel, ...words] : [panel]) {
    if (overlap(box, school)) yield `${box.name} lies over the school`
  }
  if (hasRoomForWords && title.some(box => box.bottom > school.spire)) yield "the title is on the spire"
}

// Resizes the tab, and returns its faults and the height in pixels at which the floor rests.
export async function inspect(tab, width, height, { isLevel, isAloft, isCompact }) {
  await tab.resize(width, height)
  const [camera, boxes] = await tab.run(
    `async () => { await runFrames(2, 0); return [(${readCamera})(), (${readBoxes})()] }`)
  const faults = [...faultsIn(boxes, schoolBox(camera, isAloft), width, height, isLevel)]

  // The school makes way for a panel that has wrapped onto another row, so nothing else shows that.
  const leastTop = (width < height ? 0.66 : 0.73) * height
  if (isCompact && boxes.panel.top <= leastTop) faults.push("the panel takes too much of the window")
  return { faults, floor: camera.y }
}
