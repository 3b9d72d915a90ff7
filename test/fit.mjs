#!/usr/bin/env node
// On any device, in any window and whatever is being said, the dashboard is all in view and clear of
// a level school, which holds still as the words change. WINDOWS sets how many more to draw.
import { readCamera, withTab } from "./support/chromium.mjs"

const devices = [
  { isTouch: false, text: 16 }, { isTouch: true, text: 16 },
  { isTouch: false, text: 24 }, { isTouch: true, text: 24 }, { isTouch: true, text: 20 },
]

const chosenWindows = [
  [320, 320], [320, 568], [568, 320], [667, 320], [712, 320], [712, 360], [844, 390], [567, 568],
  [360, 640], [390, 650], [390, 700], [650, 650], [768, 1024], [901, 521], [1280, 800], [1366, 650],
]

// Small windows are drawn more often, since that's where room is short.
function windowsFor({ text }) {
  const least = text === 16 ? [320, 320] : [390, 650]
  let seed = text
  const random = () => (seed = seed * 48271 % 2147483647) / 2147483647
  const drawn = Array.from({ length: Number(process.env.WINDOWS ?? 20) }, () =>
    [Math.round(least[0] + 1300 * random() ** 2), Math.round(least[1] + 800 * random() ** 2)])
  return [...chosenWindows.filter(size => size.every((side, i) => side >= least[i])), ...drawn]
}

// This runs in the page, and gives the box of everything that's written or can be pressed.
function readBoxes() {
  const all = selector => [...document.querySelectorAll(selector)]
    .filter(element => element.checkVisibility() && !element.closest(".away"))
    .filter(element => getComputedStyle(element).clipPath === "none")
  const boxOf = element => {
    // Text may spill out of its element.
    const text = new Range()
    if (element.childElementCount === 0) text.selectNodeContents(element)
    const boxes = [element.getBoundingClientRect(), ...text.getClientRects()]
    const [left, right] = [Math.min(...boxes.map(b => b.left)), Math.max(...boxes.map(b => b.right))]
    return { name: element.textContent, left, right, top: boxes[0].top, bottom: boxes[0].bottom }
  }
  return {
    panel: { ...boxOf(document.querySelector(".panel")), name: "the panel" },
    items: all(".morning, .panel dt, .panel dd:not(.track), .panel button").map(boxOf),
    words: all(".notices p, .finale").map(boxOf),
    title: all(".banner > *").map(boxOf),
  }
}

const holds = (outer, inner) =>
  inner.left >= outer.left && inner.right <= outer.right
    && inner.top >= outer.top && inner.bottom <= outer.bottom
const overlap = (one, other, slack = 0) =>
  Math.min(one.right, other.right) - Math.max(one.left, other.left) > slack
    && Math.min(one.bottom, other.bottom) - Math.max(one.top, other.top) > slack

// All that a school within 3° of level can cover. Its yard reaches 9 units below the floor, and once
// it's off the street its low corner is 44 units up.
function schoolBox({ scale, x, y }, isAloft) {
  const [top, bottom] = isAloft ? [-466, 9 - 44] : [-422, 9]
  const sides = { left: x - 395 * scale, right: x + 395 * scale }
  return { ...sides, top: y + top * scale, bottom: y + bottom * scale, spire: y - 398 * scale }
}

function* faultsIn({ panel, items, words, title }, school, width, height, isLevel) {
  const view = { left: 0, right: width, top: 0, bottom: height }
  for (const box of [{ ...school, name: "the school" }, panel, ...words, ...title]) {
    if (!holds(view, box)) yield `${box.name} isn't all in view`
  }
  for (const [i, item] of items.entries()) {
    if (!holds(panel, item)) yield `${item.name} spills out of the panel`
    if (items.slice(0, i).some(other => overlap(item, other, 1))) yield `${item.name} is overlapped`
  }
  for (const [i, box] of words.entries()) {
    if ([panel, ...words.slice(0, i)].some(other => overlap(box, other))) yield `${box.name} is overlapped`
  }
  const hasRoomForWords = isLevel && Math.max(width, height) >= 568
  for (const box of hasRoomForWords ? [panel, ...words] : [panel]) {
    if (overlap(box, school)) yield `${box.name} lies over the school`
  }
  if (hasRoomForWords && title.some(box => box.bottom > school.spire)) yield "the title is on the spire"
}

async function play(device, tab) {
  const text = selector => tab.run(it => document.querySelector(it)?.textContent ?? "", selector)
  const press = async (key, times = 1, shiftKey = false) => {
    for (let i = 0; i < times; i++) {
      await tab.run(init => {
        document.querySelector("main").dispatchEvent(new KeyboardEvent("keydown", init))
        return runFrames(1, 0)
      }, { key, shiftKey, bubbles: true })
    }
  }
  const pressUntil = async (key, shiftKey, part) => {
    for (let i = 0; i < 15; i++) {
      await press(key, 1, shiftKey)
      if ((await text(".advice")).includes(part)) return
    }
    throw new Error(`the keys never came to ${part}`)
  }
  const stretch = async (part, presses) => {
    await pressUntil("ArrowRight", false, part)
    await press("ArrowDown", presses)
  }
  const fling = async (part, presses = 5) => {
    await stretch(part, presses)
    await press("ArrowUp")
  }
  const reel = async part => {
    await pressUntil("ArrowRight", true, part)
    await press("Backspace")
  }

  // A number is a fling of so many presses, and a part with none is reeled in.
  const fly = async (...turns) => {
    for (const [part, presses] of turns) {
      await (presses ? fling(part, presses) : reel(part))
      await tab.wait(12)
    }
  }
  const takeOff = async () => {
    for (const part of ["left fence", "right fence", "clock", "door"]) await fling(part)
    await tab.wait(12)
  }
  const land = async () => {
    await press("r")
    await tab.wait(12)
  }

  // This brings up the longest advice that a level school can have.
  const warn = async () => {
    await fling("right window", 1)
    await press("Backspace")
    await tab.wait(1)
    await stretch("right window", 5)
  }

  const cameras = new Map()
  const check = async (expected, { isLevel = true } = {}) => {
    const [said, morning] = [await text(".dashboard"), await text(".morning")]
    if (!expected.test(said)) throw new Error(`expected ${expected}, but the page says: ${said}`)
    const isAloft = await text(".altitude") !== "0 m"
    for (const [width, height] of windowsFor(device)) {
      await tab.resize(width, height)
      const [camera, boxes] = await tab.run(
        `async () => { await runFrames(2, 0); return [(${readCamera})(), (${readBoxes})()] }`)
      const faults = [...faultsIn(boxes, schoolBox(camera, isAloft), width, height, isLevel)]
      const where = `${JSON.stringify(device)}, ${width} by ${height}, ${morning}`
      if (!cameras.has(where)) cameras.set(where, camera)
      if (cameras.get(where).y !== camera.y) faults.push(`the school moved for ${expected}`)
      for (const fault of faults) console.log(`${where}: ${fault}`)
      if (faults.length > 0) process.exitCode = 1
    }
    await press("Escape")
  }

  await tab.load()
  await check(/Grab any part.*Morning 1/)
  await warn()
  await check(/could fly again/)
  await takeOff()
  await fly(["tree", 2], ["SCHOOL", 5])
  await check(/Too crooked to climb in the downpour, without the left breeze/, { isLevel: false })
  await fly(["left window", 5], ["tree"])
  await stretch("left wall", 5)
  await check(/Lift\d{3}%Tilt\d{2}° rightHeight320 m/, { isLevel: false })
  await fly(["left window"])
  await check(/School's out!Good morning/)
  await warn()
  await check(/School's out!.*could fly again/)
  await land()
  await check(/Grab any part.*Morning 2/)
  await takeOff()
  await fly(
    ["right fence"], ["right window", 4], ["SCHOOL", 5], ["right fence", 5],
    ["left fence"], ["flag", 3], ["left fence", 3],
  )
  await land()
  await warn()
  await check(/could fly again.*Morning 3/)
  await takeOff()
  await warn()
  await check(/could fly again.*Lift in the downpour above/)
}

await Promise.all(devices.map(device => withTab(device, tab => play(device, tab))))
