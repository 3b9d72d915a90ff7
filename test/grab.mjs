#!/usr/bin/env node
// The lowest parts of the school can be grabbed on a phone that's on its side, and with large text.
import { readCamera, withTab } from "./support/chromium.mjs"

const parts = { "left fence": [-278, -20], "right fence": [265, -20], "foot of the door": [32, -3] }
const windows = [
  { width: 712, height: 360, text: 16, isTouch: true },
  { width: 390, height: 700, text: 24, isTouch: true },
  { width: 1366, height: 650, text: 24, isTouch: true },
  { width: 1366, height: 650, text: 24, isTouch: false },
]

async function dragUp(tab, x, y, isTouch) {
  if (isTouch) {
    const touch = (type, touchPoints) => tab.send("Input.dispatchTouchEvent", { type, touchPoints })
    await touch("touchStart", [{ x, y }])
    await touch("touchMove", [{ x, y: y - 80 }])
    await touch("touchEnd", [])
  } else {
    const mouse = (type, y) => tab.send("Input.dispatchMouseEvent", { type, x, y, button: "left" })
    await mouse("mousePressed", y)
    await mouse("mouseMoved", y - 80)
    await mouse("mouseReleased", y - 80)
  }
}

function expect(isTrue, window, fault) {
  if (isTrue) return
  console.log(`${JSON.stringify(window)}: ${fault}`)
  process.exitCode = 1
}

await Promise.all(windows.map(window => withTab(window, async tab => {
  await tab.resize(window.width, window.height)
  for (const [part, [x, y]] of Object.entries(parts)) {
    await tab.load()
    const camera = await tab.run(readCamera)
    await dragUp(tab, camera.x + x * camera.scale, camera.y + y * camera.scale, window.isTouch)
    await tab.wait(1)
    const label = await tab.run(() => document.querySelector("canvas").ariaLabel)
    expect(label === "A neon schoolhouse with 1 kite", window, `the ${part} made no kite`)
  }
})))
