#!/usr/bin/env node
// On any device, in any window and whatever is being said, the dashboard is all in view and clear of
// a level school, which holds still as the words change. WINDOWS sets how many more to draw.
import { withTab } from "./support/chromium.mjs"
import { inspect } from "./support/layout.mjs"
import { Player } from "./support/player.mjs"

const devices = [
  { isTouch: false, text: 16 }, { isTouch: true, text: 16 },
  { isTouch: false, text: 24 }, { isTouch: true, text: 24 }, { isTouch: true, text: 20 },
]

const chosenWindows = [
  [320, 320], [320, 568], [568, 320], [667, 320], [712, 320], [712, 360], [844, 390], [567, 568],
  [360, 640], [360, 700], [390, 650], [390, 700], [650, 650], [768, 1024], [901, 521], [1280, 800],
  [1366, 650],
]

const grid = (widths, heights) => widths.flatMap(width => heights.map(height => [width, height]))

// With 16 px text, style.css changes something just past each of these sizes. A mouse with that text
// tries both sides of them, at the stops that they matter to, and there the panel has to be compact.
const bothSides = (...sizes) => sizes.flatMap(size => [size, size + 1])
const edgesOfAdviceAndButtons = [
  ...grid([320, 400, 568, 667, ...bothSides(900)], [320, 400, ...bothSides(520), 700]),
  ...grid(bothSides(370, 376, 470, 544, 600, 720, 780, 960), [320, 521, 681]),
]
const edgesOfOutlook =
  grid([320, ...bothSides(567, 660, 900)], [320, 521, ...bothSides(480, 680)])

// Small windows are drawn more often, since that's where room is short.
function windowsFor({ text }) {
  const least = text === 16 ? [320, 320] : [390, 650]
  let seed = text
  const random = () => (seed = seed * 48271 % 2147483647) / 2147483647
  const drawn = Array.from({ length: Number(process.env.WINDOWS ?? 20) }, () =>
    [Math.round(least[0] + 1300 * random() ** 2), Math.round(least[1] + 800 * random() ** 2)])
  return [...chosenWindows.filter(size => size.every((side, i) => side >= least[i])), ...drawn]
}

// This brings up the longest advice that a level school can have.
async function bringUpWarning(player) {
  await player.fling("right window", 1)
  await player.press("Backspace")
  await player.tab.wait(1)
  await player.stretch("right window", 5)
}

// Flies through three mornings, and stops wherever the dashboard has most to show. Each stop gives
// what the dashboard should say there. Any stretch is put back before the route goes on.
async function* route(player) {
  yield { says: /Grab any part.*Morning 1/ }
  await bringUpWarning(player)
  yield { says: /could fly again/ }
  await player.fling("flag", 5)
  yield { says: /it's crooked!.*18° right/, isLevel: false, edges: edgesOfAdviceAndButtons }
  await player.land()
  await player.takeOff()
  await player.fly(["tree", 2], ["SCHOOL", 5])
  yield { says: /Too crooked to climb in the downpour, without the left breeze/, isLevel: false }
  await player.fly(["left window", 5], ["tree"])
  await player.stretch("left wall", 5)
  yield { says: /Lift\d{3}%Tilt\d{2}° rightHeight320 m/, isLevel: false }
  await player.fly(["left window"])
  yield { says: /School's out!Good morning/ }
  await bringUpWarning(player)
  yield { says: /School's out!.*could fly again/ }
  await player.land()

  yield { says: /Grab any part.*Morning 2/ }
  await player.takeOff()
  await player.fly(
    ["right fence"], ["right window", 4], ["SCHOOL", 5], ["right fence", 5],
    ["left fence"], ["flag", 3], ["left fence", 3],
  )
  await player.land()

  await bringUpWarning(player)
  yield { says: /could fly again.*Morning 3/ }
  await player.takeOff()
  yield { says: /Too heavy for.*Lift in the downpour above/, edges: edgesOfOutlook }
  await bringUpWarning(player)
  yield { says: /could fly again.*Lift in the downpour above/ }
}

async function checkRoute(device, tab) {
  const player = new Player(tab)

  // Where the floor first was, in each window on each morning.
  const floors = new Map()
  await tab.load()
  for await (const { says, isLevel = true, edges = [] } of route(player)) {
    const [said, morning] = [await player.read(".dashboard"), await player.read(".morning")]
    if (!says.test(said)) throw new Error(`expected ${says}, but the page says: ${said}`)
    const isAloft = await player.read(".altitude") !== "0 m"
    const triesEdges = device.text === 16 && !device.isTouch
    for (const size of [...windowsFor(device), ...triesEdges ? edges : []]) {
      const [[width, height], isCompact] = [size, edges.includes(size)]
      const { faults, floor } = await inspect(tab, width, height, { isLevel, isAloft, isCompact })
      const where = `${JSON.stringify(device)}, ${width} by ${height}, ${morning}`
      if (!floors.has(where)) floors.set(where, floor)
      if (floors.get(where) !== floor) faults.push(`the school moved for ${says}`)
      for (const fault of faults) console.log(`${where}: ${fault}`)
      if (faults.length > 0) process.exitCode = 1
    }
    await player.press("Escape")
  }
}

await Promise.all(devices.map(device => withTab(device, tab => checkRoute(device, tab))))
