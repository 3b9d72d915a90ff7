// Plays the toy in a tab, by the keys.
export class Player {
  constructor(tab) {
    this.tab = tab
  }

  read(selector) {
    return this.tab.run(it => document.querySelector(it)?.textContent ?? "", selector)
  }

  async press(key, { shiftKey = false } = {}) {
    await this.tab.run(init => {
      document.querySelector("main").dispatchEvent(new KeyboardEvent("keydown", init))
      return runFrames(1, 0)
    }, { key, shiftKey, bubbles: true })
  }

  // Goes right until the advice names a part. With Shift, that goes from kite to kite.
  async goTo(part, { shiftKey = false } = {}) {
    for (let i = 0; i < 15; i++) {
      await this.press("ArrowRight", { shiftKey })
      if ((await this.read(".advice")).includes(part)) return
    }
    throw new Error(`the keys never came to ${part}`)
  }

  async stretch(part, presses) {
    await this.goTo(part)
    for (let i = 0; i < presses; i++) await this.press("ArrowDown")
  }

  async fling(part, presses) {
    await this.stretch(part, presses)
    await this.press("ArrowUp")
  }

  async reel(part) {
    await this.goTo(part, { shiftKey: true })
    await this.press("Backspace")
  }

  waitForStop() {
    return this.tab.wait(12)
  }

  // A turn is a part and the presses to fling it by, or just a part to reel in.
  async fly(...turns) {
    for (const [part, presses] of turns) {
      await (presses ? this.fling(part, presses) : this.reel(part))
      await this.waitForStop()
    }
  }

  async takeOff() {
    for (const part of ["left fence", "right fence", "clock", "door"]) await this.fling(part, 5)
    await this.waitForStop()
  }

  async land() {
    await this.press("r")
    await this.waitForStop()
  }
}
