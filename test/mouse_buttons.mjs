#!/usr/bin/env node
// The mouse's middle, Back and Forward buttons, which Stet's page tests can't press.
import assert from "node:assert/strict"
import { runTests } from "./support/chromium.mjs"

const otherButtons = ["middle", "back", "forward"]

// Draws one stroke on a pad, and returns the pixels of its start, middle and end, and the next dot.
async function drawStroke(tab, pad) {
  const row = await Promise.all([0, 0.5, 1, 2].map(q => tab.pixelOn(pad, q, 0)))
  await tab.drag([row[0], row[2]])
  return row
}

const strokeCount = async (tab, pad) => Number((await tab.label(`.pad-${pad}`)).match(/\d+/)[0])

// With no history, Back and Forward have nowhere to go.
const stayOnPage = tab => tab.send("Page.resetNavigationHistory")

await runTests({
  async "the middle, Forward and Back buttons leave a stroke, and a right-click erases it"(tab) {
    for (let hints = 0; hints < 5; hints++) await tab.click("Hint")
    const stroke = await tab.pixelOn("bench", 1.5, 0)
    for (const button of ["middle", "forward", "back"]) await tab.drag([stroke], button)
    await tab.waitUntil(() => location.href == "about:blank")
    await tab.visit()
    assert.equal(await tab.label(".pad-bench"), "The ice pattern, with 5 strokes")
    await tab.click("Try the lock")
    assert.equal(await tab.label("dialog"), "The chamber is open")

    await tab.visit()
    await tab.drag([stroke], "right")
    assert.equal(await tab.label(".pad-bench"), "The ice pattern, with 4 strokes")
  },

  async "the middle button leaves a seed's stroke"(tab) {
    await tab.click("Line")
    await tab.drag([await tab.pixelOn("seed", 0.5, 0)], "middle")
    assert.equal(await tab.label(".pad-seed"), "The seed, with 1 stroke")
  },

  async "no click or drag by one of the three changes either pad, whatever the tool"(tab) {
    await stayOnPage(tab)
    const saved = () => tab.run(() => localStorage.notebooks)
    for (const pad of ["seed", "bench"]) {
      const [start, middle, end, beyond] = await drawStroke(tab, pad)
      const blankEdge = await tab.pixelOn(pad, 1.5, 0)
      const before = await saved()
      for (const tool of ["Ice pen", "Eraser"]) {
        await tab.click(tool, `#${pad}`)
        for (const button of otherButtons) {
          for (const path of [[middle], [blankEdge], [start, end], [end, beyond]]) {
            await tab.drag(path, button)
            assert.equal(await saved(), before, `${button} changed the ${pad}, with ${tool}`)
          }
        }
      }
    }
  },

  async "a drag ends with its own button, even if one of the three is still held"(tab) {
    await stayOnPage(tab)
    for (const other of otherButtons) {
      for (const [own, strokesLeft] of [["left", 2], ["right", 1]]) {
        const [start, , end, beyond] = await drawStroke(tab, "bench")
        await tab.moveTo(beyond)
        await tab.down(own)
        await tab.down(other)
        await tab.moveTo(end)
        await tab.up(own)
        for (const place of [start, await tab.pixelOn("bench", -1, 0)]) await tab.moveTo(place)
        await tab.up(other)
        assert.equal(await strokeCount(tab, "bench"), strokesLeft, `${own}, with ${other}`)
        await tab.click("Clear the pattern")
      }
    }
  },

  // Chromium can't be made to press this, so the events are the test's own.
  async "a pen's eraser erases"(tab) {
    const [, { x, y }] = await drawStroke(tab, "seed")
    await tab.run((clientX, clientY) => {
      const pen = { pointerId: 1, pointerType: "pen", button: 5, clientX, clientY, bubbles: true }
      for (const type of ["pointerdown", "pointerup"]) {
        document.querySelector(".pad-seed").dispatchEvent(new PointerEvent(type, pen))
      }
    }, x, y)

    assert.equal(await strokeCount(tab, "seed"), 0)
  },
})
