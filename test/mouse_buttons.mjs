#!/usr/bin/env node
// The mouse's middle, Back and Forward buttons, which Stet's page tests can't press.
import assert from "node:assert/strict"
import { runTests } from "./support/chromium.mjs"

await runTests({
  async "the middle, Forward and Back buttons leave a stroke, and a right-click erases it"(tab) {
    for (let hints = 0; hints < 5; hints++) await tab.click("Hint")
    const stroke = await tab.pixelOn("bench", 1.5, 0)
    for (const button of ["middle", "forward", "back"]) await tab.drag([stroke], button)
    await tab.waitUntil(() => location.href == "about:blank")
    await tab.visit()
    assert.equal(await tab.label(".pad-bench"), "The ice pattern, with 5 strokes")
    await tab.click("Try the lock")
    assert.equal(await tab.label("dialog"), "The chamber is open")

    await tab.visit()
    await tab.drag([stroke], "right")
    assert.equal(await tab.label(".pad-bench"), "The ice pattern, with 4 strokes")
  },

  async "the middle button leaves a seed's stroke"(tab) {
    await tab.click("Line")
    await tab.drag([await tab.pixelOn("seed", 0.5, 0)], "middle")
    assert.equal(await tab.label(".pad-seed"), "The seed, with 1 stroke")
  },
})
