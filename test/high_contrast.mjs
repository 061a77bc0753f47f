#!/usr/bin/env node
// High-contrast themes, which Stet's page tests can't turn on.
import assert from "node:assert/strict"
import { runTests } from "./support/chromium.mjs"

const themes = ["light", "dark"]
const tints = [[155, 228, 255], [255, 111, 177], [255, 212, 94]]

// With no theme, the page has its usual look. Less motion holds the blizzard still.
function setTheme(tab, theme) {
  return tab.send("Emulation.setEmulatedMedia", {
    features: [
      { name: "forced-colors", value: theme ? "active" : "none" },
      { name: "prefers-color-scheme", value: theme ?? "light" },
      { name: "prefers-reduced-motion", value: "reduce" },
    ],
  })
}

// These two are WCAG's.
function luminance(color) {
  const [r, g, b] = color
    .map(part => part / 255)
    .map(part => (part <= 0.04045 ? part / 12.92 : ((part + 0.055) / 1.055) ** 2.4))
  return 0.2126 * r + 0.7152 * g + 0.0722 * b
}

const contrast = (a, b) => (Math.max(a, b) + 0.05) / (Math.min(a, b) + 0.05)

// How far the ink in a box stands out from its background, which is taken to fill most of it.
async function inkContrast(tab, box) {
  const levels = (await tab.colorsIn(box)).map(luminance).sort((a, b) => a - b)
  const background = levels[levels.length >> 1]
  return Math.max(contrast(levels[0], background), contrast(levels.at(-1), background))
}

// The window's shadow dims the nearest pen and tab by a few levels of 255.
const looksLike = (seen, wanted) => seen.every((level, i) => Math.abs(level - wanted[i]) <= 8)

async function colorAt(tab, x, y) {
  return (await tab.colorsIn({ x: Math.round(x), y: Math.round(y), width: 1, height: 1 }))[0]
}

async function enterWhiteout(tab) {
  for (const button of ["Chambers", "9 · Whiteout Sealed"]) await tab.click(button)
}

async function compareLargePattern(tab) {
  for (const button of ["Line", "Grow"]) await tab.click(button)
  const corners = [[0, 0], [0, 2], [2, 2], [4, 0]]
  await tab.drag(await Promise.all(corners.map(([q, r]) => tab.pixelOn("bench", q, r))))
  await tab.click("Compare")
  await tab.moveTo({ x: 0, y: 0 })
}

const tests = {}
for (const theme of themes) {
  tests[`in a ${theme} theme, pens and tabs have their colors, and one pen a ring`] = async tab => {
    await setTheme(tab, theme)
    await enterWhiteout(tab)
    for (const row of ["#seed .toolbar", "#bench .toolbar", "[role=tablist]"]) {
      for (const [i, tint] of tints.entries()) {
        const { x, y, width, height } = await tab.box(`${row} > :nth-child(${i + 1}) .swatch`)
        const color = await colorAt(tab, x + width / 2, y + height / 2)
        assert(looksLike(color, tint), `${row} shows ${color} for ${tint}`)
      }
    }

    for (const pad of ["seed", "bench"]) {
      for (const pen of ["Ice", "Rose", "Gold"]) {
        const { x, y, height } = await tab.box(`#${pad} [aria-label="${pen} pen"]`)
        const edge = await inkContrast(tab, { x: x - 1, y: y + height / 2, width: 6, height: 1 })
        assert.equal(edge >= 3, pen == "Ice", `the ${pen} pen's edge has a contrast of ${edge}`)
      }
    }
  }

  tests[`in a ${theme} theme, the chosen lens's name can be read`] = async tab => {
    await setTheme(tab, theme)
    await enterWhiteout(tab)
    const { x, y, width, height } = await tab.box(".lenses [aria-pressed=true]")
    const inside = { x: x + 5, y: y + 5, width: width - 10, height: height - 10 }
    const name = await inkContrast(tab, inside)
    assert(name >= 4.5, `its contrast is ${name}`)
  }

  tests[`in a ${theme} theme, Compare's extra lines stand out`] = async tab => {
    await setTheme(tab, theme)
    await compareLargePattern(tab)

    // Only the player's crystal reaches the top quarter of the window.
    const { x, y, width, height } = await tab.box("#crystal")
    const lines = await inkContrast(tab, { x, y: y + 2, width, height: height / 4 })
    assert(lines >= 4.5, `their contrast is ${lines}`)
  }
}

async function drawFern(tab) {
  for (let hints = 0; hints < 5; hints++) await tab.click("Hint")
}

async function restOn(tab, selector) {
  await tab.waitUntil(it => document.querySelector(it) != null, selector)
  await tab.settle()
  const { x, y, width, height } = await tab.box(selector)
  await tab.moveTo({ x: x + width / 2, y: y + height / 2 })
}

// Between them, these have each kind of control, message and picture.
const screens = {
  async "three colors and a verdict"(tab) {
    await enterWhiteout(tab)
    for (const button of ["Hint", "Rose", "Gold pen", "Try the lock"]) await tab.click(button)
  },

  "a comparison": compareLargePattern,

  async "a line that's followed"(tab) {
    await drawFern(tab)
    for (const button of ["Yours", "Follow"]) await tab.click(button)
    await tab.run(() => document.querySelector(".glass").focus())
    await tab.send("Input.dispatchKeyEvent", { type: "keyDown", key: "Enter" })
    await restOn(tab, "#ancestry button")
    await tab.down()
    await tab.up()
  },

  async "a tooltip"(tab) {
    await restOn(tab, "#bench footer button")
    await tab.waitUntil(() => document.querySelector("[role=tooltip]")?.checkVisibility())
  },

  // A toast stays while the pointer is on it.
  async "a toast and the message about a damaged save"(tab) {
    await tab.run(() => (localStorage.notebooks = "["))
    await tab.visit()
    await drawFern(tab)
    await tab.click("Hint")
    await restOn(tab, ".toast-dismiss")
  },

  "the list of chambers": tab => tab.click("Chambers"),
  "the help": tab => tab.click("How to play"),

  async "the blizzard"(tab) {
    await drawFern(tab)
    await tab.click("Try the lock")
  },
}

// The flakes of a blizzard come one at a time.
async function stillScreen(tab) {
  for (let last, next; ; last = next) {
    next = await tab.screenshot()
    if (next == last) return next
  }
}

for (const [name, show] of Object.entries(screens)) {
  tests[`either theme leaves every pixel as usual: ${name}`] = async tab => {
    await setTheme(tab)
    await show(tab)
    const usual = await stillScreen(tab)
    for (const theme of themes) {
      await setTheme(tab, theme)
      assert((await stillScreen(tab)) == usual, `it looks different in a ${theme} theme`)
    }
  }
}

await runTests(tests)
