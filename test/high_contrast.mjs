#!/usr/bin/env node
// High-contrast themes, which Stet's page tests can't turn on.
import assert from "node:assert/strict"
import { runTests } from "./support/chromium.mjs"

const themes = ["light", "dark"]
const tints = [[155, 228, 255], [255, 111, 177], [255, 212, 94]]

// With no theme, the page has its usual look. Less motion holds the blizzard still.
function setTheme(tab, theme) {
  return tab.send("Emulation.setEmulatedMedia", {
    features: [
      { name: "forced-colors", value: theme ? "active" : "none" },
      { name: "prefers-color-scheme", value: theme ?? "light" },
      { name: "prefers-reduced-motion", value: "reduce" },
    ],
  })
}

// These two are WCAG's.
function luminance(color) {
  const [r, g, b] = color
    .map(part => part / 255)
    .map(part => (part <= 0.04045 ? part / 12.92 : ((part + 0.055) / 1.055) ** 2.4))
  return 0.2126 * r + 0.7152 * g + 0.0722 * b
}

const contrast = (a, b) => (Math.max(a, b) + 0.05) / (Math.min(a, b) + 0.05)

// How far the ink in a box stands out from its background, which is taken to fill most of it.
async function inkContrast(tab, box) {
  const levels = (await tab.colorsIn(box)).map(luminance).sort((a, b) => a - b)
  const background = levels[levels.length >> 1]
  return Math.max(contrast(levels[0], background), contrast(levels.at(-1), background))
}

async function colorAt(tab, x, y) {
  return (await tab.colorsIn({ x: Math.round(x), y: Math.round(y), width: 1, height: 1 }))[0]
}

async function enterWhiteout(tab) {
  for (const button of ["Chambers", "9 · Whiteout Sealed"]) await tab.click(button)
}

async function compareLargePattern(tab) {
  for (const button of ["Line", "Grow"]) await tab.click(button)
  const corners = [[0, 0], [0, 2], [2, 2], [4, 0]]
  await tab.drag(await Promise.all(corners.map(([q, r]) => tab.pixelOn("bench", q, r))))
  await tab.click("Compare")
}

const tests = {}
for (const theme of themes) {
  tests[`in a ${theme} theme, each pen and tab has its color, and the chosen pen a ring`] = async tab => {
    await setTheme(tab, theme)
    await enterWhiteout(tab)
    for (const row of ["#seed .toolbar", "#bench .toolbar", "[role=tablist]"]) {
      for (const [i, tint] of tints.entries()) {
        const { x, y, width, height } = await tab.box(`${row} > :nth-child(${i + 1}) .swatch`)
        assert.deepEqual(await colorAt(tab, x + width / 2, y + height / 2), tint)
      }
    }

    for (const pad of ["seed", "bench"]) {
      for (const pen of ["Ice", "Rose", "Gold"]) {
        const { x, y, height } = await tab.box(`#${pad} [aria-label="${pen} pen"]`)
        const edge = await inkContrast(tab, { x: x - 1, y: y + height / 2, width: 6, height: 1 })
        assert.equal(edge >= 3, pen == "Ice", `the ${pen} pen's edge has a contrast of ${edge}`)
      }
    }
  }

  tests[`in a ${theme} theme, the chosen lens's name can be read`] = async tab => {
    await setTheme(tab, theme)
    await enterWhiteout(tab)
    const { x, y, width, height } = await tab.box(".lenses [aria-pressed=true]")
    const name = await inkContrast(tab, { x: x + 5, y: y + 5, width: width - 10, height: height - 10 })
    assert(name >= 4.5, `its contrast is ${name}`)
  }

  tests[`in a ${theme} theme, Compare's extra lines stand out`] = async tab => {
    await setTheme(tab, theme)
    await compareLargePattern(tab)

    // Only the player's crystal reaches the top quarter of the window.
    const { x, y, width, height } = await tab.box("#crystal")
    const lines = await inkContrast(tab, { x, y: y + 2, width, height: height / 4 })
    assert(lines >= 4.5, `their contrast is ${lines}`)
  }
}

await runTests(tests)
