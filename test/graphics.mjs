#!/usr/bin/env node
// Crashes Chromium's graphics process, which empties every canvas, and looks at the sand afterward.
import assert from "node:assert/strict"
import test from "node:test"
import { setTimeout as sleep } from "node:timers/promises"
import { openColony } from "./helpers/chromium.mjs"
import { answer, sitExam } from "./helpers/player.mjs"

// Chromium gives up at the sixth of these.
async function restartGraphics(tab) {
  await tab.run(() => {
    const canvas = document.querySelector("canvas")
    window.restored = new Promise(resolve => canvas.addEventListener("contextrestored", resolve))
  })

  await tab.send("Browser.crashGpuProcess")
  await tab.run(() => restored.then(() => {}))
}

// The colors at every fifth pixel of the sand, from its left edge to its right.
async function sand(tab) {
  const box = await tab.run(() => {
    scrollTo(0, 0)
    return document.querySelector("canvas").getBoundingClientRect().toJSON()
  })

  const points = []
  for (let y = box.top + 40; y < box.bottom - 10; y += 5) {
    for (let x = box.left + 10; x < box.right - 10; x += 5) points.push({ x, y })
  }

  return tab.colorsAt(points)
}

test("after a restart, the next word has no letters or tracks under it", async test => {
  const tab = await openColony(test, { width: 1280, height: 800 })
  await sitExam(tab)
  await restartGraphics(tab)
  await answer(tab, "tosu")
  await tab.click("Next word")

  // The ants cover less than a tenth of the sand, and only letters are blue in its lower half.
  await sleep(4000)
  const colors = await sand(tab)
  const dark = colors.filter(([, green]) => green < 120).length / colors.length
  const blue = colors.slice(colors.length / 2).filter(([red, , blue]) => blue > red).length
  assert.ok(dark > 0.02 && dark < 0.1, `${Math.round(dark * 100)}% of the sand is dark`)
  assert.equal(blue, 0)
})
