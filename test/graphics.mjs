#!/usr/bin/env node
// Crashes Chromium's graphics process, which empties every canvas, and looks at the sand afterward.
import assert from "node:assert/strict"
import test from "node:test"
import { openColony } from "./helpers/chromium.mjs"
import { answer, drafted, onDraft, readAll, sitExam } from "./helpers/player.mjs"

// Chromium gives up at the sixth of these.
async function restartGraphics(tab) {
  await tab.run(() => {
    const canvas = document.querySelector("canvas")
    window.restored = new Promise(resolve => canvas.addEventListener("contextrestored", resolve))
  })

  await tab.send("Browser.crashGpuProcess")
  await tab.run(() => restored.then(() => {}))
}

// The colors at every fifth pixel of the sand, once the ants have worn their trails. That takes two
// seconds, of which a slow frame counts for no more than a tenth.
async function sand(tab) {
  const box = await tab.run(async () => {
    for (let passed = 0, last = performance.now(); passed < 2000;) {
      const now = await new Promise(requestAnimationFrame)
      passed += Math.min(now - last, 100)
      last = now
    }

    scrollTo(0, 0)
    return document.querySelector("canvas").getBoundingClientRect().toJSON()
  })

  const points = []
  for (let y = box.top + 40; y < box.bottom - 10; y += 5) {
    for (let x = box.left + 10; x < box.right - 10; x += 5) points.push({ x, y })
  }

  return tab.colorsAt(points)
}

test("after a restart, the next word has no letters or tracks under it", async test => {
  const tab = await openColony(test, { width: 1280, height: 800 })
  await sitExam(tab)
  await restartGraphics(tab)
  await answer(tab, "tosu")
  await tab.click("Next word")

  // The ants cover less than a tenth of the sand, and only letters are blue in its lower half.
  const colors = await sand(tab)
  const dark = colors.filter(([, green]) => green < 120).length / colors.length
  const blue = colors.slice(colors.length / 2).filter(([red, , blue]) => blue > red).length
  assert.ok(dark > 0.02 && dark < 0.1, `${Math.round(dark * 100)}% of the sand is dark`)
  assert.equal(blue, 0)
})

// With reduced motion, the same moves always leave the ants in the same places.
function openStill(test) {
  return openColony(test, { width: 1280, height: 800, media: { "prefers-reduced-motion": "reduce" } })
}

function expectAlike(shown, expected) {
  const unlike = shown.filter((color, at) => `${color}` != `${expected[at]}`).length
  assert.equal(unlike, 0, `${unlike} of ${expected.length} points are unlike`)
}

async function traceTopSpoke(tab) {
  for (const [type, y] of [["mousePressed", 0], ["mouseMoved", -1], ["mouseReleased", -1]]) {
    await tab.send("Input.dispatchMouseEvent", { type, button: "left", ...await onDraft(tab, -1.4, y) })
  }

  await tab.clickAt({ x: 1, y: 1 })
}

test("wherever the graphics restart, the sand is as it is in a visit without that", async test => {
  const [steady, crashing] = [await openStill(test), await openStill(test)]
  const steps = {
    "a question": tab => sitExam(tab),
    "a verdict": tab => answer(tab, "tosu"),
    "the next word": tab => tab.click("Next word"),
    "another colony": async tab => {
      await tab.run(() => {
        history.pushState(null, "", "?colony=weaver-2")
        dispatchEvent(new PopStateEvent("popstate"))
      })
      await tab.find("canvas")
    },
  }

  for (const [name, step] of Object.entries(steps)) {
    for (const tab of [steady, crashing]) await step(tab)
    await restartGraphics(crashing)
    await test.test(name, async () => expectAlike(...await Promise.all([crashing, steady].map(sand))))
  }
})

test("a draft outlasts two restarts, and a tap then rubs its stroke out", async test => {
  const tab = await openStill(test)
  await readAll(tab, "pa")
  await traceTopSpoke(tab)
  const before = await sand(tab)
  await restartGraphics(tab)
  await restartGraphics(tab)
  expectAlike(await sand(tab), before)
  assert.equal(await drafted(tab), "top spoke; no strokes")
  await tab.clickAt(await onDraft(tab, -1.4, -0.5))
  assert.equal(await drafted(tab), "no strokes; no strokes")
})

// A browser needn't say that it has emptied the ground's canvas, which isn't on the page.
test("even with no ground, the sand shows only the present word", async test => {
  const tab = await openStill(test)
  await tab.run(() => { CanvasRenderingContext2D.prototype.drawImage = () => {} })
  await sitExam(tab)
  await answer(tab, "tosu")
  await tab.click("Next word")
  const shown = await sand(tab)
  await tab.run(() => document.querySelector("canvas").getContext("2d").reset())
  expectAlike(shown, await sand(tab))
})
