#!/usr/bin/env node
// Touches the draft with several fingers. A page test can't tell whether the page has zoomed.
import assert from "node:assert/strict"
import test from "node:test"
import { openColony } from "./helpers/chromium.mjs"
import { drafted, onDraft, readAll } from "./helpers/player.mjs"

class Hand {
  fingers = new Map()

  constructor(tab) { this.tab = tab }

  async #report(type, touchPoints = [...this.fingers.values()]) {
    await this.tab.send("Input.dispatchTouchEvent", { type, touchPoints })
    await this.tab.nextFrame()
  }

  put(id, point) {
    this.fingers.set(id, { id, ...point })
    return this.#report("touchStart")
  }

  lift(id) {
    const finger = this.fingers.get(id)
    this.fingers.delete(id)
    return this.#report("touchEnd", [finger])
  }

  // Slides some fingers together, each to its own point, as in { 1: left, 2: right }.
  async slide(goals) {
    for (let left = 6; left > 0; left--) {
      for (const [id, goal] of Object.entries(goals)) {
        const finger = this.fingers.get(Number(id))
        finger.x += (goal.x - finger.x) / left
        finger.y += (goal.y - finger.y) / left
      }

      await this.#report("touchMove")
    }
  }

  async tap(point) {
    await this.put(1, point)
    await this.lift(1)
  }
}

async function atLastQuestion(test) {
  const tab = await openColony(test, { width: 390, height: 750, isPhone: true })
  await readAll(tab, "pa")
  return [tab, new Hand(tab)]
}

test("a pinch on the draft zooms the page, and leaves the draft as it was", async test => {
  const [tab, hand] = await atLastQuestion(test)
  await hand.tap(await onDraft(tab, -1.4, -0.5))
  const spread = { 1: await onDraft(tab, -2.4, -0.9), 2: await onDraft(tab, 2.4, 0.9) }
  await hand.put(1, await onDraft(tab, -0.4, 0))
  await hand.put(2, await onDraft(tab, 0.4, 0))
  await hand.slide(spread)
  for (const id of [1, 2]) await hand.lift(id)
  assert.equal(await drafted(tab), "top spoke; no strokes")
  assert.ok(await tab.run(() => visualViewport.scale) > 1.5, "the page didn't zoom")

  // A finger finds the stroke where it now appears.
  await hand.tap(await tab.run(() => {
    const box = document.querySelector("canvas").getBoundingClientRect()
    const x = box.x + box.width / 2 - box.width / 6 * 0.55 - visualViewport.offsetLeft
    return { x, y: box.y + box.height / 2 - visualViewport.offsetTop }
  }))
  assert.equal(await drafted(tab), "top spoke, right spoke; no strokes")
})

test("whatever fingers do once a second has landed, the draft stays until all have lifted", async test => {
  const [tab, hand] = await atLastQuestion(test)
  let seed = 7
  const below = limit => (seed = seed * 48271 % 2147483647) % limit

  for (let round = 0; round < 24; round++) {
    await tab.send("Emulation.setPageScaleFactor", { pageScaleFactor: 1 })
    for (const bench of ["Left sign", "Right sign"]) await tab.click("Clear", `[aria-label='${bench}'] button`)

    // These are the signs' middles, and the middles and ends of their top and bottom spokes.
    const spots = []
    for (const x of [-1.4, 1.4]) for (const y of [-1, -0.5, 0, 0.5, 1]) spots.push(await onDraft(tab, x, y))
    const offSand = await onDraft(tab, 0, 3.2)
    const anywhere = () => spots[below(spots.length)]

    // One finger still taps and traces, and may go on to be the first of several.
    await hand.tap(spots[8])
    await hand.put(1, spots[2])
    await hand.slide({ 1: spots[0] })
    if (round % 2 == 0) {
      await hand.lift(1)
      await hand.put(1, round % 8 == 0 ? offSand : anywhere())
    }

    await hand.put(2, round % 3 == 1 ? offSand : anywhere())
    for (let step = 0; hand.fingers.size > 0; step++) {
      const id = 1 + below(3)
      if (!hand.fingers.has(id)) {
        if (step < 8) await hand.put(id, anywhere())
      } else if (step < 8 && below(2) == 0) {
        await hand.slide({ [id]: anywhere() })
      } else {
        await hand.lift(id)
      }

      assert.equal(await drafted(tab), "top spoke; bottom spoke", `round ${round}, step ${step}`)
    }
  }
})
