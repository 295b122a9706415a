#!/usr/bin/env node
// Uses each of the mouse's buttons on the draft. A page test can only drag with the left one.
import assert from "node:assert/strict"
import test from "node:test"
import { openColony } from "./helpers/chromium.mjs"
import { drafted, onDraft, readAll } from "./helpers/player.mjs"

// Presses at the first point of the draft, moves through the others, and lets go.
async function drag(tab, button, points) {
  const send = async (type, point) => {
    await tab.send("Input.dispatchMouseEvent", { type, button, clickCount: 1, ...await onDraft(tab, ...point) })
    await tab.nextFrame()
  }

  await send("mousePressed", points[0])
  for (const point of points.slice(1)) await send("mouseMoved", point)
  await send("mouseReleased", points.at(-1))
}

test("only the left button taps or traces a stroke", async test => {
  const tab = await openColony(test, { width: 1280, height: 800, media: { "prefers-reduced-motion": "reduce" } })
  await readAll(tab, "pa")
  for (const [button, draft] of [
    ["right", "no strokes; no strokes"],
    ["middle", "no strokes; no strokes"],
    ["left", "top spoke; bottom spoke"],
  ]) {
    await drag(tab, button, [[-1.4, -0.5]])
    await drag(tab, button, [[1.4, 0], [1.4, 0.5], [1.4, 1]])
    assert.equal(await drafted(tab), draft, `with the ${button} button`)
  }
})
