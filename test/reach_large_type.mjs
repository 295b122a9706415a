#!/usr/bin/env node
// What reach.mjs does, in the windows that are most cramped with 24-pixel type.
import assert from "node:assert/strict"
import test from "node:test"
import { openColony } from "./helpers/chromium.mjs"
import { hiddenOnTheWay, tryWindows } from "./helpers/tabbing.mjs"

// Sizes are in rems, so these lie on both sides of where the tracing paper shrinks or stops sticking.
const windows = [
  [360, 320], [360, 490], [360, 530], [360, 740], [510, 390], [510, 435], [510, 630], [932, 320],
  [1400, 870],
]

test("with large type, the desk follows the sand, and Tab shows each control whole", test =>
  tryWindows(test, { isPhone: true, fontSize: 24 }, windows))

test("Tab leaves no control under the notice of a mistyped address", async test => {
  const tab = await openColony(test, { width: 1280, height: 800 })
  for (const [width, height, fontSize] of [[360, 740, 24], [390, 750, 16], [932, 320, 16], [1093, 600, 16]]) {
    await tab.startOver({ width, height, fontSize, isPhone: true, code: "wod-7" })
    await tab.find(".toast")
    assert.deepEqual(await hiddenOnTheWay(tab), [], `${width} by ${height}`)
  }
})
