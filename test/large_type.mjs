#!/usr/bin/env node
// Enlarges the browser's font, which a page test can't, and measures the page in a narrow window.
import assert from "node:assert/strict"
import test from "node:test"
import { openColony } from "./helpers/chromium.mjs"

test("at 360 wide with 24-pixel type, four signs lie on the notebook's paper", async test => {
  const tab = await openColony(test, { width: 360, height: 740, fontSize: 24, isPhone: true })
  await tab.type("Your word", "mamomuma")
  await tab.click("Dictate")
  await tab.click(null, ".current .traceable")
  const measured = await tab.run(() => {
    const paper = document.querySelector(".notebook").getBoundingClientRect()
    const signs = [...document.querySelectorAll(".current .inked")]
    return {
      fontSize: getComputedStyle(document.documentElement).fontSize,
      signsOnPaper: signs.filter(it => it.getBoundingClientRect().right <= paper.right).length,
      pageWidth: document.documentElement.scrollWidth,
    }
  })

  assert.deepEqual(measured, { fontSize: "24px", signsOnPaper: 4, pageWidth: 360 })
})
