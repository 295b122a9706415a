#!/usr/bin/env node
// Enlarges the browser's font, which a page test can't, and measures the page in a narrow window.
import assert from "node:assert/strict"
import test from "node:test"
import { openColony } from "./helpers/chromium.mjs"
import { assembleSpokes, pickSign } from "./helpers/player.mjs"

test("at 360 wide with 24-pixel type, four signs lie on the notebook's paper", async test => {
  const tab = await openColony(test, { width: 360, height: 740, fontSize: 24, isPhone: true })
  await tab.type("Your word", "mamomuma")
  await tab.click("Dictate")
  await tab.click(null, ".current .traceable")
  const measured = await tab.run(() => {
    const paper = document.querySelector(".notebook").getBoundingClientRect()
    const signs = [...document.querySelectorAll(".current .inked")]
    return {
      fontSize: getComputedStyle(document.documentElement).fontSize,
      signsOnPaper: signs.filter(it => it.getBoundingClientRect().right <= paper.right).length,
      pageWidth: document.documentElement.scrollWidth,
    }
  })

  assert.deepEqual(measured, { fontSize: "24px", signsOnPaper: 4, pageWidth: 360 })
})

// Runs in the page.
function misfits(width) {
  const faults = new Set()
  const all = selector => [...document.querySelectorAll(selector)]
  const box = element => element.getBoundingClientRect()
  const note = (element, fault) => faults.add(`${element.closest("section, dialog").ariaLabel}: ${fault}`)
  const liesIn = (inner, outer) => box(inner).left > box(outer).left - 1
    && box(inner).right < box(outer).right + 1 && box(outer).right < width + 1

  const page = document.documentElement
  if (page.scrollWidth > page.clientWidth || page.clientWidth > width) faults.add("the page is too wide")
  for (const sheet of all(".paper, dialog")) {
    if (sheet.scrollWidth > sheet.clientWidth) note(sheet, "something runs off the paper")
  }

  for (const sign of all(".inked")) {
    // A sign has to fit its tile, row or cell too, or it would run into the next.
    for (const frame of [".paper, dialog", "button, td, li, .choice, .samples"]) {
      const outer = sign.closest(frame)
      if (outer && !liesIn(sign.querySelector("path"), outer)) note(sign, "a sign is out of its place")
    }

    if (sign.getScreenCTM().a < 7) note(sign, "a sign is smaller than any at ordinary sizes")
  }

  for (const word of all(".signs")) {
    const signs = [...word.querySelectorAll(".inked")].map(box)
    const isInLine = signs.slice(1).every((it, at) => it.top == signs[at].top && it.left >= signs[at].right)
    if (!isInLine) note(word, "a word's signs aren't in line")
  }

  for (const place of all(".clashing > :has(.inked)")) {
    const own = place.closest("li").querySelector(".signs").children[[...place.parentNode.children].indexOf(place)]
    if (Math.abs(box(place).left - box(own).left) > 1) note(place, "a guess isn't beneath its own sign")
  }

  return [...faults]
}

// Plays a visit with the widest words, and returns what didn't fit at each stage.
async function playThrough(tab, width) {
  const faults = new Map()
  const click = async (label, selector) => {
    await tab.click(label, selector)
    for (const fault of await tab.run(misfits, width)) {
      if (!faults.has(fault)) faults.set(fault, `after “${label}”, ${fault}`)
    }
  }

  await tab.stopDrawing()
  for (const word of ["mamomuma", "momomomo"]) {
    await tab.type("Your word", word)
    await click("Dictate")
  }

  await tab.click(null, ".current .traceable")
  await pickSign(tab, 2)
  for (const label of [
    "Give the tracing to m", "Give the tracing to the silent shape", "Words", "Vowel a", "hangs a ring beneath",
    "Split a into two effects", "Vowel u", "sets a peak above", "How to play", "Back to the ants",
    "Other colonies", "Stay here", "Sit the exam", "Begin",
  ]) await click(label)

  for (let question = 0; question < 3; question++) {
    await tab.type("Your reading", "mamomuma")
    await click("Answer")
    await click("Next word")
  }

  await click("Strokes as buttons")
  await assembleSpokes(tab)
  for (const label of ["Hand it in", "See your result", "Other colonies"]) await click(label)
  return [...faults.values()]
}

// Sizes are in rems, so what counts is how many fit across. These run from 15 to 24.
const devices = [
  [360, 24, true], [360, 24, false], [390, 24, true], [360, 20, true], [360, 18, false], [480, 24, true],
  [360, 17, true], [510, 24, false], [360, 16, true], [576, 24, true],
]

test("from 360 wide with type up to 24 pixels, everything fits at every stage", async test => {
  const tab = await openColony(test, { width: 1280, height: 800 })
  for (const [width, fontSize, isPhone] of devices) {
    await test.test(`${width} wide, ${fontSize}-pixel type, ${isPhone ? "touch" : "a scroll bar"}`, async () => {
      await tab.startOver({ width, height: 740, fontSize, isPhone })
      assert.deepEqual(await playThrough(tab, width), [])
    })
  }
})
