#!/usr/bin/env node
// Reads the signs' colors from pictures of the page, in a dark and a light contrast theme.
import assert from "node:assert/strict"
import test from "node:test"
import { openColony } from "./helpers/chromium.mjs"
import { assembleSpokes, pickSign, readAll } from "./helpers/player.mjs"

// Whatever is drawn on paper and isn't an icon or a guide line is a sign.
const guides = ":is(.guide, .stand-in):is(path)"
const signs = `svg:not(.glyph) path:not(${guides})`

function luminance(color) {
  const [red, green, blue] = color
    .map(level => level / 255)
    .map(it => it <= 0.04045 ? it / 12.92 : ((it + 0.055) / 1.055) ** 2.4)
  return 0.2126 * red + 0.7152 * green + 0.0722 * blue
}

function contrast(one, other) {
  const [dark, light] = [luminance(one), luminance(other)].sort((a, b) => a - b)
  return (light + 0.05) / (dark + 0.05)
}

// The window is tall enough for the whole page, and its pixels are finer than any stroke.
function openInTheme(test, scheme) {
  return openColony(test, {
    width: 1280,
    height: 2400,
    pixelRatio: 2,
    media: {
      "forced-colors": "active",
      "prefers-color-scheme": scheme,
      "prefers-reduced-motion": "reduce",
    },
  })
}

async function whileHidden(tab, selector, look) {
  const setVisibility = to => tab.run((selector, to) => {
    for (const it of document.querySelectorAll(selector)) it.style.visibility = to
  }, selector, to)

  await setVisibility("hidden")
  const seen = await look()
  await setVisibility("")
  return seen
}

// For each path that matches, the color near its start, and the color of what it lies on there.
async function inks(tab, selector) {
  const paths = await tab.run(selector => [...document.querySelectorAll(selector)]
    .filter(path => path.getTotalLength() > 0)
    .map(path => {
      const { x, y } = path.getPointAtLength(0.05).matrixTransform(path.getScreenCTM())
      const place = path.closest("section, dialog").ariaLabel
      return { x, y, place, isMine: path.closest(".guess") != null }
    }), selector)

  assert.ok(paths.length > 0, `nothing matches ${selector}`)
  const inked = await tab.colorsAt(paths)
  const bare = await whileHidden(tab, `${selector}, ${guides}`, () => tab.colorsAt(paths))
  return paths.map((path, at) => ({ ...path, ink: inked[at], ground: bare[at] }))
}

function expectContrast(found, least) {
  const faint = found
    .filter(it => contrast(it.ink, it.ground) < least)
    .map(it => `${it.place}: ${it.ink} on ${it.ground} is ${contrast(it.ink, it.ground).toFixed(1)}`)
  assert.deepEqual([...new Set(faint)], [])
}

// The tracing paper is left out, since its signs hide one another.
async function expectLegible(tab, within = "main") {
  const found = await inks(tab, `${within} ${signs}:not(.overlay *)`)
  expectContrast(found, 4.5)
  const antsInks = new Set(found.filter(it => !it.isMine).map(it => `${it.ink}`))
  assert.deepEqual(found.filter(it => it.isMine && antsInks.has(`${it.ink}`)), [])
}

// Each picture has one guide and then its strokes. A guide has to show, but less than they do.
async function expectFainterGuides(tab) {
  const strokes = await inks(tab, `${guides} + path`)
  const lines =
    await whileHidden(tab, signs, () => inks(tab, `${guides}:has(+ path:not([d=""]))`))
  expectContrast(lines, 1.5)
  expectContrast(strokes.map((stroke, at) => ({ ...stroke, ground: lines[at].ink })), 3)
}

// Lays the tracing on a sign, and on bare paper. Of the two, just the player's is dashed.
async function expectLegibleTracing(tab) {
  expectContrast(await inks(tab, ".over"), 4.5)
  expectContrast(await whileHidden(tab, ".under", () => inks(tab, ".over")), 4.5)
  expectContrast(await whileHidden(tab, ".over", () => inks(tab, ".under")), 4.5)
  const mistaken = await tab.run(() => [...document.querySelectorAll(".over, .under")]
    .filter(it => it.matches(".guess") == (getComputedStyle(it).strokeDasharray == "none")).length)
  assert.equal(mistaken, 0)
}

for (const scheme of ["dark", "light"]) {
  test(`in a ${scheme} contrast theme, every sign of a visit can be made out`, async test => {
    const tab = await openInTheme(test, scheme)
    const check = (stage, within) => test.test(stage, () => expectLegible(tab, within))
    const checkGuides = place => test.test(`${place}' guides`, () => expectFainterGuides(tab))

    await pickSign(tab, 1)
    await tab.click("Give the tracing to n")
    await tab.click("New sheet")
    await check("a shape")
    await tab.click("Vowel a")
    await tab.click("hangs a ring beneath")
    await check("turns, marks and a clash")
    await checkGuides("the marks")

    await readAll(tab, "pa")
    await tab.click("Words")
    await tab.click("Strokes as buttons")
    await assembleSpokes(tab)
    await check("the stroke buttons")
    await checkGuides("the stroke buttons")
    await tab.click("Hand it in")
    await check("the written word's verdict")
    await tab.click("See your result")
    await check("the result")
    await tab.click("How to play")
    await check("how to play", "dialog")
    await tab.click("Back to the ants")
    await tab.click("Other colonies")
    await check("the colonies", "dialog")
  })

  test(`in a ${scheme} contrast theme, a tracing and the sign beneath it can be made out`, async test => {
    const tab = await openInTheme(test, scheme)
    await pickSign(tab, 1)
    await tab.click("Give the tracing to n")
    await tab.click(null, ".guesses button")
    await test.test("the ants' over mine", () => expectLegibleTracing(tab))
    await tab.click("New sheet")
    await tab.click(null, ".guesses button")
    await pickSign(tab, 1)
    await test.test("mine over the ants'", () => expectLegibleTracing(tab))
  })
}
