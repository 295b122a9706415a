#!/usr/bin/env node
// Reads the signs' colors from pictures of the page, in a dark and a light contrast theme.
import assert from "node:assert/strict"
import test from "node:test"
import { openColony } from "./helpers/chromium.mjs"

function luminance(color) {
  const [red, green, blue] = color
    .map(level => level / 255)
    .map(it => it <= 0.04045 ? it / 12.92 : ((it + 0.055) / 1.055) ** 2.4)
  return 0.2126 * red + 0.7152 * green + 0.0722 * blue
}

function contrast(one, other) {
  const [dark, light] = [luminance(one), luminance(other)].sort((a, b) => a - b)
  return (light + 0.05) / (dark + 0.05)
}

// The window is tall enough for the whole page, and its pixels are finer than any stroke.
function openInTheme(test, scheme) {
  return openColony(test, {
    width: 1280,
    height: 2000,
    pixelRatio: 2,
    media: { "forced-colors": "active", "prefers-color-scheme": scheme },
  })
}

async function colorsAt(tab, points) {
  return tab.run(async (picture, points) => {
    const bytes = Uint8Array.from(atob(picture), it => it.charCodeAt(0))
    const bitmap = await createImageBitmap(new Blob([bytes]))
    const pen = new OffscreenCanvas(bitmap.width, bitmap.height).getContext("2d")
    pen.drawImage(bitmap, 0, 0)
    return points.map(({ x, y }) =>
      [...pen.getImageData(x * devicePixelRatio, y * devicePixelRatio, 1, 1).data].slice(0, 3))
  }, await tab.screenshot(), points)
}

// For each path that matches, the color at its start, and the color there once it's taken away.
async function inks(tab, selector) {
  const points = await tab.run(selector => {
    window.paths = [...document.querySelectorAll(selector)].filter(it => it.getTotalLength() > 0)
    return paths.map(path => {
      const { x, y } = path.getPointAtLength(0.1).matrixTransform(path.getScreenCTM())
      return { x, y, place: path.closest("section, dialog").ariaLabel }
    })
  }, selector)

  const inked = await colorsAt(tab, points)
  await tab.run(() => paths.forEach(path => path.style.visibility = "hidden"))
  const bare = await colorsAt(tab, points)
  await tab.run(() => paths.forEach(path => path.style.visibility = ""))
  return points.map(({ place }, at) => ({ place, ink: inked[at], ground: bare[at] }))
}

async function expectLegible(tab, selector) {
  const found = await inks(tab, selector)
  assert.ok(found.length > 0, `nothing matches ${selector}`)
  const faint = found
    .filter(it => contrast(it.ink, it.ground) < 4.5)
    .map(it => `${it.place}: ${it.ink} on ${it.ground} is ${contrast(it.ink, it.ground).toFixed(1)}`)
  assert.deepEqual([...new Set(faint)], [])
}

test("in a dark contrast theme, the notebook's signs can be made out", async test => {
  await expectLegible(await openInTheme(test, "dark"), ".notebook .inked path")
})
